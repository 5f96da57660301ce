import test_tabs { BrowserTab, css, wait }
import ./playing {
  Ear, bring_back, click_ruler, drone, evidence, go_to_note, headline, is_every_key_released,
  keys_down, line_of_rulers, looking_back, marked_rulers, open_page, play, play_the_passage,
  pressed, ruler_points, rung, use_few_frames,
}
import ./speaker { Speaker }

with test_tabs, Speaker = Ear {}

const listen = "Listen from here"

test "listening plays on to the last note, with the evidence, drone, bell and slider following" {
  tab = open_page()
  play_the_passage(tab)
  line = line_of_rulers(tab)
  go_to_note(tab, 5)
  tab.click(listen)

  var headlines = Set<Text>(), places = Set<Text>()
  for _ in 0..60 {
    _ = headlines.add(headline(tab))
    _ = places.add(tab.value("Look back"))
    expect tab.count(css(".why")) == 0
    wait(100ms)
  }

  expect pressed()[13..] == [62, 66, 69, 74, 71, 67, 66, 67] and is_every_key_released()
  expect headlines.keys() == ["C major rules", "C Lydian rules", "G major rules"]
  expect places.keys().join(" ") == "6 7 8 9 10 11 12 13"
  expect rung() == [72, 79, 79]
  expect looking_back(tab) == "Looking back: note 13 of 13" and ruler_points(tab) == "684"
  expect drone() == [43, 50, 55, 59] and marked_rulers(tab) == ["G major"]
  expect line_of_rulers(tab) == line and tab.is_disabled(listen)
}

test "listening sounds the keys that were down, and a pause holds the moment reached" {
  tab = open_page()
  play_the_passage(tab)
  click_ruler(tab, "C major")
  tab.click(listen)
  expect pressed()[13..] == [60] and keys_down(tab) == ["C"]

  wait(1750ms)
  (reached, playing) = (evidence(tab), keys_down(tab))
  tab.click("Pause")
  wait(3s)
  expect playing == ["D"] and evidence(tab) == reached
  expect keys_down(tab).is_empty() and is_every_key_released()

  tab.click(listen)
  wait(6s)
  expect pressed()[13..] == [60, 62, 62, 66, 69, 74, 71, 67, 66, 67] and is_every_key_released()
  expect ruler_points(tab) == "684" and rung().size == 3
}

test "listening waits while its tab is hidden, with its key still lit" {
  tab = open_page()
  play_the_passage(tab)
  go_to_note(tab, 5)
  tab.click(listen)
  wait(250ms)
  expect keys_down(tab) == ["D"] and looking_back(tab) == "Looking back: note 6 of 13"

  tab.hide()
  wait(1m)
  tab.show()
  wait(100ms)
  expect keys_down(tab) == ["D"] and looking_back(tab) == "Looking back: note 6 of 13"

  wait(6s)
  expect keys_down(tab).is_empty() and looking_back(tab) == "Looking back: note 13 of 13"
  expect headline(tab) == "G major rules" and ruler_points(tab) == "684"
}

test "whatever stops the listening leaves no key sounding" {
  (stop, place) = each(
    ("Previous note", "Looking back: note 1 of 3"),
    ("Next note", "Looking back: note 3 of 3"),
    ("Back to now", ""),
    ("Start over", ""),
    ("a key", ""),
  )

  tab = open_page()
  play(tab, "a d:4 g")
  go_to_note(tab, 1)
  tab.click(listen)
  wait(500ms)
  if stop == "a key" { play(tab, "d") } else { tab.click(stop) }
  presses = pressed()
  wait(3s)
  expect looking_back(tab) == place and not tab.is_visible("Pause")
  expect pressed() == presses and is_every_key_released() and keys_down(tab).is_empty()
}

test "listening stops at the very end on a slow screen, though a challenger is still waiting" {
  tab = open_page()
  play(tab, "a d g")
  left = evidence(tab)
  tab.set_frame_rate(each(4, 7))
  go_to_note(tab, 1)
  tab.click(listen)
  wait(3s)
  expect evidence(tab) == left
  tab.click("Back to now")
  expect evidence(tab) == left
}

type Place = Int where 1 <= it <= 4
type Quarters = Int where 0 <= it <= 6
type Step = go_to(Place) | previous | next | ruler | listen(Quarters) | pause
type Steps = List<Step> where it.size <= 6

fn click_if_able(tab: BrowserTab, button: Str) {
  if tab.is_visible(button) and tab.is_enabled(button) { tab.click(button) }
}

fn take_step(tab: BrowserTab, step: Step) {
  match step {
    :go_to(note) => go_to_note(tab, note)
    :previous => click_if_able(tab, "Previous note")
    :next => click_if_able(tab, "Next note")
    :ruler => tab.click(css(".own button"))
    :listen(quarters) => {
      click_if_able(tab, listen)
      wait(250ms * quarters)
    }
    :pause => click_if_able(tab, "Pause")
  }
}

test "no looking or listening changes a moment, the performance or the one set aside" (
  steps: Steps,
  note: Place,
) {
  set_time_limit(300s)
  tab = open_page()
  use_few_frames(tab)
  play(tab, "u")
  aside = evidence(tab)
  tab.click("Start over")

  // The keys overlap, and the performance is left in the middle of a phrase.
  var seen = List<List<Text>>()
  tab.key_down("a")
  wait(250ms)
  for typed in ["d", "g:6", "t"] {
    seen.push(evidence(tab))
    play(tab, typed)
  }

  tab.key_up("a")
  seen.push(evidence(tab))
  go_to_note(tab, 2)
  for step in steps { take_step(tab, step) }

  // A slider that's left where it is chooses nothing.
  go_to_note(tab, note % 4 + 1)
  go_to_note(tab, note)
  expect evidence(tab) == seen[note - 1] and is_every_key_released()
  tab.click("Back to now")
  expect evidence(tab) == seen[3]
  tab.click(bring_back)
  expect evidence(tab) == aside
}
