import test_tabs { css, wait }
import ./playing {
  Ear, bring_back, click_ruler, expect_to_go_on_alike, go_to_note, headline, is_every_key_released,
  keys_down, line_of_rulers, looking_back, open_page, opening, play, play_the_passage, pressed,
  recent, replayed_rulers, ruler_points, rulers,
}
import ./speaker { Speaker }

with test_tabs, Speaker = Ear {}

const play_on = "Play on from here"

test "another ending replaces the first, in a replay too, and the first can be brought back" {
  tab = open_page()
  play_the_passage(tab)
  go_to_note(tab, 5)
  tab.click(play_on)
  play(tab, "h:4 k ; h:4")
  wait(3s)
  expect headline(tab) == "A minor rules" and ruler_points(tab) == "751"
  expect line_of_rulers(tab) == ["C major", "note 5, lead 164", "A minor", "note 9, lead 139"]

  tab.click("Replay 3 semitones higher")
  wait(10s)
  expect pressed()[17..] == [63, 67, 70, 67, 63, 72, 75, 79, 72]
  expect replayed_rulers(tab) == ["E♭ major", "C minor"]

  tab.click(bring_back)
  expect headline(tab) == "G major rules" and ruler_points(tab) == "684"
  tab.click("Previous note")
  expect looking_back(tab) == "Looking back: note 12 of 13" and ruler_points(tab) == "529"
  tab.click(bring_back)
  expect headline(tab) == "A minor rules" and ruler_points(tab) == "751"
}

test "time goes on from the cut, so its note ends the phrase" {
  tab = open_page()
  play_the_passage(tab)
  go_to_note(tab, 10)
  expect headline(tab) == "C Lydian rules" and ruler_points(tab) == "541"
  tab.click(play_on)
  wait(3s)
  expect tab.texts(css(".recent li")).last() == "B last" and looking_back(tab) == ""
  expect headline(tab) == "C major rules" and ruler_points(tab) == "534"
  expect rulers(tab) == ["C major"]
}

test "a tune that's cut at a coronation lets go of its key, and isn't set aside" {
  tab = open_page()
  tab.click("Palace Intrigue")
  wait(25s)
  click_ruler(tab, "G major")
  tab.click(play_on)
  wait(3s)
  expect keys_down(tab).is_empty() and is_every_key_released()
  expect headline(tab) == "G major rules" and ruler_points(tab) == "648"
  expect rulers(tab) == ["C major", "G major"] and not tab.is_visible(bring_back)
}

test "a cut performance is one's own only with a note of one's own in it" {
  // The tune has two notes, and the player's come after them.
  (note, then, kept) = each((2, "", "C E B♭ B♭"), (3, "", "C E B♭"), (2, "s", "C E D"))
  tab = open_page()
  tab.click("Palace Intrigue")
  wait(500ms)
  play(tab, "u u")
  for button in ["Start over", bring_back] { tab.click(button) }

  go_to_note(tab, note)
  tab.click(play_on)
  play(tab, then)
  for button in ["Start over", bring_back] { tab.click(button) }

  expect recent(tab).join(" ") == kept
}

test "playing on while listening cuts at the moment reached" {
  tab = open_page()
  play(tab, "a d:4 g")
  go_to_note(tab, 1)
  tab.click("Listen from here")
  wait(500ms)
  tab.click(play_on)
  wait(3s)
  expect recent(tab) == ["C", "E"] and is_every_key_released()
}

test "there's no going on from the last note's moment, but there is from a coronation before it" {
  tab = open_page()
  play_the_passage(tab)
  tab.click("Previous note")
  tab.click("Next note")
  expect tab.is_disabled(play_on) and tab.is_disabled("Listen from here")
  click_ruler(tab, "G major")
  expect tab.is_enabled(play_on) and tab.is_enabled("Listen from here")
}

test "playing on goes as if the keys had been let go then, and the rest never played" {
  set_time_limit(120s)

  // A key is down at the cut, in the middle of a challenger's bid or of a mode's wait.
  (typed, held, time) = each(("h:4", "d", 250ms), ("a:2", "e", 750ms))
  expect_to_go_on_alike([false, true], (tab, is_cut) => {
    play(tab, "{opening} | {typed}")
    tab.key_down(held)
    wait(time)
    if is_cut {
      play(tab, "t:8 w")
      go_to_note(tab, 7)
      tab.click(play_on)
    }

    tab.key_up(held)
  })
}
