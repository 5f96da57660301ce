import test_tabs { BrowserTab, css, wait }
import ./playing {
  Ear, bring_back, drone, go_to_note, headline, is_every_key_released, keys_down, line_of_rulers,
  looking_back, marked_rulers, open_page, opening, play, play_the_passage, points, pressed, recent,
  released, ruler_points, rung,
}
import ./speaker { Speaker }

with test_tabs, Speaker = Ear {}

const passage_line: List<Text> = ["C major", "note 5, lead 164", "G major", "note 13, lead 83"]

fn held(tab: BrowserTab) -> Text { tab.texts(css(".race .figure"))[1] }

test "each note's moment is shown as it was, and stays so" {
  set_time_limit(120s)
  tab = open_page()
  play_the_passage(tab)
  expect headline(tab) == "G major rules" and ruler_points(tab) == "684" and looking_back(tab) == ""

  tab.click("Previous note")
  for _ in 0..2 {
    expect looking_back(tab) == "Looking back: note 12 of 13" and headline(tab) == "C Lydian rules"
    expect points(tab, "C") == "529" and points(tab, "G") == "579" and held(tab) == "0.1 of 1.5 s"
    expect line_of_rulers(tab) == passage_line and drone() == [48, 55, 60, 64]
    expect marked_rulers(tab) == ["C major"]
    wait(5s)
  }

  // The table of votes is given no time to catch up.
  tab.click("Show the votes")
  go_to_note(tab, 7)
  expect headline(tab) == "C major rules" and tab.texts(css(".ledger th"))[2] == "C Lydian: 644"
  expect recent(tab) == ["C", "E", "G", "E", "C", "D", "F♯"]
  tab.click("Next note")
  expect headline(tab) == "C Lydian rules" and ruler_points(tab) == "620"
  expect tab.value("Look back") == "8" and line_of_rulers(tab) == passage_line
  expect marked_rulers(tab) == ["C major"]
  expect pressed().size == 13 and rung().size == 2
}

test "striking a key returns to now, and adds its note" {
  tab = open_page()
  play_the_passage(tab)
  go_to_note(tab, 4)
  expect headline(tab) == "The throne is empty"
    and drone().is_empty()
    and marked_rulers(tab).is_empty()
  expect points(tab, "C") == "727" and held(tab) == "1.2 of 1.5 s"

  play(tab, "d:6")
  wait(3s)
  expect looking_back(tab) == "" and tab.value("Look back") == "14"
  expect headline(tab) == "E minor rules" and ruler_points(tab) == "640"
  expect line_of_rulers(tab) == passage_line + ["E minor", "note 14, lead 119"]
  expect not tab.is_visible(bring_back) and rung().size == 3
}

test "no time passes for the performance while one looks back" {
  tab = open_page()
  play(tab, "{opening} | s:2 t h l:2 j:2")
  go_to_note(tab, 3)
  wait(5s)
  tab.click("Back to now")
  play(tab, "g:4 t g:4")
  wait(3s)
  expect ruler_points(tab) == "684" and points(tab, "C") == "585"
  expect line_of_rulers(tab) == passage_line
}

test "there's looking back only in free play, once it has a note, and only as far as its ends" {
  tab = open_page()
  expect not tab.is_visible("Look back")
  play(tab, "a")
  expect tab.is_disabled("Previous note") and tab.is_disabled("Next note")
  play(tab, "d")
  tab.click("Previous note")
  expect tab.is_disabled("Previous note")
  tab.click("Next note")
  expect looking_back(tab) == "Looking back: note 2 of 2" and tab.is_disabled("Next note")
  tab.click("Challenges")
  play(tab, "a")
  expect not tab.is_visible("Look back") and looking_back(tab) == ""
  tab.click("Free play")
  expect tab.is_visible("Look back") and looking_back(tab) == ""
}

test "looking back stops a tune or a replay, and is in the performance's own key" {
  tab = open_page()
  tab.click("Palace Intrigue")
  wait(1s)
  if each(false, true) { tab.click("Replay 3 semitones higher") }
  expect keys_down(tab).size == 1

  tab.click("Previous note")
  wait(3s)
  expect looking_back(tab) == "Looking back: note 3 of 4" and recent(tab) == ["C", "E", "G"]
  tab.click("Back to now")
  wait(3s)
  expect recent(tab) == ["C", "E", "G", "C"] and keys_down(tab).is_empty()
  expect is_every_key_released()
}

test "a key that was down at a past moment is silent, and can be struck again" {
  tab = open_page()
  tab.key_down("a")
  play(tab, "d g")
  tab.click("Previous note")
  expect keys_down(tab).is_empty() and tab.texts(css(".singing .name")) == ["C"]
  tab.key_up("a")
  tab.key_down("a")
  expect recent(tab) == ["C", "E", "G", "C"] and keys_down(tab) == ["C"]
  expect released() == [64, 67, 60]
}

test "whatever is started while looking back starts from now" {
  (away, back) = each(
    ("Start over", bring_back),
    ("Greensleeves", bring_back),
    ("Replay 3 semitones higher", "Back to my key"),
    (bring_back, bring_back),
  )

  tab = open_page()
  play(tab, "u")
  tab.click("Start over")
  play(tab, "a d g")
  go_to_note(tab, 1)
  for button in [away, back] {
    tab.click(button)
    wait(1s)
    expect looking_back(tab) == ""
  }

  expect recent(tab) == ["C", "E", "G"]
}

test "the slider follows the arrow keys and new notes, and the piano is heard wherever the focus is" {
  set_time_limit(120s)
  tab = open_page()

  // This takes the test to Chromium, where a disabled button might swallow the keys.
  tab.click("Show the votes")
  play(tab, "a d g")
  tab.press_in("Look back", "left")
  expect looking_back(tab) == "Looking back: note 2 of 3"
  play(tab, "s")
  expect looking_back(tab) == "" and tab.value("Look back") == "4"

  for button in ["Previous note", "Listen from here", "Play on from here", "Back to now"] {
    go_to_note(tab, 2)
    tab.press_in(button, "enter")
    wait(2s)
    play(tab, "h")
    expect looking_back(tab) == "" and tab.value("Look back") == "{recent(tab).size}"
    expect recent(tab).last() == "A"
  }

  expect recent(tab) == ["C", "E", "A", "A"]
}
