import test_tabs { BrowserTab, css, wait }
import ./performance { Event }
import ./playing {
  Ear, click_ruler, drone, go_to_note, headline, keys_down, looking_back, marked_rulers, open_page,
  opening, play, play_the_passage, points, pressed, rung,
}
import ./speaker { Speaker }

with test_tabs, Speaker = Ear {}

// The heading, and then the list.
fn why(tab: BrowserTab) -> Text { tab.texts(css(".why h4, .why li")).join(", ") }

test "a ruler in the line leads to its coronation, and the reasons for it" {
  tab = open_page()
  play_the_passage(tab)
  expect why(tab) == "" and marked_rulers(tab).is_empty()

  click_ruler(tab, "G major")
  expect points(tab, "G") == "641" and points(tab, "C") == "558"
  expect why(tab) == "Why G took the throne from C, G +76, D +56, F♯ +54, B +14, E −12, C −105"
  expect looking_back(tab) == "Looking back: note 13 of 13" and marked_rulers(tab) == ["G major"]

  click_ruler(tab, "C major")
  wait(3s)
  expect points(tab, "C") == "759" and drone() == [48, 55, 60, 64] and keys_down(tab).is_empty()
  expect why(tab) == "Why C beat F to the throne, C +104, G +60"
  expect pressed().size == 13 and rung().size == 2

  tab.click("Next note")
  expect looking_back(tab) == "Looking back: note 6 of 13"
  expect points(tab, "C") == "717" and why(tab) == ""
}

test "a tune's coronations have their reasons too" {
  tab = open_page()
  tab.click("Palace Intrigue")
  wait(25s)
  click_ruler(tab, "E minor")
  expect looking_back(tab) == "Looking back: note 35 of 47" and points(tab, "E") == "594"
  expect why(tab)
    == "Why E took the throne from G, E +180, E♭ +48, B +15, A +6, C −4, F♯ −21, D −24, G −66"
}

test "a ruler can be chosen by keyboard, even during a replay in another key" {
  tab = open_page()
  play(tab, opening)
  tab.click("Replay 3 semitones higher")
  wait(2s)
  tab.press_in(css(".own button"), each("enter", "space"))
  wait(3s)
  expect headline(tab) == "C major rules" and why(tab).starts_with("Why C beat F")
  expect keys_down(tab).is_empty() and tab.count(css(".replayed")) == 0
}

test "a coronation that ends the performance has its list, by the slider too" {
  tab = open_page()
  play(tab, "a s")
  wait(3s)
  go_to_note(tab, 1)
  expect why(tab) == ""
  go_to_note(tab, 2)
  by_slider = why(tab)
  tab.click(css(".own button"))
  expect by_slider != "" and why(tab) == by_slider
}

test "reasons that tie go up from the new ruler, and not from C" {
  // A has 40% of the weight, and B and F♯ have 29% each. Both vote 3 for A, and 6 for G.
  now = court.judge([:press(69), :press(71), :tick, :press(66)] + List.filled(5, Event.tick))
  expect between(now, 9, 7).map(reason => (reason.note, reason.points))
    == [(9, 240), (11, -87), (6, -87)]
}
