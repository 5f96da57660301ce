import test_tabs { BrowserTab, css, wait }
import ./speaker { Speaker }
import ./playing { Ear, headline, open_page, play, use_few_frames }

with test_tabs, Speaker = Ear {}

test "a melody crowns its home note, and another deposes it" {
  tab = open_page()
  expect headline(tab) == "The throne is empty"
  play(tab, "a:2 d g f s a:4")
  wait(3s)
  expect headline(tab) == "C major rules" and tab.texts(css(".key.home b")) == ["C", "C"]
  play(tab, "h:3 d:2 y h:4")
  wait(3s)
  expect headline(tab) == "A minor rules" and tab.texts(css(".key.home b")) == ["A"]
}

test "one note is crowned after a second and a half, and has no mode yet" {
  tab = open_page()
  play(tab, "s")
  wait(1200ms)
  expect headline(tab) == "The throne is empty"
  wait(150ms)
  expect headline(tab) == "D rules" and tab.is_visible("major or minor? Play its third to say")
}

test "starting over empties the throne, even with a key held" {
  tab = open_page()
  tab.key_down("a")
  wait(3s)
  expect headline(tab) == "C rules"
  tab.click("Start over")
  tab.key_repeat("a")
  tab.key_up("a")
  wait(3s)
  expect headline(tab) == "The throne is empty"
}

test "on a phone nothing spills over, and the keyboard stays in reach" {
  set_time_limit(120s)
  tab = open_page()
  tab.resize(360, 700)
  tab.click("Show the votes")
  play(tab, "a w s e d f t g y h u j")
  wait(500ms)
  expect not tab.overflows_horizontally(css("html"))
  votes = tab.bounding_box(css(".ledger table"))
  expect votes.x + votes.width <= 360.0
  tab.click("Challenges")
  tab.click("The Exile")
  expect not tab.overflows_horizontally(css("html"))
  keyboard = tab.bounding_box(css(".keyboard"))
  expect (keyboard.y + keyboard.height - 700.0).abs() < 1.0
}

test "no screen keeps a fact in a title, which only a mouse can read" {
  set_time_limit(120s)
  tab = open_page()
  use_few_frames(tab)
  play(tab, "a d g a")
  wait(3s)
  for button in ["Show the votes", "Replay 3 semitones higher", "Challenges", "Show me"] {
    tab.click(button)
    wait(3s)
    expect tab.texts(css("body [title], svg title")).is_empty()
  }
}

fn settings(tab: BrowserTab) -> (Text, Text, Bool, Bool) {
  (
    tab.value("Transpose"),
    tab.value("Volume"),
    tab.is_checked("Drone"),
    tab.is_visible("Show the votes"),
  )
}

test "no way of leaving a screen and coming back changes a setting" {
  ways: List<List<Text>> = [
    ["Start over"],
    ["Greensleeves", "Greensleeves"],
    ["Replay 7 semitones higher", "Back to my key"],
    ["Challenges", "Free play"],
    ["Challenges", "The Ghost", "Another key", "Show me", "Try again", "Free play"],
  ]

  tab = open_page()
  play(tab, "a")
  tab.type("Transpose", "7")
  tab.type("Volume", "35")
  tab.click("Drone")
  for button in ways[each(0..ways.size)] { tab.click(button) }

  expect settings(tab) == ("7", "35", false, true)
}

test "nothing that's done at random breaks the page" {
  set_time_limit(300s)
  tab = open_page()
  tab.set_frame_rate(5)
  tab.run_random_steps(60)
}
