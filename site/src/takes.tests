import test_tabs { BrowserTab, css, wait }
import ./playing { Ear, drone, headline, keys_down, open_page, play, ruler_points, settle }
import ./speaker { Speaker }

with test_tabs, Speaker = Ear {}

const bring_back = "Bring back my performance"

fn recent(tab: BrowserTab) -> List<Text> { tab.texts(css(".recent b")) }

test "a performance comes back whole, after two tunes and starting over" {
  tab = open_page()
  play(tab, "h:4 k ; h:4")
  settle()
  for tune in ["Happy Birthday", "Greensleeves"] {
    tab.click(tune)
    wait(2s)
  }

  tab.click("Start over")
  tab.click(bring_back)
  expect headline(tab) == "A minor rules" and ruler_points(tab) == "856"
  expect recent(tab) == ["A", "C", "E", "A"] and drone() == [45, 52, 57, 60]
  expect tab.texts(css(".own b, .own small")) == ["A minor", "note 3, lead 200"]
  expect not tab.is_visible(bring_back)

  tab.click("Replay 3 semitones higher")
  wait(5s)
  expect headline(tab) == "C minor rules" and tab.texts(css(".echoed b")) == ["C minor"]
}

test "two performances of one's own change places, and a challenge disturbs neither" {
  tab = open_page()
  play(tab, "h:4 k ; h:4")
  settle()
  tab.click("Start over")
  play(tab, "a:2 d g d a:4")
  settle()
  tab.click("Challenges")
  expect not tab.is_visible(bring_back)
  tab.click("Free play")
  tab.click(bring_back)
  expect headline(tab) == "A minor rules"
  tab.click(bring_back)
  expect headline(tab) == "C major rules" and tab.is_visible(bring_back)
}

test "nothing is set aside for someone who has only listened" {
  tab = open_page()
  for button in ["Challenges", "Free play", "Greensleeves", "Start over", "Start over"] {
    tab.click(button)
    wait(1s)
    expect not tab.is_visible(bring_back)
  }
}

test "bringing a performance back stops a tune or a replay, and rings no bell" {
  tab = open_page()
  play(tab, "u")
  settle()
  tab.click("Happy Birthday")
  wait(100ms)
  if each(false, true) { tab.click("Replay 3 semitones higher") }
  expect keys_down(tab).size == 1

  tab.click(bring_back)
  settle()
  expect recent(tab) == ["B♭"] and keys_down(tab).is_empty()
  expect tab.attribute("Happy Birthday", "aria-pressed") == "false"
  expect Speaker.release.calls.size == Speaker.press.calls.size and Speaker.ring.calls.size == 1
}
