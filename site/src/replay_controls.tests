import test_tabs { css, wait }
import ./playing {
  Ear, bring_back, headline, keys_down, open_page, opening, play, play_the_opening, pressed,
  race_summary, recent, replayed_rulers, ruler_points, rulers,
}
import ./speaker { Speaker }

with test_tabs, Speaker = Ear {}

test "a replay in another key moves every ruler, even one whose bid was still under way" {
  tab = open_page()
  expect tab.is_disabled("Replay 3 semitones higher")
  play(tab, "a:2 d g a:2")
  wait(3s)
  play(tab, "h:3 d:2 y h:2")
  expect rulers(tab) == ["C major"]

  tab.type("Transpose", "-5")
  tab.click("Replay 5 semitones lower")
  expect rulers(tab) == ["C major", "A minor"] and replayed_rulers(tab) == ["?", "?"]
  expect headline(tab) == "The throne is empty" and keys_down(tab) == ["G"]
  wait(9s)
  expect replayed_rulers(tab) == ["G major", "E minor"] and headline(tab) == "E minor rules"
  expect tab.has_text(css(".outcome"), "Every ruler came out 5 semitones lower.")
  pitches = pressed()
  expect pitches[8..] == pitches[..8].map(pitch => pitch - 5)

  tab.click("Back to my key")
  expect headline(tab) == "A minor rules" and replayed_rulers(tab).is_empty()
}

test "a replay sees a mode's wait through" {
  tab = open_page()
  play(tab, "{opening} | a:2 e")
  wait(each(0ms, 1s))
  expect headline(tab) == "C major rules"
  tab.click("Replay 3 semitones higher")
  wait(6s)
  expect headline(tab) == "E♭ minor rules"
  tab.click("Back to my key")
  expect headline(tab) == "C minor rules"
}

test "playing during a replay goes back to one's own performance" {
  tab = open_page()
  play(tab, "a:2 d g a:2")
  tab.click("Replay 3 semitones higher")
  wait(600ms)
  play(tab, "k")
  expect headline(tab) == "C major rules" and keys_down(tab).is_empty()
  expect recent(tab) == ["C", "E", "G", "C", "C"]
}

test "a second replay starts from the original, and a held key doesn't stick" {
  tab = open_page()
  tab.key_down("s")
  wait(500ms)
  tab.click("Replay 3 semitones higher")
  tab.key_up("s")
  wait(200ms)
  tab.click("Replay 3 semitones higher")
  wait(3s)
  expect rulers(tab) == ["D"] and replayed_rulers(tab) == ["F"] and keys_down(tab).is_empty()
  expect tab.texts(css(".line small")) == ["note 1, lead 200", "note 1, lead 200"]
  tab.click("Start over")
  expect tab.is_visible("Nobody has been crowned yet.")
}

test "the Transpose slider keeps its place through a visit to the challenges" {
  tab = open_page()
  tab.type("Transpose", "-5")
  for button in ["Challenges", "Free play", "Greensleeves", "Start over"] {
    tab.click(button)
    wait(1s)
  }

  expect tab.value("Transpose") == "-5" and tab.is_visible("Replay 5 semitones lower")
  expect not tab.is_visible(bring_back)
}

test "a replay of a performance that crowned nobody crowns nobody either" {
  tab = open_page()
  play(tab, "a:2 t")
  wait(3s)
  expect headline(tab) == "The throne is empty"
  expect race_summary(tab) == "C♯ leads G by 14, but needs 30."
  tab.click("Replay 3 semitones higher")
  wait(4s)
  expect tab.has_text(css(".outcome"), "Nobody was crowned this time either.")
  expect race_summary(tab) == "E leads B♭ by 14, but needs 30."
}

test "a replay can be in the same key, or a whole octave higher" {
  tab = open_page()
  play_the_opening(tab)
  tab.type("Transpose", "0")
  tab.click("Replay in the same key")
  wait(6s)
  expect tab.has_text(css(".outcome"), "Every ruler came out in the same key.")

  // G5 is off the keyboard, so it lights the G below.
  tab.type("Transpose", "12")
  tab.click("Replay 12 semitones higher")
  wait(125ms)
  for (key, beats) in [("C5", 2), ("E5", 1), ("G4", 1), ("E5", 1), ("C5", 4)] {
    expect tab.name_of(css(".key.down")) == key
    wait(250ms * beats)
  }

  wait(3s)
  expect headline(tab) == "C major rules" and ruler_points(tab) == "823"
  expect tab.has_text(css(".outcome"), "Every ruler came out 12 semitones higher.")
}
