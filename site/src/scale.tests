import test_tabs { css, wait }
import ./playing {
  Ear, go_to_note, headline, numbered_keys, open_page, opening, play, play_the_opening,
  play_the_passage, recent,
}
import ./speaker { Speaker }

with test_tabs, Speaker = Ear {}

const c_major = "C1 D2 E3 F4 G5 A6 B7 C1 D2 E3"
const g_major = "C4 D5 E6 F♯7 G1 A2 B3 C4 D5 E6"

test "the keys are numbered only while there's a ruler" {
  tab = open_page()
  expect numbered_keys(tab) == ""
  play_the_opening(tab)
  expect headline(tab) == "C major rules" and numbered_keys(tab) == c_major
  expect tab.attribute("G4", "aria-description") == "step 5"
  expect tab.attribute("F♯4", "aria-description") is none
  tab.click("Start over")
  expect numbered_keys(tab) == ""
}

test "each mode numbers its own steps" {
  (typed, title, numbers) = each(
    ("s:4 f h j h f s:4", "D Dorian", "C7 D1 E2 F3 G4 A5 B6 C7 D1 E2"),
    ("d:4 f g j g f d:4", "E Phrygian", "C6 D7 E1 F2 G3 A4 B5 C6 D7 E1"),
    ("g:4 j l f g:4", "G Mixolydian", "C4 D5 E6 F7 G1 A2 B3 C4 D5 E6"),
    ("a:4 e g y g e a:4", "C minor", "C1 D2 E♭3 F4 G5 A♭6 B♭7 C1 D2 E♭3"),
  )

  tab = open_page()
  play_the_opening(tab)
  tab.click("Start over")
  play(tab, typed)
  wait(3s)
  expect headline(tab) == "{title} rules" and numbered_keys(tab) == numbers
}

test "a ruler with no mode has only steps 1 and 5, until its third is played" {
  tab = open_page()
  play(tab, "a:4")
  wait(3s)
  expect headline(tab) == "C rules" and numbered_keys(tab) == "C1 G5 C1"
  tab.key_down("d")
  wait(250ms)
  expect headline(tab) == "C major rules" and numbered_keys(tab) == c_major
}

test "a ruler whose third has faded below 1% has only steps 1 and 5 again" {
  tab = open_page()
  play_the_opening(tab)
  play(tab, "g:4 a:4 ".repeat(9))
  expect recent(tab).has("E")
  expect headline(tab) == "C rules" and numbered_keys(tab) == "C1 G5 C1"
}

test "the numbers follow a past moment" {
  tab = open_page()
  play_the_passage(tab)
  expect headline(tab) == "G major rules" and numbered_keys(tab) == g_major
  go_to_note(tab, 8)
  expect headline(tab) == "C Lydian rules"
  expect numbered_keys(tab) == "C1 D2 E3 F♯4 G5 A6 B7 C1 D2 E3"
  go_to_note(tab, 4)
  expect numbered_keys(tab) == ""
}

test "the numbers follow a replay and a challenge" {
  tab = open_page()
  play_the_passage(tab)
  tab.click("Replay 3 semitones higher")
  expect numbered_keys(tab) == ""
  wait(12s)
  expect numbered_keys(tab) == "C2 D3 E♭4 F5 G6 A7 B♭1 C2 D3 E♭4"
  tab.click("Back to my key")
  expect numbered_keys(tab) == g_major
  tab.click("Challenges")
  wait(4s)
  expect numbered_keys(tab) == c_major
}

test "the numbers wait for a new mode to be named, as the headline does" {
  tab = open_page()
  play(tab, "{opening} | s:2")
  tab.key_down("t")
  var seen = Set<(Text, Text)>()
  for _ in 0..40 {
    _ = seen.add((headline(tab), tab.texts(css(".key:has(.step) b"))[3]))
    wait(25ms)
  }

  expect seen.keys() == [("C major rules", "F"), ("C Lydian rules", "F♯")]
}
