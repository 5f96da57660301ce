import test_tabs { BrowserTab, becomes_true, css, wait }
import ./playing {
  Ear, bring_back, drone, evidence, go_to_note, headline, is_every_key_released, keys_down,
  line_of_rulers, looking_back, numbered_keys, open_page, opening, play, play_the_opening,
  play_the_passage, points, pressed, released, use_few_frames,
}
import ./speaker { Speaker }

with test_tabs, Speaker = Ear {}

const button = "Hear the scale"
const c_major: List<Int> = [60, 62, 64, 65, 67, 69, 71, 72]

fn is_playing(tab: BrowserTab) -> Bool { tab.attribute(button, "aria-pressed") == "true" }

// Waits for the whole scale, and gives its pitches and the keys that they lit.
fn hear_it(tab: BrowserTab) -> (List<Int>, Text) {
  earlier = pressed().size
  var lit = List<Text>()
  tab.click(button)
  wait(200ms)
  for _ in 0..8 {
    if is_playing(tab) { lit.push(tab.name_of(css(".key.down"))) }
    wait(400ms)
  }

  expect not is_playing(tab) and keys_down(tab).is_empty() and is_every_key_released()
  (pressed()[earlier..], lit.join(" "))
}

test "the scale plays over the drone, and leaves the performance as it was" {
  tab = open_page()
  expect tab.is_disabled(button)
  play_the_opening(tab)
  drones = Speaker.drone.calls.size
  expect hear_it(tab) == (c_major, "C4 D4 E4 F4 G4 A4 B4 C5")
  expect Speaker.drone.calls.size == drones and drone() == [48, 55, 60, 64]
  expect points(tab, "C") == "823" and tab.count(css(".recent li")) == 5
  tab.click("Replay 3 semitones higher")
  wait(6s)
  expect pressed()[13..] == [63, 67, 70, 67, 63]
}

test "each note lasts 0.4 seconds" {
  tab = open_page()
  play_the_opening(tab)
  tab.click(button)
  for count in 1..=8 {
    wait(375ms)
    expect pressed()[5..] == c_major[..count] and released().size == 4 + count
    wait(25ms)
    expect released().size == 5 + count
  }

  expect not is_playing(tab)
}

test "a note that's above the keyboard lights its key an octave down" {
  tab = open_page()
  play_the_passage(tab)
  expect hear_it(tab) == ([67, 69, 71, 72, 74, 76, 78, 79], "G4 A4 B4 C5 D5 E5 F♯4 G4")
}

test "a ruler with no mode is played with no third" {
  tab = open_page()
  play(tab, "s:4")
  wait(3s)
  expect headline(tab) == "D rules" and hear_it(tab) == ([62, 69, 74], "D4 A4 D5")
}

test "a past moment has its own scale, and stays on show" {
  tab = open_page()
  play_the_passage(tab)
  go_to_note(tab, 8)
  moment = evidence(tab)
  expect hear_it(tab).0 == [60, 62, 64, 66, 67, 69, 71, 72]
  expect looking_back(tab) == "Looking back: note 8 of 13" and points(tab, "C") == "620"
  expect evidence(tab) == moment
  go_to_note(tab, 4)
  expect tab.is_disabled(button)
}

test "a replay's scale can be heard once it has ended" {
  tab = open_page()
  play_the_passage(tab)
  tab.click("Replay 3 semitones higher")
  while tab.has_text(css(".outcome"), "Replaying") {
    expect tab.is_disabled(button)
    wait(100ms)
  }

  expect hear_it(tab).0 == [70, 72, 74, 75, 77, 79, 81, 82]
  expect tab.has_text(css(".outcome"), "Every ruler came out 3 semitones higher.")
}

test "a key stops the scale, and plays as usual" {
  tab = open_page()
  play_the_opening(tab)
  tab.click(button)
  wait(1s)
  play(tab, "h:4 k ; h:4")
  wait(3s)
  expect pressed()[5..] == [60, 62, 64, 69, 72, 76, 69] and is_every_key_released()
  expect headline(tab) == "A minor rules" and points(tab, "A") == "751"
  expect line_of_rulers(tab).last() == "note 9, lead 139"
}

test "a coronation stops the scale" {
  tab = open_page()
  play(tab, "{opening} | s:2 t h l:2 j:2 g:4 t g")
  tab.click(button)
  while headline(tab) != "G major rules" {
    expect is_playing(tab)
    wait(25ms)
  }

  expect not is_playing(tab) and is_every_key_released()
  wait(3s)
  expect pressed()[13..] == [60, 62, 64] and line_of_rulers(tab).last() == "note 13, lead 73"
  expect numbered_keys(tab).contains("G1") and points(tab, "G") == "627"
}

test "the scale uses no note of a challenge" {
  tab = open_page()
  tab.click("Challenges")
  tab.click("A Single Blow")
  wait(2500ms)
  expect headline(tab) == "C major rules" and tab.is_disabled(button)
  wait(1s)
  expect hear_it(tab).0 == c_major and tab.count(css(".spent")) == 0
  play(tab, "h:6")
  wait(3s)
  expect tab.is_visible("You won, with 1 note!")
}

test "a change of mode stops the scale" {
  tab = open_page()
  play(tab, "{opening} | s:2 t")
  expect headline(tab) == "C major rules"
  tab.click(button)
  wait(3s)
  expect headline(tab) == "C Lydian rules" and pressed()[7..] == [60] and is_every_key_released()
}

test "the button is disabled while a key is held, or the page plays anything else" {
  way = each("a key", "Greensleeves", "Listen from here", "Show me")
  tab = open_page()
  play_the_passage(tab)
  if way == "Listen from here" { go_to_note(tab, 5) }
  if way == "Show me" {
    tab.click("Challenges")
    wait(4s)
  }

  expect tab.is_enabled(button)
  if way == "a key" { tab.key_down("g") } else { tab.click(way) }
  expect becomes_true(20s, () => numbered_keys(tab) != "")
  expect tab.is_disabled(button)
}

test "whatever stops the scale leaves nothing of it sounding" {
  set_time_limit(120s)
  (place, stop, next_pitches) = each<(Str, Str, List<Int>)>(
    ("now", button, []),
    ("now", "Previous note", []),
    ("now", "Start over", []),
    ("now", bring_back, []),
    ("now", "Replay 3 semitones higher", [63]),
    ("now", "Greensleeves", [64]),
    ("now", "Challenges", [60]),
    ("past", button, []),
    ("past", "Next note", []),
    ("past", "Back to now", []),
    ("past", "Listen from here", [67]),
    ("past", "Play on from here", []),
    ("replay", "Back to my key", []),
    ("challenge", "Try again", []),
    ("challenge", "Show me", [69]),
    ("challenge", "Free play", []),
  )

  // Wherever it can, C major goes on ruling, so that it isn't the numbers that stop the scale.
  tab = open_page()
  use_few_frames(tab)
  play_the_opening(tab)
  tab.click("Start over")
  play(tab, "{opening} a g a")
  wait(3s)
  if place == "past" { go_to_note(tab, 6) }
  if place == "challenge" { tab.click("Challenges") }
  if place == "replay" {
    tab.type("Transpose", "0")
    tab.click("Replay in the same key")
  }

  wait(6s)
  tab.click(button)
  wait(500ms)
  (presses, releases) = (pressed().size, released().size)
  expect pressed().last() == 62 and releases == presses - 1
  tab.click(stop)
  expect not is_playing(tab) and released()[releases] == 62
  expect pressed()[presses..] == next_pitches
  if next_pitches.is_empty() {
    wait(3s)
    expect pressed().size == presses and is_every_key_released() and keys_down(tab).is_empty()
  }
}

test "the very key that the scale is sounding can be struck, and stays down" {
  tab = open_page()
  play_the_opening(tab)
  tab.click(button)
  wait(500ms)
  tab.key_down("s")
  wait(1s)
  expect pressed()[5..] == [60, 62, 62] and released().size == 7
  expect keys_down(tab) == ["D"] and tab.count(css(".recent li")) == 6
}

test "the scale waits while its tab is hidden" {
  tab = open_page()
  play_the_opening(tab)
  tab.click(button)
  wait(500ms)
  tab.hide()
  wait(1m)
  tab.show()
  wait(100ms)
  expect keys_down(tab) == ["D"]
  wait(3s)
  expect pressed()[5..] == c_major and is_every_key_released()
}

type Letter = a | e | t | h
type Quarters = Int where 1 <= it <= 4
type Move = tap(Letter, Quarters) | click_and_wait(Quarters) | look_back | back_to_now
type Moves = List<Move> where it.size <= 4

// Each of the scale's notes lights a numbered key.
fn wait_and_watch(tab: BrowserTab, quarters: Int) {
  for _ in 0..quarters {
    if is_playing(tab) { expect tab.count(css(".key.down .step")) == 1 }
    wait(250ms)
  }
}

// The evidence after each move, and then the keys of a replay, which show what was recorded.
fn court_sees(tab: BrowserTab, moves: [Move], is_clicking: Bool) -> List<List<Text>> {
  use_few_frames(tab)
  tab.click("Start over")
  play(tab, "a:5 d")
  var seen = List<List<Text>>()
  for move in moves {
    match move {
      :tap(letter, quarters) => play(tab, "{letter.name}:{quarters}")
      :click_and_wait(quarters) => {
        if is_clicking { tab.click(button) }
        wait_and_watch(tab, quarters)
      }
      :look_back => if looking_back(tab) == "" { tab.click(css(".line li:first-child button")) }
      :back_to_now => if looking_back(tab) != "" { tab.click("Back to now") }
    }

    seen.push(evidence(tab))
  }

  tab.click("Replay 3 semitones higher")
  while tab.has_text(css(".outcome"), "Replaying") {
    seen.push(keys_down(tab))
    wait(250ms)
  }

  seen.push(evidence(tab))
  seen
}

test "to the court, hearing the scale is the same as waiting in silence" (moves: Moves) {
  set_time_limit(300s)
  tab = open_page()
  expect court_sees(tab, moves, true) == court_sees(tab, moves, false)
  expect is_every_key_released()
}

test "a scale that outlasts the phrase makes the recorded rest no longer" {
  moves: List<Move> = [:click_and_wait(4), :tap(:a, 1), :click_and_wait(4), :tap(:h, 2)]
  tab = open_page()
  expect court_sees(tab, moves, true) == court_sees(tab, moves, false)
}
