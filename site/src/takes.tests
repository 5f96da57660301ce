import random
import test_tabs { BrowserTab, css, wait }
import ./playing {
  Ear, bring_back, drone, expect_to_go_on_alike, go_to_note, headline, is_every_key_released,
  keys_down, line_of_rulers, open_page, opening, passage, play, play_the_opening, play_the_passage,
  recent, replayed_rulers, ruler_points, rung, use_few_frames,
}
import ./speaker { Speaker }

with test_tabs, Speaker = Ear {}

// The performances that are offered with the button.
fn others(tab: BrowserTab) -> List<Text> { tab.texts(css(".earlier button")) }

test "a performance comes back whole, after two tunes and starting over" {
  tab = open_page()
  play(tab, "h:4 k ; h:4")
  wait(3s)
  for tune in ["Happy Birthday", "Greensleeves"] {
    tab.click(tune)
    wait(2s)
  }

  tab.click("Start over")
  tab.click(bring_back)
  expect headline(tab) == "A minor rules" and ruler_points(tab) == "856"
  expect recent(tab) == ["A", "C", "E", "A"] and drone() == [45, 52, 57, 60]
  expect line_of_rulers(tab) == ["A minor", "note 3, lead 200"]
  expect not tab.is_visible(bring_back)

  tab.click("Replay 3 semitones higher")
  wait(5s)
  expect headline(tab) == "C minor rules" and replayed_rulers(tab) == ["C minor"]
}

test "two performances of one's own change places, and a challenge disturbs neither" {
  tab = open_page()
  play(tab, "h:4 k ; h:4")
  wait(3s)
  tab.click("Start over")
  play_the_opening(tab)
  tab.click("Challenges")
  expect not tab.is_visible(bring_back)
  tab.click("Free play")
  tab.click(bring_back)
  expect headline(tab) == "A minor rules"
  tab.click(bring_back)
  expect headline(tab) == "C major rules" and tab.is_visible(bring_back)
}

test "nothing is set aside for someone who has only listened" {
  tab = open_page()
  for button in ["Challenges", "Free play", "Greensleeves", "Start over", "Start over"] {
    tab.click(button)
    wait(1s)
    expect not tab.is_visible(bring_back)
  }
}

test "bringing a performance back stops a tune or a replay, and rings no bell" {
  tab = open_page()
  play(tab, "u")
  wait(3s)
  tab.click("Happy Birthday")
  wait(100ms)
  if each(false, true) { tab.click("Replay 3 semitones higher") }
  expect keys_down(tab).size == 1

  tab.click(bring_back)
  wait(3s)
  expect recent(tab) == ["B♭"] and keys_down(tab).is_empty()
  expect tab.attribute("Happy Birthday", "aria-pressed") == "false"
  expect is_every_key_released() and rung().size == 1
}

test "the keys still play once the button has gone from under the focus" {
  tab = open_page()
  play(tab, "s")
  tab.click("Greensleeves")
  tab.press_in(bring_back, "enter")
  play(tab, "g")
  expect not tab.is_visible(bring_back) and recent(tab) == ["D", "G"]
}

test "a second cut keeps the original" {
  tab = open_page()
  play_the_passage(tab)
  for note in [9, 8] {
    go_to_note(tab, note)
    tab.click("Play on from here")
    wait(3s)
  }

  expect tab.is_visible(bring_back) and others(tab) == ["13 notes, G major"]
  tab.click("13 notes, G major")
  expect headline(tab) == "G major rules" and ruler_points(tab) == "684"
  expect others(tab) == ["9 notes, C Lydian"]

  tab.click(bring_back)
  expect recent(tab).size == 8 and headline(tab) == "C Lydian rules" and ruler_points(tab) == "589"
  tab.click(bring_back)
  expect recent(tab).size == 13 and headline(tab) == "G major rules"
}

test "a stray key during a tune costs no performance" {
  tab = open_page()
  play_the_passage(tab)
  tab.click("Greensleeves")
  wait(2s)
  play(tab, "a")
  stray = recent(tab)
  tab.click("Happy Birthday")
  expect others(tab) == ["13 notes, G major"]

  tab.click("13 notes, G major")
  expect tab.attribute("Happy Birthday", "aria-pressed") == "false" and keys_down(tab).is_empty()
  expect headline(tab) == "G major rules" and ruler_points(tab) == "684"
  expect others(tab).is_empty()
  tab.click(bring_back)
  expect recent(tab) == stray
}

fn sizes_on_offer(tab: BrowserTab) -> List<Int> {
  others(tab).map(name => name.cut(' ').0.to_int() else panic("a name begins with a number"))
}

test "an eleventh pushes out the one that has been aside longest, and choosing one loses none" {
  set_time_limit(120s)
  tab = open_page()
  for size in 1..=11 {
    play(tab, "a ".repeat(size))
    tab.click("Start over")
  }

  expect sizes_on_offer(tab) == [10, 9, 8, 7, 6, 5, 4, 3, 2]
  play_the_opening(tab)
  tab.click("2 notes, no ruler")
  expect recent(tab) == ["C", "C"] and sizes_on_offer(tab) == [11, 10, 9, 8, 7, 6, 5, 4, 3]
  tab.click(bring_back)
  expect recent(tab) == ["C", "E", "G", "E", "C"] and ruler_points(tab) == "823"
}

test "each is named by its number of notes and the ruler that its headline had" {
  tab = open_page()
  for typed in ["a", "a a a a a a | |", "{passage} | | |", "s"] {
    play(tab, typed)
    tab.click("Start over")
  }

  expect others(tab) == ["13 notes, G major", "6 notes, C", "1 note, no ruler"]
}

table Letter | note: Str {
  s          | "D"
  g          | "G"
  h          | "A"
}

type Position = Int where 0 <= it <= 9

type Step =
  | tap(Letter)
  | listen
  | start_over
  | cut_the_last_note
  | bring_back(Position)
  | replay
  | play_in_a_challenge

type Steps = List<Step> where it.size <= 12

// Each performance is just the names of its notes. A tune gets no further than its first, an E,
// which no Letter plays.
data Model { notes: List<Text> = [], aside: List<List<Text>> = [] }

fn Model.change_to(edit self, notes: [Text]) {
  if @notes.any(note => note != "E") { @aside.insert(0, @notes) }
  if @aside.size == 11 { _ = @aside.pop() }
  @notes = notes
}

fn take_step(tab: BrowserTab, edit model: Model, step: Step) {
  match step {
    :tap(letter) => {
      play(tab, letter.name)
      model.notes.push(letter.note)
    }
    :listen => {
      tab.click("Greensleeves")
      model.change_to(["E"])
    }
    :start_over => {
      tab.click("Start over")
      model.change_to([])
    }
    :cut_the_last_note => if model.notes.size > 1 {
      for button in ["Previous note", "Play on from here"] { tab.click(button) }
      model.change_to(copy model.notes[..model.notes.size - 1])
    }
    :bring_back(wanted) => if not model.aside.is_empty() {
      position = wanted % model.aside.size
      tab.click(if position == 0 { bring_back } else { css(".earlier :nth-child({position})") })
      notes = model.aside.remove(position)
      model.change_to(notes)
    }
    :replay => if not model.notes.is_empty() { tab.click("Replay 3 semitones higher") }
    :play_in_a_challenge => {
      tab.click("Challenges")
      play(tab, "u")
      tab.click("Free play")
    }
  }
}

fn check_against_the_model(steps: [Step]) -> Model {
  tab = open_page()
  use_few_frames(tab)
  var model = Model {}
  for step in steps {
    take_step(tab, edit model, step)
    expect tab.is_visible(bring_back) == not model.aside.is_empty()
    expect sizes_on_offer(tab) == model.aside[min(1, model.aside.size)..].map(notes => notes.size)
    if not tab.is_visible("Back to my key") { expect recent(tab) == model.notes }
  }

  model
}

test "whatever is played or clicked, each of the player's performances can be brought back" (
  steps: Steps,
) {
  set_time_limit(300s)
  _ = check_against_the_model(steps + [Step.bring_back(0), Step.bring_back(0)])
}

test "a long session, with ten aside for much of it, loses only the oldest of eleven" {
  set_time_limit(300s)
  var dice = random.new(each(1, 2))
  steps = List.filled_by(120, _ => match dice.below(12) {
    0..=3 => Step.tap(Letter.all[dice.below(Letter.all.size)])
    4..=6 => Step.bring_back(dice.below(10))
    7 => Step.listen
    8 => Step.start_over
    9 => Step.cut_the_last_note
    10 => Step.replay
    else => Step.play_in_a_challenge
  })

  expect check_against_the_model(steps).aside.size >= 9
}

test "a performance that's brought back goes on as if its keys had only been let go" {
  set_time_limit(120s)

  // It's left in the middle of a phrase, of a challenger's bid, or of a mode's wait.
  (typed, held, time) =
    each((opening, "g", 250ms), ("{opening} | h:4", "d", 250ms), ("{opening} | a:2", "e", 750ms))

  ways = [("", true), ("Start over", true), ("Greensleeves", true), ("Start over", false)]
  expect_to_go_on_alike(ways, (tab, way) => {
    (button, is_latest) = way
    play(tab, typed)
    tab.key_down(held)
    wait(time)
    if button != "" { tab.click(button) }
    tab.key_up(held)
    if button != "" {
      play(tab, "| t:4 | | |")
      if not is_latest { tab.click("Start over") }
      tab.key_down("w")
      wait(100ms)
      tab.click(if is_latest { bring_back } else { css(".earlier button") })
    }
  })
}

test "a mode's wait stands still while its performance is aside, and then runs out" {
  tab = open_page()
  play(tab, "{opening} | a:2 e")
  wait(1s)
  tab.click("Start over")
  play(tab, "s")
  tab.click("Start over")
  wait(3s)
  expect others(tab) == ["7 notes, C major"]

  tab.click("7 notes, C major")
  expect headline(tab) == "C major rules" and ruler_points(tab) == "677"
  wait(1s)
  expect headline(tab) == "C minor rules" and ruler_points(tab) == "677"
}

test "of two performances with the same name, the one that's chosen comes back" {
  tab = open_page()
  for typed in ["s:4", "s:8"] {
    play(tab, typed)
    wait(3s)
    tab.click("Start over")
  }

  play(tab, "a")
  tab.click("Start over")
  expect others(tab) == ["1 note, D", "1 note, D"]
  tab.click(css(".earlier :nth-child(2)"))
  expect others(tab) == ["1 note, D"]

  // The longer one would still be sounding.
  tab.click("Replay 3 semitones higher")
  expect keys_down(tab) == ["F"]
  wait(1250ms)
  expect keys_down(tab).is_empty()
}
