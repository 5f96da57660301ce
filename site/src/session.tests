import test_tabs { BrowserTab, becomes_true, css, wait }
import ./playing {
  Ear, is_every_key_released, keys_down, open_page, play, replayed_rulers, rulers, use_few_frames,
}

with test_tabs, Speaker = Ear {}

type Letter = a | d | g | h | y
type Tenths = Int where 1 <= it <= 20

type Step =
  | tap(Letter, Tenths)
  | hold(Letter)
  | let_go(Letter)
  | pause(Tenths)
  | listen
  | replay
  | visit_a_challenge(Letter)
  | look_away

type Steps = List<Step> where it.size <= 12
type Shift = Int where -12 <= it <= 12

fn take_step(tab: BrowserTab, edit held: Set<Letter>, step: Step) {
  match step {
    :tap(letter, tenths) => {
      move_key(tab, edit held, letter, true)
      wait(100ms * tenths)
      move_key(tab, edit held, letter, false)
    }
    :hold(letter) => move_key(tab, edit held, letter, true)
    :let_go(letter) => move_key(tab, edit held, letter, false)
    :pause(tenths) => wait(100ms * tenths)
    :listen => tab.click("Palace Intrigue")
    :replay => if tab.is_enabled(css(".replay button")) { tab.click(css(".replay button")) }
    :visit_a_challenge(letter) => {
      tab.click("Challenges")
      move_key(tab, edit held, letter, true)
      wait(300ms)
      tab.click("Free play")
    }
    :look_away => {
      tab.hide()
      wait(1s)
      tab.show()
    }
  }
}

fn move_key(tab: BrowserTab, edit held: Set<Letter>, letter: Letter, is_down: Bool) {
  if is_down and held.add(letter) { tab.key_down(letter.name) }
  if not is_down and held.swap_remove(letter) { tab.key_up(letter.name) }
}

// The note and mode of each ruler in a line, moved by so many semitones.
fn moved_line(titles: [Text], semitones: Int) -> List<(Int, Text)> {
  names = ["C", "C♯", "D", "E♭", "E", "F", "F♯", "G", "A♭", "A", "B♭", "B"]
  titles.map(title => {
    (name, mode) = title.cut(' ')
    note = names.find(name) else panic("every ruler has been replayed")
    ((note + semitones).floor_mod(12), "{mode else ""}")
  })
}

test "however playing is interrupted, a replay moves every ruler and no key sticks" (
  steps: Steps,
  semitones: Shift,
) {
  set_time_limit(300s)
  tab = open_page()
  use_few_frames(tab)
  var held = Set<Letter>()
  for step in steps { take_step(tab, edit held, step) }
  play(tab, "s")

  tab.type("Transpose", "{semitones}")
  tab.click(css(".replay button"))
  expect becomes_true(60s, () => not tab.has_text(css(".outcome"), "Replaying"))
  wait(3s)
  expect moved_line(replayed_rulers(tab), 0) == moved_line(rulers(tab), semitones)
  expect keys_down(tab).is_empty()
  expect is_every_key_released()
}
