// The example in README.md, which has to work with a person's uneven timing.
import test_tabs { BrowserTab, css, wait }
import ./court
import ./keys
import ./performance { Event }
import ./playing { Ear, click_ruler, drone, headline, numbered_keys, open_page, recent, rung }
import ./speaker { Speaker }
import ./wording

fn play_unevenly(tab: BrowserTab, touches: [(Str, Duration, Duration)]) {
  for (key, held, gap) in touches {
    tab.key_down(key)
    wait(held)
    tab.key_up(key)
    wait(gap)
  }
}

test "README.md's example shows and sounds what it says" with test_tabs, Speaker = Ear {} {
  tab = open_page()
  expect headline(tab) == "The throne is empty"
  play_unevenly(tab, [("a", 310ms, 420ms), ("d", 90ms, 960ms), ("g", 540ms, 35ms), ("a", 1.7s, 3s)])
  expect recent(tab) == ["C", "E", "G", "C"] and headline(tab) == "C major rules"
  expect tab.name_of(css(".room > svg")) == "On the throne: C. Holding it up: E, G."
  expect numbered_keys(tab) == "C1 D2 E3 F4 G5 A6 B7 C1 D2 E3"
  expect rung() == [72] and drone() == [48, 55, 60, 64]

  play_unevenly(tab, [
    ("h", 180ms, 610ms),
    ("d", 730ms, 130ms),
    ("y", 260ms, 380ms),
    ("h", 2.3s, 3s),
  ])
  expect recent(tab)[4..] == ["A", "E", "A♭", "A"] and headline(tab) == "A minor rules"
  expect rung() == [72, 81] and drone() == [45, 52, 57, 60]

  click_ruler(tab, "A minor")
  expect tab.is_visible("Why A took the throne from C")
}

// These are in ticks. A key is held for 0.1 to 1 second, or the last for 1.5 to 3, and the next
// comes up to 1.5 seconds after it's let go, or a little before.
type Held = Int where 4 <= it <= 40
type LastHeld = Int where 60 <= it <= 120
type Gap = Int where -1 <= it <= 60

// Plays the letters so, and then waits for three seconds.
fn melody(letters: Str, timings: [(Held, Gap)], last_held: LastHeld) -> List<Event> {
  var timed = List<(Int, Event)>(), start = 0
  for at, letter in letters.words().list() {
    pitch = keys.with_code("Key{letter}") else panic("it's one of the piano's letters")
    (held, gap): (Int, Int) = if at < timings.size { timings[at] } else { (last_held, 120) }
    timed.extend([(start, :press(pitch)), (start + held, :release(pitch))])
    start += held + gap
  }

  for tick in 0..start { timed.push((tick, :tick)) }

  timed.sorted_by(((time, _)) => time).map(((_, event)) => event)
}

test "the example crowns C major and then A minor, however unevenly it's played" (
  first: [(Held, Gap); 3],
  first_end: LastHeld,
  second: [(Held, Gap); 3],
  second_end: LastHeld,
) {
  events = melody("A D G A", first, first_end)
  expect wording.performance_name(court.judge(events)) == "4 notes, C major"

  end = court.judge(events + melody("H D Y H", second, second_end))
  expect wording.performance_name(end) == "8 notes, A minor"
  expect end.reigns.last().map(reign => wording.title(reign.note, reign.mode)) == "A minor"
}
