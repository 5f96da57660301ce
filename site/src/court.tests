import ./notation { perform }
import ./notes
import ./performance

fn titles(court: Court) -> List<Text> {
  court.reigns.map(reign => "{notes.name(reign.note)} {reign.mode?.label else "?"}")
}

fn rulers_of(score: Str) -> List<Text> { titles(judge(perform("{score} | | |"))) }

test "scales crown their own first note, in their own mode" {
  expect rulers_of("C4 D4 E4 F4 G4 A4 B4 C5") == ["C major"]
  expect rulers_of("A4 B4 C5 D5 E5 F5 G5 A5") == ["A minor"]
  expect rulers_of("D4:2 F4 A4 B4 A4 F4 D4:2") == ["D Dorian"]
  expect rulers_of("E4:2 F4 G4 F4 E4:3") == ["E Phrygian"]
  expect rulers_of("F4:2 A4 B4 C5 B4 A4 F4:3") == ["F Lydian"]
  expect rulers_of("G4:2 B4 D5 F5 D5 B4 G4:3") == ["G Mixolydian"]
}

test "a melody that changes key changes the ruler" {
  expect rulers_of("C4:2 E4 G4 F4 D4 C4:4 | D4 F♯4 A4 B4 A4 F♯4 G4:4") == ["C major", "G major"]
}

test "a passing wrong note doesn't" {
  expect rulers_of("C4:2 E4 G4 F4 D4 C4:4 | E4 F♯4 G4 E4 C4:3") == ["C major"]
}

test "one note is crowned a second and a half after it's struck, with no mode" {
  almost = judge([Event.press(62)] + List.filled(59, Event.tick))
  expect almost.ruler() is none
  expect almost.after(:tick).reigns == [Reign { note: 2, mode: none, lead: 200, notes_played: 1 }]
}

test "silence crowns nobody" { expect judge(List.filled(200, Event.tick)).reigns.is_empty() }

pub type Stroke = down(key: u8, ticks: u8) | up(key: u8, ticks: u8) | tap(key: u8, ticks: u8)

// Any playing at all, with chords, and keys let go that were never pressed.
pub fn improvise(strokes: [Stroke]) -> List<Event> {
  var events = List<Event>()
  for stroke in strokes {
    (:down(key, ticks) | :up(key, ticks) | :tap(key, ticks)) = stroke
    pitch = 60 + Int(key) % 17
    events.push(if stroke is :up(_, _) { :release(pitch) } else { :press(pitch) })
    events.grow_by(Int(ticks) % 70, :tick)
    if stroke is :tap(_, _) { events.push(:release(pitch)) }
  }

  events
}

test "transposing moves every ruler, and keeps its mode and its lead" (
  strokes: List<Stroke>,
  semitones: i8,
) {
  events = improvise(strokes)
  expected =
    judge(events).reigns.map(reign => Reign { ..reign, note: notes.moved(reign.note, semitones) })
  expect judge(performance.transposed(events, semitones)).reigns == expected
}

test "a settled court stays as it is, and every silence settles it" (strokes: List<Stroke>) {
  var court = judge(improvise(strokes))
  for pitch in 60..77 { court = court.after(:release(pitch)) }
  for _ in 0..90 { court = court.after(:tick) }

  expect court.is_settled() and court.after(:tick) == court
}
