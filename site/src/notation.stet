// A way to write tunes down, for the page to play.
import ./notes { Pitch }
import ./performance { Event }

// Long enough to end a phrase.
const breath_ticks = 34

// Reads words such as "G4" and "F♯4:3", which is three beats long. "|" is a breath.
pub fn perform(score: Str, ticks_per_beat: Int = 10) -> List<Event> {
  var events = List<Event>()
  for word in score.words() {
    if word == "|" {
      events.grow_by(breath_ticks, :tick)
      continue
    }

    (name, length) = word.cut(':')
    pitch = read_pitch(name) else panic("a score has a word that isn't a note")
    beats = (length else "1").to_int() else panic("a score has a length that isn't a number")
    events.push(:press(pitch))
    events.grow_by(beats * ticks_per_beat, :tick)
    events.push(:release(pitch))
  }

  events
}

fn read_pitch(word: Str) -> Pitch? {
  for note in 0..12 {
    if word.strip_prefix(notes.name(note))?.to_int() is some(octave) {
      return (octave + 1) * 12 + note
    }
  }

  none
}

expect read_pitch("C4") == 60 and read_pitch("C♯4") == 61 and read_pitch("B♭3") == 58
expect read_pitch("H4") is none and read_pitch("C") is none

expect perform("A4:2 C5", ticks_per_beat: 1)
  == [:press(69), :tick, :tick, :release(69), :press(72), :tick, :release(72)]
