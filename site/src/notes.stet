// The twelve notes, and the distances between them.

// One of the twelve notes, whatever its octave. C is 0 and B is 11.
pub type Note = Int where 0 <= it < 12

// How many semitones one note is above another, within an octave.
pub type Interval = Int where 0 <= it < 12

// A key of a keyboard, numbered as in MIDI, where middle C is 60.
pub type Pitch = Int

const names: List<Text> = ["C", "C♯", "D", "E♭", "E", "F", "F♯", "G", "A♭", "A", "B♭", "B"]

pub fn name(note: Note) -> Str { names[note] }

pub fn note_of(pitch: Pitch) -> Note { pitch.floor_mod(12) }

// The note that's so many semitones higher, or lower if that's negative.
pub fn moved(note: Note, semitones: Int) -> Note {
  claim (result - note - semitones) % 12 == 0

  (note + semitones.floor_mod(12)) % 12
}

pub fn interval(home: Note, note: Note) -> Interval {
  claim moved(home, result) == note

  (note - home).floor_mod(12)
}

expect name(note_of(60)) == "C" and name(note_of(70)) == "B♭" and name(note_of(-1)) == "B"
expect moved(11, 2) == 1 and moved(0, -1) == 11
expect interval(7, 0) == 5 and interval(0, 7) == 7
