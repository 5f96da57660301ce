// All that the page asks of its sound. Tests listen here, in place of the synthesizer.
import ./notes { Note, Pitch }
import ./modes { Mode }

pub port Speaker {
  press(pitch: Pitch)
  release(pitch: Pitch)

  // Fades from the pitches that the drone had to these.
  drone(pitches: [Pitch])
  ring(pitch: Pitch)

  // From 0 to 100.
  set_volume(percent: Int)
}

// The ruler in two octaves and its fifth, in the bass. The third joins them once the
// mode is known.
pub fn drone_pitches(ruler: Note, mode: Mode?) -> List<Pitch> {
  claim notes.note_of(result[0]) == ruler
  claim every pitch in result { pitch >= result[0] }

  root = 40 + notes.interval(4, ruler)
  var pitches: List<Pitch> = [root, root + 7, root + 12]
  if mode is some(known) { pitches.push(root + 12 + known.third()) }
  pitches
}

expect drone_pitches(0, none) == [48, 55, 60] and drone_pitches(9, :dorian) == [45, 52, 57, 60]
