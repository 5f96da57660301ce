// The ruler's scale, and the step that each key has in it.
import ./court { Court }
import ./modes { Mode }
import ./notes { Interval, Note, Pitch }

pub type Step = Int where 1 <= it <= 7

pub data Scale { ruler: Note, mode: Mode? }

// It goes by the named mode, as the headline and the drone do.
pub fn of(court: Court) -> Scale? { Scale { ruler: try court.ruler(), mode: court.mode() } }

// The semitones above the ruler, from step 1 to step 7.
table intervals(mode: Mode) -> [Int; 7] {
  :major      => [0, 2, 4, 5, 7, 9, 11]
  :minor      => [0, 2, 3, 5, 7, 8, 10]
  :dorian     => [0, 2, 3, 5, 7, 9, 10]
  :phrygian   => [0, 1, 3, 5, 7, 8, 10]
  :lydian     => [0, 2, 4, 6, 7, 9, 11]
  :mixolydian => [0, 2, 4, 5, 7, 9, 10]
}

// Until a mode is named, any step but these would be a guess.
table shared_step(interval: Interval) -> Step? {
  0    => 1
  7    => 5
  else => none
}

// The number on a key, if that's in the scale.
pub fn Scale.step(self, pitch: Pitch) -> Step? {
  interval = notes.interval(@ruler, notes.note_of(pitch))
  mode = @mode else return shared_step(interval)
  (try intervals(mode).find(interval)) + 1
}
