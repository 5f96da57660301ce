// The ruler's scale, the step that each key has in it, and how it's played.
import ./court { Court }
import ./keys
import ./modes { Mode }
import ./notes { Interval, Note, Pitch }

pub type Step = Int where 1 <= it <= 7

pub data Scale { ruler: Note, mode: Mode? }

// It goes by the named mode, as the headline and the drone do.
pub fn of(court: Court) -> Scale? { Scale { ruler: try court.ruler(), mode: court.mode() } }

// The semitones above the ruler, from step 1 to step 7.
table intervals(mode: Mode) -> [Int; 7] {
  :major      => [0, 2, 4, 5, 7, 9, 11]
  :minor      => [0, 2, 3, 5, 7, 8, 10]
  :dorian     => [0, 2, 3, 5, 7, 9, 10]
  :phrygian   => [0, 1, 3, 5, 7, 8, 10]
  :lydian     => [0, 2, 4, 6, 7, 9, 11]
  :mixolydian => [0, 2, 4, 5, 7, 9, 10]
}

// Until a mode is named, any step but these would be a guess.
table shared_step(interval: Interval) -> Step? {
  0    => 1
  7    => 5
  else => none
}

// The number on a key, if that's in the scale.
pub fn Scale.step(self, pitch: Pitch) -> Step? {
  interval = notes.interval(@ruler, notes.note_of(pitch))
  mode = @mode else return shared_step(interval)
  (try intervals(mode).find(interval)) + 1
}

// The numbered pitches, from the ruler's lowest key to the octave above.
pub fn Scale.pitches(self) -> List<Pitch> {
  home = keys.lowest + @ruler
  List.filled_by(13, semitones => home + semitones).filter(pitch => @step(pitch) is not none)
}

// Each note lasts 0.4 seconds.
const note_ticks = 16

// A scale that the page is playing, and how long it has been going.
pub type Recital { pub readonly scale: Scale, ticks: Int }

pub fn Recital.new(scale: Scale) -> Recital { Recital { scale, ticks: 0 } }

pub fn Recital.pitch(self) -> Pitch { @scale.pitches()[@ticks / note_ticks] }

// There's none once the last note has had its time.
pub fn Recital.after_tick(self) -> Recital? {
  if @ticks + 1 == @scale.pitches().size * note_ticks { return none }
  Recital { ..self, ticks: @ticks + 1 }
}
