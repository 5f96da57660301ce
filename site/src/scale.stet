// The ruler's scale, the step that each key has in it, and how it's played.
import ./court { Court }
import ./keys
import ./modes { Mode }
import ./notes { Interval, Note, Pitch }
import ./performance

pub type Step = Int where 1 <= it <= 7

pub data Scale { ruler: Note, mode: Mode? }

// It goes by the named mode, as the headline and the drone do.
pub fn of(court: Court) -> Scale? {
  claim result?.ruler == court.ruler()
  claim if result is some(scale) { scale.mode == court.named_mode() }

  Scale { ruler: try court.ruler(), mode: court.named_mode() }
}

// The semitones above the ruler, from step 1 to step 7.
table intervals(mode: Mode) -> [Int; 7] {
  :major      => [0, 2, 4, 5, 7, 9, 11]
  :minor      => [0, 2, 3, 5, 7, 8, 10]
  :dorian     => [0, 2, 3, 5, 7, 9, 10]
  :phrygian   => [0, 1, 3, 5, 7, 8, 10]
  :lydian     => [0, 2, 4, 6, 7, 9, 11]
  :mixolydian => [0, 2, 4, 5, 7, 9, 10]
}

// Until a mode is named, any step but these would be a guess.
table shared_step(interval: Interval) -> Step? {
  0    => 1
  7    => 5
  else => none
}

// The number on a key, if that's in the scale.
pub fn Scale.step(self, pitch: Pitch) -> Step? {
  spec above = notes.interval(@ruler, notes.note_of(pitch))
  claim (result == 1) == (notes.note_of(pitch) == @ruler)
  claim if @mode is some(mode) {
    every step: Step { (result == step) == (intervals(mode)[step - 1] == above) }
  } else {
    (result is not none) == (above is 0 | 7) and (result == 5) == (above == 7)
  }

  // No numbered key is one that counts against the ruler in its named mode.
  claim if result is not none and @mode is some(mode) { mode.vote(above) >= 0 }

  interval = notes.interval(@ruler, notes.note_of(pitch))
  mode = @mode else return shared_step(interval)
  (try intervals(mode).find(interval)) + 1
}

// The numbered pitches, from the ruler's lowest key to the octave above.
pub fn Scale.pitches(self) -> List<Pitch> {
  claim result.size == (if @mode is none { 3 } else { 8 })
  claim keys.lowest <= result[0] < keys.lowest + 12 and notes.note_of(result[0]) == @ruler
  claim result[result.size - 1] == result[0] + 12
  claim every at in 1..result.size { result[at - 1] < result[at] }

  // Every note that's heard has a number, and no numbered note is passed over.
  claim every pitch in result { @step(pitch) is not none }
  claim every pitch in result[0]..=result[0] + 12 { @step(pitch) is none or result.has(pitch) }

  home = keys.lowest + @ruler
  mode = @mode else return [home, home + 7, home + 12]
  intervals(mode).map(interval => home + interval) + [home + 12]
}

// Each note lasts 0.4 seconds.
const note_ticks = 16

// A scale that the page is playing, and how long it has been going.
pub type Recital { pub readonly scale: Scale, ticks: Int }
  claim 0 <= @ticks < @scale.pitches().size * note_ticks

pub fn Recital.new(scale: Scale) -> Recital {
  claim result.scale == scale and result.ticks == 0

  Recital { scale, ticks: 0 }
}

pub fn Recital.pitch(self) -> Pitch {
  claim never panics
  claim result == @scale.pitches()[@ticks * performance.tick_ms / 400]

  // The key that lights up has the number of the note that's heard.
  claim @scale.step(result) is not none and @scale.step(keys.nearest(result)) == @scale.step(result)

  @scale.pitches()[@ticks / note_ticks]
}

// There's none once the last note has had its time.
pub fn Recital.after_tick(self) -> Recital? {
  claim (result is none) == ((@ticks + 1) * performance.tick_ms == @scale.pitches().size * 400)
  claim if result is some(next) { next.scale == @scale and next.ticks == @ticks + 1 }

  if @ticks + 1 == @scale.pitches().size * note_ticks { return none }
  Recital { ..self, ticks: @ticks + 1 }
}
