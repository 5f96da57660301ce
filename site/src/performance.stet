// A performance is a list of events. Time is one of them, so the same performance always gets the
// same judgment, however fast the screen is.
import ./notes { Pitch }

pub const tick_ms = 25
pub const ticks_per_second = 1000 / tick_ms

pub type Event = press(Pitch) | release(Pitch) | tick

// Whether `to` is `from`, played so many semitones higher.
pub spec fn is_moved_event(from: Event, to: Event, semitones: Int) -> Bool {
  match from {
    :press(pitch) => to is :press(other) and other == pitch + semitones
    :release(pitch) => to is :release(other) and other == pitch + semitones
    :tick => to is :tick
  }
}

pub spec fn is_transposition(from: [Event], to: [Event], semitones: Int) -> Bool {
  from.size == to.size and every i in 0..from.size { is_moved_event(from[i], to[i], semitones) }
}

pub fn transposed(events: [Event], semitones: Int) -> List<Event> {
  claim is_transposition(events, result, semitones)

  events.map(event => match event {
    :press(pitch) => Event.press(pitch + semitones)
    :release(pitch) => Event.release(pitch + semitones)
    :tick => Event.tick
  })
}

expect transposed([:press(60), :tick, :release(60)], -3) == [:press(57), :tick, :release(57)]
