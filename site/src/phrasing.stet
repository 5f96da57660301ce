// Where phrases begin and end, proved of whole performances. Nothing here runs in the page.
import ./court { Court, is_history }
import ./memory { Memory }
import ./notes { Pitch }
import ./performance { Event, tick_ms }

// Whether a key is down after the first `at` events. This and the next go by the events alone, and
// not by what the court remembers.
spec fn is_down(events: [Event], at: Int, pitch: Pitch) -> Bool {
  if at <= 0 or at > events.size { return false }
  match events[at - 1] {
    :press(other) if other == pitch => true
    :release(other) if other == pitch => false
    else => is_down(events, at - 1, pitch)
  }
}

spec fn is_silent(events: [Event], at: Int) -> Bool {
  every pitch: Pitch { not is_down(events, at, pitch) }
}

// For how long no key has been down.
spec fn silence_ms(events: [Event], at: Int) -> Int {
  claim result >= 0

  if at <= 0 or at > events.size or not is_silent(events, at) { return 0 }
  silence_ms(events, at - 1) + (if events[at - 1] is :tick { tick_ms } else { 0 })
}

// The newest note is marked as its phrase's last just when there have been 0.75 seconds of silence.
pub proof fn phrases_end_in_silence(events: [Event], courts: [Court], at: Int) {
  require is_history(events, courts) and 0 <= at <= events.size

  spec memory = courts[at].memory
  claim memory.quiet_ticks * tick_ms == min(silence_ms(events, at), 750)
  claim memory.recent.is_empty() == (every i in 0..at { events[i] is not :press(_) })
  claim if memory.recent.size > 0 {
    memory.recent[0].closes_phrase == (silence_ms(events, at) >= 750)
  }

  if at > 0 {
    phrases_end_in_silence(events, courts, at - 1)
    silence_is_heard(events, courts, at - 1)
    silence_is_heard(events, courts, at)
  }
}

// A note opens a phrase just when it's the first of all, or comes after such a silence.
pub proof fn phrases_begin_after_silence(events: [Event], courts: [Court], at: Int) {
  require is_history(events, courts) and 0 <= at < events.size and events[at] is :press(_)

  spec recent = courts[at + 1].memory.recent
  spec is_first = every i in 0..at { events[i] is not :press(_) }
  claim recent.size > 0 and recent[0].opens_phrase == (is_first or silence_ms(events, at) >= 750)

  phrases_end_in_silence(events, courts, at)
}

// The court knows which keys are down, however many notes ago they were pressed.
pub proof fn keys_are_known(events: [Event], courts: [Court], at: Int, pitch: Pitch) {
  require is_history(events, courts) and 0 <= at <= events.size
  claim courts[at].memory.keys_down.has(pitch) == is_down(events, at, pitch)

  if at > 0 {
    keys_are_known(events, courts, at - 1, pitch)
    key_follows_event(courts[at - 1].memory, events[at - 1], pitch)
  }
}

proof fn key_follows_event(memory: Memory, event: Event, pitch: Pitch) {
  claim memory.after(event).keys_down.has(pitch)
    == (event == :press(pitch) or (event != :release(pitch) and memory.keys_down.has(pitch)))
}

proof fn silence_is_heard(events: [Event], courts: [Court], at: Int) {
  require is_history(events, courts) and 0 <= at <= events.size
  claim courts[at].memory.is_sounding() == not is_silent(events, at)

  if courts[at].memory.keys_down.first() is some(pitch) {
    keys_are_known(events, courts, at, pitch)
  } else {
    // The court lists no key, and it would list any that was down.
    prove every pitch: Pitch { not is_down(events, at, pitch) } by {
      keys_are_known(events, courts, at, pitch)
    }
  }
}
