// The rule of succession, proved of whole performances. Nothing here runs in the page.
import ./court { Court, is_history }
import ./notes { Note }
import ./performance { Event, tick_ms }
import ./throne

// The lemmas here go by these constants, so this ties them to the figures in the rule.
claim throne.margin == 30 and throne.hold_ticks * tick_ms == 1500

// Whether event number `at`, counting from 1, leaves `note` leading whoever ruled just before it.
spec fn leads_at(courts: [Court], at: Int, note: Note) -> Bool {
  0 < at < courts.size and throne.is_leading(courts[at].points(), courts[at - 1].ruler(), note)
}

// For how many ticks `note` has been leading, with no event at which it wasn't.
spec fn ticks_in_lead(events: [Event], courts: [Court], at: Int, note: Note) -> Int {
  if at > events.size or not leads_at(courts, at, note) or not leads_at(courts, at - 1, note) {
    return 0
  }

  ticks_in_lead(events, courts, at - 1, note) + (if events[at - 1] is :tick { 1 } else { 0 })
}

// A note takes the throne when it has led for the set time, and the ruler changes at no other
// moment.
pub proof fn rulers_earn_the_throne(events: [Event], courts: [Court], at: Int, note: Note) {
  require is_history(events, courts) and 0 < at <= events.size

  spec before = courts[at - 1].ruler()
  spec after = courts[at].ruler()
  claim (after == note and before != note)
    == (ticks_in_lead(events, courts, at, note) >= throne.hold_ticks)
  claim if before is not none { after is not none }

  bid_keeps_time(events, courts, at - 1, note)
}

// However the player stabs at the keys, the ruler can't flicker. Nobody is crowned until the set
// time has passed since the last coronation.
pub proof fn reigns_last(events: [Event], courts: [Court], crowned_at: Int, at: Int) {
  require is_history(events, courts) and 0 < crowned_at <= at <= events.size
  require courts[crowned_at].ruler() != courts[crowned_at - 1].ruler()

  spec elapsed = events[crowned_at..at].count(event => event is :tick)
  claim if elapsed < throne.hold_ticks {
    courts[at].ruler() == courts[crowned_at].ruler()
      and (courts[at].throne.bid?.ticks else 0) <= elapsed
  }

  if at > crowned_at { reigns_last(events, courts, crowned_at, at - 1) }
}

// The challenger that the page shows is the note that's leading, and its clock is right.
pub proof fn bid_keeps_time(events: [Event], courts: [Court], at: Int, note: Note) {
  require is_history(events, courts) and 0 <= at <= events.size

  spec now = courts[at].throne
  claim (now.bid?.note == note) == (leads_at(courts, at, note) and now.ruler != note)
  claim if now.bid is some(bid) and bid.note == note {
    bid.ticks == ticks_in_lead(events, courts, at, note)
  }

  if at > 0 { bid_keeps_time(events, courts, at - 1, note) }
}
