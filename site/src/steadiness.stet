// When the ruler's named mode changes, proved of whole performances. Nothing here runs in the page.
import ./court { Court, is_history }
import ./modes { Mode }
import ./notes { Note, moved }
import ./performance { Event, tick_ms }

// Whether event number `at`, counting from 1, leaves the same ruler, and a percent of the weight to
// the third of the mode that was named for it.
spec fn must_wait(courts: [Court], at: Int) -> Bool {
  0 < at < courts.size
    and courts[at].ruler() is some(ruler)
    and courts[at - 1].ruler() == ruler
    and courts[at - 1].named_mode() is some(named)
    and courts[at].memory.shares()[moved(ruler, named.third())] >= 1
}

spec fn is_best(court: Court, mode: Mode) -> Bool {
  court.ruler() is some(ruler) and court.cases[ruler].best_mode == mode
}

// For how long `mode` has been this ruler's best, with no event at which it wasn't.
spec fn ms_as_best(events: [Event], courts: [Court], at: Int, mode: Mode) -> Int {
  if at <= 0 or at > events.size or at >= courts.size { return 0 }
  if courts[at].ruler() != courts[at - 1].ruler() { return 0 }
  if not is_best(courts[at], mode) or not is_best(courts[at - 1], mode) { return 0 }
  ms_as_best(events, courts, at - 1, mode) + (if events[at - 1] is :tick { tick_ms } else { 0 })
}

// The named mode gives way just when another has been the best for half a second. Where there's no
// wait, the ruler takes its best mode at once, or none if it has neither third.
pub proof fn modes_earn_their_name(events: [Event], courts: [Court], at: Int, ruler: Note) {
  require is_history(events, courts) and 0 < at <= events.size and courts[at].ruler() == ruler

  spec case = courts[at].cases[ruler]
  claim if must_wait(courts, at) and ms_as_best(events, courts, at, case.best_mode) < 500 {
    courts[at].named_mode() == courts[at - 1].named_mode()
  } else if case.shares[3] == 0 and case.shares[4] == 0 {
    courts[at].named_mode() is none
  } else {
    courts[at].named_mode() == case.best_mode
  }

  wait_keeps_time(events, courts, at - 1)
  if must_wait(courts, at) { third_stays_in_the_case(events, courts, at) }
}

// However the player stabs at the keys, the mode can't flicker. Once it's named it lasts for half a
// second, unless its ruler or its third goes first.
pub proof fn modes_last(events: [Event], courts: [Court], named_at: Int, at: Int) {
  require is_history(events, courts) and 0 < named_at <= at <= events.size
  require courts[named_at].named_mode() != courts[named_at - 1].named_mode()
  require every later in named_at + 1..=at { must_wait(courts, later) }

  spec elapsed = events[named_at..at].count(event => event is :tick)
  claim if elapsed * tick_ms < 500 {
    courts[at].named_mode() == courts[named_at].named_mode()
      and (courts[at].naming.bid?.ticks else 0) <= elapsed
  }

  if at > named_at {
    modes_last(events, courts, named_at, at - 1)
    third_stays_in_the_case(events, courts, at)
  }
}

proof fn wait_keeps_time(events: [Event], courts: [Court], at: Int) {
  require is_history(events, courts) and 0 <= at <= events.size
  claim if courts[at].naming.bid is some(bid) {
    bid.ticks * tick_ms == ms_as_best(events, courts, at, bid.mode)
  }

  if at > 0 { wait_keeps_time(events, courts, at - 1) }
}

// A case counts its shares from its own note, and the memory counts them from C.
proof fn third_stays_in_the_case(events: [Event], courts: [Court], at: Int) {
  require is_history(events, courts) and must_wait(courts, at)
  claim courts[at].ruler() is some(ruler)
    and courts[at - 1].named_mode() is some(named)
    and courts[at].cases[ruler].shares[named.third()] > 0
    and courts[at].naming
      == courts[at - 1].naming.after(courts[at].cases[ruler], events[at - 1] is :tick)
}
