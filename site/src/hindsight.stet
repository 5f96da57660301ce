// What a performance's past has to do with its present. Nothing here runs in the page.
import ./court { Court, History, is_history, is_judgment }
import ./hearing { Hearing }
import ./performance { Event }

// `then` is the hearing as it stood at some moment, and `past` is any that has the same events. It
// may have been found from a longer performance, or reached by listening, and it shows the same.
pub proof fn moments_are_exact(then: Hearing, past: Hearing) {
  require past.events == then.events
  claim identical(past.court, then.court) and past.before == then.before

  // The same events have only one judgment, and so have all but the last of them.
  judgment_is_unique(then.events, then.court, past.court)
  if not then.events.is_empty() {
    judgment_is_unique(then.events[..then.events.size - 1], then.before, past.before)
  }
}

pub proof fn judgment_is_unique(events: [Event], one: Court, other: Court) {
  require is_judgment(events, one) and is_judgment(events, other)
  claim identical(one, other)

  past_leads_here(events, one, events.size, other)
}

// Later playing only adds to the line of rulers.
pub proof fn past_leads_here(events: [Event], now: Court, count: Int, past: Court) {
  require 0 <= count <= events.size
  require is_judgment(events, now) and is_judgment(events[..count], past)
  claim leads_to(past, now) and (count < events.size or identical(past, now))

  prove every whole: History {
    every part: History {
      if whole.ends_in(events, now) and part.ends_in(events[..count], past) {
        leads_to(past, now) and (count < events.size or identical(past, now))
      }
    }
  } by {
    histories_agree(events, whole.courts, count, part.courts, count)
    line_only_grows(events, whole.courts, count, events.size)
  }
}

pub spec fn leads_to(past: Court, now: Court) -> Bool {
  past.reigns.size <= now.reigns.size and past.reigns == now.reigns[..past.reigns.size]
}

proof fn histories_agree(events: [Event], whole: [Court], count: Int, part: [Court], at: Int) {
  require 0 <= at <= count <= events.size
  require is_history(events, whole) and is_history(events[..count], part)
  claim identical(whole[at], part[at])

  if at > 0 { histories_agree(events, whole, count, part, at - 1) }
}

proof fn line_only_grows(events: [Event], courts: [Court], from: Int, to: Int) {
  require is_history(events, courts) and 0 <= from <= to <= events.size
  claim leads_to(courts[from], courts[to])

  if to > from { line_only_grows(events, courts, from, to - 1) }
}

pub spec fn notes_in(events: [Event]) -> Int { events.count(event => event is :press(_)) }

pub proof fn notes_are_counted(events: [Event], now: Court) {
  require is_judgment(events, now)
  claim now.notes_played == notes_in(events)

  prove every history: History {
    if history.ends_in(events, now) { now.notes_played == notes_in(events) }
  } by {
    count_keeps_up(events, history.courts, events.size)
  }
}

proof fn count_keeps_up(events: [Event], courts: [Court], at: Int) {
  require is_history(events, courts) and 0 <= at <= events.size
  claim courts[at].notes_played == notes_in(events[..at])

  if at > 0 { count_keeps_up(events, courts, at - 1) }
}
