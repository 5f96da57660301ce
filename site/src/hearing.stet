// A performance so far, and the court that has heard it. Every court that the page shows is kept in
// one of these, so all that's proved of a history is true of it.
import ./court { Court, is_judgment }
import ./memory
import ./naming
import ./performance { Event }
import ./throne

pub type Hearing { pub readonly events: List<Event>, pub readonly court: Court }
  claim is_judgment(@events, @court)
  claim 0 <= @court.notes_played <= @events.size

pub fn Hearing.new() -> Hearing {
  claim never panics
  claim terminates
  claim result.events.is_empty()

  opening = Court()
  proof court.judgment_begins(opening)
  Hearing { events: [], court: opening }
}

// Whatever has been played, and whatever comes next, the court hears it.
pub fn Hearing.hear(edit self, event: Event) {
  claim never panics
  claim terminates
  claim @events == old @events + [event]
  claim @court == (old @court).after(event)

  next = @court.after(event)
  proof court.judgment_goes_on(@events, @court, event)
  @court = next
  @events.push(event)
}

// Lets time pass until the phrase has ended, and no challenger or mode is waiting.
pub fn Hearing.settle(edit self) {
  require not @court.memory.is_sounding()
  claim never panics
  claim terminates
  claim @court.is_settled() and @court.notes_played == old @court.notes_played
  claim @events == old @events + List.filled(@events.size - old @events.size, Event.tick)

  while not @court.is_settled() {
    decreases longest_wait(@court)

    spec before = @court
    @hear(:tick)
    proof silence_shortens_the_wait(before, @court)
  }
}

// The end of a phrase changes the points, so a new challenger or a new mode may set out then.
spec fn longest_wait(now: Court) -> Int {
  if now.memory.is_in_phrase() {
    return memory.rest_ticks - now.memory.quiet_ticks + 1 + throne.hold_ticks + naming.hold_ticks
  }

  for_throne = if now.throne.bid is some(bid) { throne.hold_ticks - bid.ticks } else { 0 }
  for_mode = if now.naming.bid is some(bid) { naming.hold_ticks - bid.ticks } else { 0 }
  for_throne + for_mode
}

proof fn silence_shortens_the_wait(now: Court, next: Court) {
  require not now.memory.is_sounding() and not now.is_settled()
  require now.after(:tick) returns _ and next == now.after(:tick)
  claim not next.memory.is_sounding() and 0 <= longest_wait(next) < longest_wait(now)

  // Once the phrase has ended, silence changes no case, so nothing new sets out.
  if not now.memory.is_in_phrase() {
    prove next.memory.recent == now.memory.recent
    prove next.memory.shares() == now.memory.shares()
    prove next.cases == now.cases
  }
}
