// A performance so far, and the court that has heard it. Every court that the page shows is kept in
// one of these, so all that's proved of a history is true of it.
import ./court { Court, is_judgment }
import ./performance { Event }

pub type Hearing { pub readonly events: List<Event>, pub readonly court: Court }
  claim is_judgment(@events, @court)
  claim @court.notes_played <= @events.size

pub fn Hearing.new() -> Hearing {
  claim never panics
  claim terminates
  claim result.events.is_empty()

  opening = Court()
  proof court.judgment_begins(opening)
  Hearing { events: [], court: opening }
}

// Whatever has been played, and whatever comes next, the court hears it.
pub fn Hearing.hear(edit self, event: Event) {
  claim never panics
  claim terminates
  claim @events == old @events + [event]

  next = @court.after(event)
  proof court.judgment_goes_on(@events, @court, event)
  @court = next
  @events.push(event)
}
