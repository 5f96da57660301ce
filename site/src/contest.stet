// How near the strongest pretender is to the throne.
import ./court { Court }
import ./notes { Note, name }
import ./throne

// `opponent` is the ruler, or the runner-up while the throne is empty. `ticks` is none unless the
// contender is leading, and so has the clock running.
pub data Contest { contender: Note, opponent: Note, lead: Int, ticks: Int? }

// There's no contest until something has been played.
pub fn of(now: Court) -> Contest? {
  claim (result is none) == (now.notes_played == 0)

  // The clock that's shown belongs to the note that's named, whose lead is at least the margin.
  claim if result is some(shown) and now.throne.bid is some(bid) {
    shown.contender == bid.note and shown.ticks == bid.ticks and shown.lead >= throne.margin
  }

  claim if result is some(shown) and now.throne.bid is none { shown.ticks is none }

  if now.notes_played == 0 { return none }
  points = now.points()
  contender = court.best_except(points, now.ruler())
  opponent = court.opponent(points, now.ruler(), contender)
  Contest {
    contender,
    opponent,
    lead: points[contender] - points[opponent],
    ticks: now.throne.bid?.ticks,
  }
}

pub fn Contest.summary(self) -> Text {
  (contender, opponent) = (name(@contender), name(@opponent))
  if @lead < 0 { return "{opponent} is safe, {-@lead} ahead of {contender}." }
  if @lead == 0 { return "{contender} and {opponent} are level." }

  leads = "{contender} leads {opponent} by {@lead}"
  if @ticks is not none { return "{leads}, and will be crowned if that lasts." }
  if @lead < throne.margin { return "{leads}, but needs {throne.margin}." }
  "{leads}, but is tied for first place."
}
