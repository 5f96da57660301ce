// Why a ruler was crowned, note by note.
import ./court { Court }
import ./hearing { Hearing }
import ./notes { Note }
import ./tally

// `points` is what the note gave the new ruler, less what it gave the loser.
pub data Reason { key note: Note, points: Int }

// The loser is the fallen ruler, or if the throne was empty, the rival in the table of votes.
pub data Coronation { heir: Note, loser: Note, was_throne_empty: Bool, reasons: List<Reason> }

// The coronation that the last event brought about, if it did.
pub fn of(past: Hearing) -> Coronation? {
  spec now = past.court
  claim (result is none) == (now.reigns == past.before.reigns)

  // The list adds up to the lead that the line of rulers gives.
  claim if result is some(shown) {
    now.reigns.last() is some(reign)
      and reign.note == shown.heir
      and reign.lead == shown.reasons.sum(reason => reason.points)
  }

  claim if result is some(shown) {
    shown.was_throne_empty == (past.before.ruler() is none)
      and shown.reasons == between(now, shown.heir, shown.loser)
      and if shown.was_throne_empty {
        tally.candidates(now) is none or tally.candidates(now) == (shown.heir, shown.loser)
      } else {
        past.before.ruler() == shown.loser
      }
  }

  (fallen, heir) = (past.before.ruler(), try past.court.ruler())
  if fallen == heir { return none }
  loser = court.opponent(past.court.points(), fallen, heir)
  reasons = between(past.court, heir, loser)
  Coronation { heir, loser, was_throne_empty: fallen is none, reasons }
}

fn between(now: Court, heir: Note, loser: Note) -> List<Reason> {
  claim never panics
  claim result.sum(reason => reason.points) == now.points()[heir] - now.points()[loser]
  claim every reason in result {
    reason.points != 0
      and reason.points == now.points_from(heir, reason.note) - now.points_from(loser, reason.note)
  }

  // Only zeros are left out.
  claim every note: Note {
    now.points_from(heir, note) == now.points_from(loser, note)
      or result.any(reason => reason.note == note)
  }

  // The largest comes first, and ties go up from the new ruler.
  claim every i in 1..result.size {
    (above, below) = (result[i - 1], result[i])
    above.points > below.points
      or (above.points == below.points
        and notes.interval(heir, above.note) <= notes.interval(heir, below.note))
  }

  tally.testimonies(now, heir, loser)
    .map(row => Reason { note: row.note, points: row.first - row.second })
    .filter(reason => reason.points != 0)
    .sorted_by(reason => (-reason.points, notes.interval(heir, reason.note)))
}
