// The arithmetic behind the two cases that matter, note by note.
import fields
import ./contest
import ./court { Court }
import ./notes { Note }

// `first` and `second` are the points that the note gives to each of the two candidates.
pub data Testimony { name: Text, note: Note, share: Int, first: Int, second: Int }
pub Testimony is fields.Fields

// The ruler comes first, and on an empty throne the front runner does.
pub fn candidates(now: Court) -> (Note, Note)? {
  claim never panics
  claim (result is none) == (now.notes_played == 0)

  // No note that's left out of the table has a better case than the second.
  claim if result is some((first, second)) {
    first != second
      and (if now.ruler() is none {
        now.points()[first] >= now.points()[second]
      } else {
        now.ruler() == first
      })
      and every other: Note {
        other == first or now.points()[other] <= now.points()[second]
      }
  }

  // If two tie, it's the one that a first ruler's lead is measured from.
  claim if result is some((first, second)) and now.ruler() is not none {
    second == court.best_except(now.points(), first)
  }

  standing = try contest.of(now)
  if now.ruler() is some(ruler) {
    (ruler, standing.contender)
  } else {
    (standing.contender, standing.opponent)
  }
}

// A row for each note that has a share of the weight.
pub fn testimonies(now: Court, first: Note, second: Note) -> List<Testimony> {
  claim never panics

  // Each column adds up to the points that decide the throne.
  claim result.sum(row => row.first) == now.points()[first]
  claim result.sum(row => row.second) == now.points()[second]

  // No note that has a share is left out.
  claim every note: Note {
    now.memory.shares()[note] == 0 or result.any(row => row.note == note)
  }

  // Each figure is the note's real share, times its vote in the candidate's mode.
  claim every row in result {
    row.share == now.memory.shares()[row.note]
      and row.first == row.share * now.vote(first, row.note)
      and row.second == row.share * now.vote(second, row.note)
  }

  shares = now.memory.shares()
  all = List.filled_by(12, note => Testimony {
    name: notes.name(note),
    note,
    share: shares[note],
    first: now.points_from(first, note),
    second: now.points_from(second, note),
  })

  proof court.votes_add_up(now, first, all.map(row => row.first))
  proof court.votes_add_up(now, second, all.map(row => row.second))
  prove every row in all { row.share > 0 or (row.first == 0 and row.second == 0) }
  all.filter(testimony => testimony.share > 0)
}
