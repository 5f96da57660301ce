// The proof that transposing a performance transposes its rulers. Nothing here runs in the page.
import ./court { Court, History, Reign, is_history, is_judgment, opponent }
import ./evidence { Points }
import ./memory { Heard, Memory, Share, weight_of }
import ./notes { Note, moved }
import ./performance { Event, is_moved_event, is_transposition }
import ./throne { Throne, is_leading, leader }

// What a replay shows. The line of rulers is as long as the original's, and each is moved by the
// same number of semitones, with the same mode and lead, and crowned at the same note. Any Hearing,
// and any answer of `judge`, is such a judgment.
pub proof fn line_moves_with_the_music(
  events: [Event],
  court: Court,
  other_events: [Event],
  other_court: Court,
  semitones: Int,
) {
  require is_judgment(events, court) and is_judgment(other_events, other_court)
  require is_transposition(events, other_events, semitones)
  claim is_moved_line(court.reigns, other_court.reigns, semitones)
  claim is_moved_note(court.ruler(), other_court.ruler(), semitones)

  prove every history: History {
    every other: History {
      if history.ends_in(events, court) and other.ends_in(other_events, other_court) {
        is_moved_court(court, other_court, semitones)
      }
    }
  } by {
    rulers_move_with_the_music(
      events, history.courts, other_events, other.courts, semitones, events.size,
    )
  }
}

// At every moment of a transposed performance, the ruler is the original's, moved by the same
// number of semitones. Its case is the same too, and so is its named mode.
pub proof fn rulers_move_with_the_music(
  events: [Event],
  courts: [Court],
  other_events: [Event],
  other_courts: [Court],
  semitones: Int,
  at: Int,
) {
  require is_history(events, courts) and is_history(other_events, other_courts)
  require is_transposition(events, other_events, semitones) and 0 <= at <= events.size
  claim is_moved_note(courts[at].ruler(), other_courts[at].ruler(), semitones)
  claim other_courts[at].named_mode() == courts[at].named_mode()
  claim is_moved_court(courts[at], other_courts[at], semitones)

  if at > 0 {
    rulers_move_with_the_music(events, courts, other_events, other_courts, semitones, at - 1)
    court_moves(
      courts[at - 1],
      events[at - 1],
      other_courts[at - 1],
      other_events[at - 1],
      semitones,
    )
  } else {
    new_court_favors_nobody(semitones)
  }
}

proof fn new_court_favors_nobody(semitones: Int) {
  require Court() returns _
  claim is_moved_court(Court(), Court(), semitones)

  cases_move(Court().memory.shares(), Court().memory.shares(), semitones)
}

spec fn moved_back(note: Note, semitones: Int) -> Note { moved(note, 12 - moved(0, semitones)) }

spec fn is_moved_note(from: Note?, to: Note?, semitones: Int) -> Bool {
  if from is some(note) { to == moved(note, semitones) } else { to is none }
}

spec fn is_moved_heard(from: Heard, to: Heard, semitones: Int) -> Bool {
  to.pitch == from.pitch + semitones and to == Heard { ..from, pitch: to.pitch }
}

spec fn are_moved_keys(from: [Int], to: [Int], semitones: Int) -> Bool {
  (every pitch in from { to.has(pitch + semitones) })
    and every pitch in to { from.has(pitch - semitones) }
}

spec fn is_moved_memory(from: Memory, to: Memory, semitones: Int) -> Bool {
  from.quiet_ticks == to.quiet_ticks
    and are_moved_keys(from.keys_down, to.keys_down, semitones)
    and from.recent.size == to.recent.size
    and every age in 0..from.recent.size {
      is_moved_heard(from.recent[age], to.recent[age], semitones)
    }
}

// For lists that have an item for each of the twelve notes.
spec fn is_rotated(from: [Int], to: [Int], semitones: Int) -> Bool {
  from.size == 12
    and to.size == 12
    and every note: Note { to[moved(note, semitones)] == from[note] }
}

spec fn is_moved_throne(from: Throne, to: Throne, semitones: Int) -> Bool {
  is_moved_note(from.ruler, to.ruler, semitones)
    and is_moved_note(from.bid?.note, to.bid?.note, semitones)
    and from.bid?.ticks == to.bid?.ticks
}

spec fn is_moved_line(from: [Reign], to: [Reign], semitones: Int) -> Bool {
  from.size == to.size and every i in 0..from.size {
    to[i] == Reign { ..from[i], note: moved(from[i].note, semitones) }
  }
}

spec fn is_moved_court(from: Court, to: Court, semitones: Int) -> Bool {
  is_moved_memory(from.memory, to.memory, semitones)
    and is_moved_throne(from.throne, to.throne, semitones)
    and from.naming == to.naming
    and is_moved_line(from.reigns, to.reigns, semitones)
    and from.notes_played == to.notes_played
    and every note: Note { to.cases[moved(note, semitones)] == from.cases[note] }
}

proof fn court_moves(from: Court, event: Event, to: Court, other: Event, semitones: Int) {
  require is_moved_court(from, to, semitones) and is_moved_event(event, other, semitones)
  require from.after(event) returns _ and to.after(other) returns _
  claim is_moved_court(from.after(event), to.after(other), semitones)

  memory_moves(from.memory, event, to.memory, other, semitones)
  shares_move(from.after(event).memory, to.after(other).memory, semitones)
  cases_move(from.after(event).memory.shares(), to.after(other).memory.shares(), semitones)
  throne_moves(
    from.throne,
    from.after(event).points(),
    to.throne,
    to.after(other).points(),
    event is :tick,
    semitones,
  )

  if from.after(event).ruler() is some(heir) {
    winning_lead_moves(
      from.after(event).points(),
      from.ruler(),
      to.after(other).points(),
      to.ruler(),
      semitones,
      heir,
    )
  }
}

// Notes that tie for second place may swap places, but the lead over them is the same.
proof fn winning_lead_moves(
  points: [Points],
  ruler: Note?,
  other_points: [Points],
  other_ruler: Note?,
  semitones: Int,
  heir: Note,
) {
  require is_rotated(points, other_points, semitones)
    and is_moved_note(ruler, other_ruler, semitones)
  claim other_points[opponent(other_points, other_ruler, moved(heir, semitones))]
    == points[opponent(points, ruler, heir)]

  spec rival = opponent(other_points, other_ruler, moved(heir, semitones))
  prove moved(moved_back(rival, semitones), semitones) == rival
}

proof fn memory_moves(from: Memory, event: Event, to: Memory, other: Event, semitones: Int) {
  require is_moved_memory(from, to, semitones) and is_moved_event(event, other, semitones)
  claim is_moved_memory(from.after(event), to.after(other), semitones)
}

proof fn shares_move(from: Memory, to: Memory, semitones: Int) {
  require is_moved_memory(from, to, semitones)
  require from.shares() returns _ and to.shares() returns _
  claim is_rotated(from.shares(), to.shares(), semitones)

  weights_move(from, to, semitones, from.recent.size)
}

proof fn weights_move(from: Memory, to: Memory, semitones: Int, count: Int) {
  require is_moved_memory(from, to, semitones) and 0 <= count <= from.recent.size
  claim weight_of(to.recent, count, none) == weight_of(from.recent, count, none)
  claim every note: Note {
    weight_of(to.recent, count, moved(note, semitones)) == weight_of(from.recent, count, note)
  }

  if count > 0 { weights_move(from, to, semitones, count - 1) }
}

proof fn cases_move(from: [Share], to: [Share], semitones: Int) {
  require is_rotated(from, to, semitones)
  require evidence.cases(from) returns _ and evidence.cases(to) returns _
  claim every note: Note {
    evidence.cases(to)[moved(note, semitones)] == evidence.cases(from)[note]
  }

  prove every note: Note {
    evidence.seen_from(moved(note, semitones), to) == evidence.seen_from(note, from)
  }
}

proof fn throne_moves(
  from: Throne,
  points: [Points],
  to: Throne,
  other_points: [Points],
  is_tick: Bool,
  semitones: Int,
) {
  require is_moved_throne(from, to, semitones) and is_rotated(points, other_points, semitones)
  claim is_moved_throne(from.after(points, is_tick), to.after(other_points, is_tick), semitones)

  prove every note: Note {
    is_leading(other_points, to.ruler, moved(note, semitones))
      == is_leading(points, from.ruler, note)
  } by {
    lead_moves(points, from.ruler, other_points, to.ruler, semitones, note)
  }

  if leader(other_points, to.ruler) is some(other) {
    lead_moves(points, from.ruler, other_points, to.ruler, semitones, moved_back(other, semitones))
  }

  prove is_moved_note(leader(points, from.ruler), leader(other_points, to.ruler), semitones)
}

proof fn lead_moves(
  points: [Points],
  ruler: Note?,
  other_points: [Points],
  other_ruler: Note?,
  semitones: Int,
  note: Note,
) {
  require is_rotated(points, other_points, semitones)
    and is_moved_note(ruler, other_ruler, semitones)
  claim is_leading(other_points, other_ruler, moved(note, semitones))
    == is_leading(points, ruler, note)

  // Every rival in the new key is some rival from the old one.
  prove every other: Note { moved(moved_back(other, semitones), semitones) == other }
}
