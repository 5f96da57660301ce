// Who rules, and how a challenger takes over. `points` always has a score for each of the twelve
// notes.
import ./evidence { Points }
import ./notes { Note }

// A challenger has to lead by this many points, for this long without a break.
pub const margin = 30
pub const hold_ticks = 60

// A note is leading if it has more points than any other, and is ahead of the ruler by the margin.
// If there's no ruler, it has to be that far ahead of every note. A tie for first has no leader,
// since any way of breaking it would favor some notes over others.
pub spec fn is_leading(points: [Int], ruler: Note?, note: Note) -> Bool {
  ruler != note and every other in 0..12 {
    needed = if ruler is none or ruler == other { margin } else { 1 }
    other == note or points[note] >= points[other] + needed
  }
}

// The points that `note` would have to reach to be leading.
pub fn points_to_lead(points: [Points], ruler: Note?, note: Note) -> Int {
  require points.size == 12
  claim if ruler != note { (points[note] >= result) == is_leading(points, ruler, note) }

  var needed = Int.min_value()
  for other in 0..12 {
    if other == note { continue }
    gap = if ruler is none or ruler == other { margin } else { 1 }
    needed = max(needed, points[other] + gap)
  }

  needed
}

pub fn leader(points: [Points], ruler: Note?) -> Note? {
  require points.size == 12
  claim every note: Note { (result == note) == is_leading(points, ruler, note) }

  for note in 0..12 {
    if ruler != note and points[note] >= points_to_lead(points, ruler, note) { return note }
  }

  none
}

// A challenger, and how long it has been leading.
pub data Bid { note: Note, ticks: Int }

// There's room here for one ruler at most.
pub type Throne { pub readonly ruler: Note?, pub readonly bid: Bid? }
  claim if @bid is some(bid) { 0 <= bid.ticks < hold_ticks and @ruler != bid.note }

pub fn Throne.new() -> Throne { Throne { ruler: none, bid: none } }

// The throne once the scores have become `points`. Only a tick adds to a challenger's time, but any
// event can cost it the lead, and then its time starts again.
pub fn Throne.after(self, points: [Points], is_tick: Bool) -> Throne {
  require points.size == 12

  // The player is never shown a new home note while another has as good a case.
  claim if result.ruler != @ruler {
    result.ruler is some(heir)
      and every other in 0..12 { other == heir or points[other] < points[heir] }
  }

  note = leader(points, @ruler) else return Throne { ruler: @ruler, bid: none }
  ticks = match @bid {
    some(bid) if bid.note == note => if is_tick { bid.ticks + 1 } else { bid.ticks }
    else => 0
  }

  if ticks == hold_ticks { return Throne { ruler: note, bid: none } }
  Throne { ruler: @ruler, bid: Bid { note, ticks } }
}
