// The case for each note being home. Every note votes for or against it, by its share of the
// weight.
import ./memory { Share }
import ./modes { Mode }
import ./notes { Interval, Note }

// What twelve full shares could come to. Real scores are far smaller, but this is enough to show
// that nothing overflows.
pub type Points = Int where -7200 <= it <= 10_800

// `shares` goes up by semitones from the candidate, and not from C. A case is worked out from that
// alone, so no note can be favored for its name.
pub type Case {
  pub readonly shares: List<Share>,
  pub readonly mode: Mode,
  pub readonly points: Points,
}
  claim @shares.size == 12 and @points == total_vote(@mode, @shares)
  claim every other: Mode { total_vote(other, @shares) <= @points }

pub spec fn total_vote(mode: Mode, shares: [Share]) -> Int {
  require shares.size == 12

  range_list(0, 12).sum(step => shares[step] * mode.vote(step))
}

fn points_in(mode: Mode, shares: [Share]) -> Points {
  require shares.size == 12
  claim result == total_vote(mode, shares)

  var points = 0
  for step in 0..12 { points += shares[step] * mode.vote(step) }

  points
}

// A candidate is judged in whichever mode suits it best.
pub fn Case.new(shares: [Share]) -> Case {
  require shares.size == 12
  claim result.shares == shares

  var mode = Mode.major, points = points_in(:major, shares)
  for other in Mode.all {
    other_points = points_in(other, shares)
    if other_points > points {
      mode = other
      points = other_points
    }
  }

  Case { shares, mode, points }
}

// Until the best mode's own third has been heard, it would only be a guess to call the music major
// or minor. The other notes can choose a mode even against the only third that was played.
pub fn Case.heard_mode(self) -> Mode? {
  if @shares[@mode.third()] > 0 { @mode } else { none }
}

// The points that come from the note at this interval above the candidate.
pub fn Case.points_from(self, step: Interval) -> Int { @shares[step] * @mode.vote(step) }

pub fn seen_from(home: Note, shares: [Share]) -> List<Share> {
  require shares.size == 12
  claim never panics

  List.filled_by(12, step => shares[notes.moved(home, step)])
}

// A case for each of the twelve notes, starting from C.
pub fn cases(shares: [Share]) -> List<Case> {
  require shares.size == 12

  List.filled_by(12, home => Case(seen_from(home, shares)))
}
