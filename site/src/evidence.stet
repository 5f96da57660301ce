// The case for each note being home. Every note votes for or against it, by its share of the
// weight.
import ./memory { Share }
import ./modes { Mode }
import ./notes { Interval, Note }

// What twelve full shares could come to. Real scores are far smaller, but this is enough to show
// that nothing overflows.
pub type Points = Int where -7200 <= it <= 10_800

// `shares` goes up by semitones from the candidate, and not from C. A case is worked out from that
// alone, so no note can be favored for its name.
pub type Case {
  pub readonly shares: List<Share>,
  pub readonly best_mode: Mode,
  pub readonly points: Points,
}
  claim @shares.size == 12 and @points == total_vote(@best_mode, @shares)
  claim is_eligible(@best_mode, @shares)
  claim every other: Mode {
    if is_eligible(other, @shares) { total_vote(other, @shares) <= @points }
  }

// A lone third settles whether the music is major or minor, however the other notes would vote.
fn is_eligible(mode: Mode, shares: [Share]) -> Bool {
  require shares.size == 12

  has_lone_third = (shares[3] > 0) != (shares[4] > 0)
  not has_lone_third or shares[mode.third()] > 0
}

pub spec fn total_vote(mode: Mode, shares: [Share]) -> Int {
  require shares.size == 12

  range_list(0, 12).sum(step => shares[step] * mode.vote(step))
}

fn points_in(mode: Mode, shares: [Share]) -> Points {
  require shares.size == 12
  claim result == total_vote(mode, shares)

  var points = 0
  for step in 0..12 { points += shares[step] * mode.vote(step) }

  points
}

// A candidate is judged in whichever eligible mode suits it best.
pub fn Case.new(shares: [Share]) -> Case {
  require shares.size == 12
  claim result.shares == shares

  var mode = if is_eligible(:major, shares) { Mode.major } else { Mode.minor }
  var points = points_in(mode, shares)
  for other in Mode.all {
    if not is_eligible(other, shares) { continue }
    other_points = points_in(other, shares)
    if other_points > points {
      mode = other
      points = other_points
    }
  }

  Case { shares, best_mode: mode, points }
}

// The best mode, as the table of votes gives it. Until a third has been heard there's none, since
// it would only be a guess to call the music major or minor.
pub fn Case.best_mode_if_heard(self) -> Mode? {
  claim (result is none) == (@shares[3] == 0 and @shares[4] == 0)

  if @shares[@best_mode.third()] > 0 { @best_mode } else { none }
}

// The points that come from the note at this interval above the candidate.
pub fn Case.points_from(self, step: Interval) -> Int { @shares[step] * @best_mode.vote(step) }

pub fn seen_from(home: Note, shares: [Share]) -> List<Share> {
  require shares.size == 12
  claim never panics

  List.filled_by(12, step => shares[notes.moved(home, step)])
}

// A case for each of the twelve notes, starting from C.
pub fn cases(shares: [Share]) -> List<Case> {
  require shares.size == 12

  List.filled_by(12, home => Case(seen_from(home, shares)))
}
