const c = 0
const d = 2
const e = 4
const g = 7
const a = 9

test "a C major chord speaks most for C" {
  all = cases([50, 0, 0, 0, 20, 0, 0, 30, 0, 0, 0, 0])
  expect all[c].points == 50 * 9 + 20 * 6 + 30 * 7 and all[c].best_mode_if_heard() == Mode.major
  expect all[e].points == 20 * 9 + 30 * 6 + 50 * 3 and all[e].best_mode_if_heard() == Mode.minor
  expect all[a].points == 50 * 6 + 20 * 7 + 30 * 3
  expect all.count(other => other.points >= all[c].points) == 1
}

test "a note outside the mode counts against" {
  case = cases([60, 10, 0, 0, 30, 0, 0, 0, 0, 0, 0, 0])[c]
  expect case.points_from(1) == -60 and case.points == 540 - 60 + 180
}

test "the table gives no mode until a third is heard" {
  expect cases([60, 0, 0, 0, 0, 0, 0, 40, 0, 0, 0, 0])[c].best_mode_if_heard() is none
}

test "a rarer mode is chosen only once its own note is heard" {
  expect cases([0, 0, 50, 0, 0, 25, 0, 0, 0, 25, 0, 0])[d].best_mode_if_heard() == Mode.minor
  expect cases([0, 0, 50, 0, 0, 25, 0, 0, 0, 24, 0, 1])[d].best_mode_if_heard() == Mode.dorian
  expect cases([0, 0, 25, 0, 0, 1, 0, 50, 0, 0, 0, 24])[g].best_mode_if_heard() == Mode.mixolydian
}

test "a lone third chooses the modes, and a percent of the other brings back all six" {
  lone = Case([40, 0, 0, 0, 1, 0, 0, 0, 30, 0, 28, 0])
  expect lone.best_mode == :mixolydian and lone.points == 360 + 6 - 180
  both = Case([40, 0, 0, 1, 1, 0, 0, 0, 30, 0, 28, 0])
  expect both.best_mode == :minor and both.points == 360 + 6 - 6 + 90 + 84
  neither = Case([40, 0, 0, 0, 0, 0, 0, 0, 30, 0, 28, 0])
  expect neither.best_mode == :minor and neither.points == 360 + 90 + 84
}

test "the votes add up to the points, and no other mode that the thirds allow has more" (
  drawn: [Share; 12],
  has_minor_third: Bool,
  has_major_third: Bool,
) {
  var shares = drawn
  shares[3] = if has_minor_third { max(drawn[3], 1) } else { 0 }
  shares[4] = if has_major_third { max(drawn[4], 1) } else { 0 }
  allowed: List<Mode> = match (has_minor_third, has_major_third) {
    (true, false) => [:minor, :dorian, :phrygian]
    (false, true) => [:major, :mixolydian, :lydian]
    else => Mode.all
  }

  case = Case(shares)
  expect List.filled_by(12, step => case.points_from(step)).sum() == case.points
  expect allowed.has(case.best_mode)
  for mode in allowed {
    expect List.filled_by(12, step => shares[step] * mode.vote(step)).sum() <= case.points
  }
}
