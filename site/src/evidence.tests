const c = 0
const d = 2
const e = 4
const g = 7
const a = 9

test "a C major chord speaks most for C" {
  all = cases([50, 0, 0, 0, 20, 0, 0, 30, 0, 0, 0, 0])
  expect all[c].points == 50 * 9 + 20 * 6 + 30 * 7 and all[c].heard_mode() == Mode.major
  expect all[e].points == 20 * 9 + 30 * 6 + 50 * 3 and all[e].heard_mode() == Mode.minor
  expect all[a].points == 50 * 6 + 20 * 7 + 30 * 3
  expect all.count(other => other.points >= all[c].points) == 1
}

test "a note outside the mode counts against" {
  case = cases([60, 10, 0, 0, 30, 0, 0, 0, 0, 0, 0, 0])[c]
  expect case.points_from(1) == -60 and case.points == 540 - 60 + 180
}

test "no mode is named until a third is heard" {
  expect cases([60, 0, 0, 0, 0, 0, 0, 40, 0, 0, 0, 0])[c].heard_mode() is none
}

test "a rarer mode is chosen only once its own note is heard" {
  expect cases([0, 0, 50, 0, 0, 25, 0, 0, 0, 25, 0, 0])[d].heard_mode() == Mode.minor
  expect cases([0, 0, 50, 0, 0, 25, 0, 0, 0, 24, 0, 1])[d].heard_mode() == Mode.dorian
  expect cases([0, 0, 25, 0, 0, 1, 0, 50, 0, 0, 0, 24])[g].heard_mode() == Mode.mixolydian
}

test "the votes add up to the points, and no other mode has more" (shares: [Share; 12]) {
  case = Case(shares)
  expect List.filled_by(12, step => case.points_from(step)).sum() == case.points
  for mode in Mode.all {
    expect List.filled_by(12, step => shares[step] * mode.vote(step)).sum() <= case.points
  }
}
