// Each of these has both thirds, so any named mode can wait.
const major = Case([50, 0, 0, 1, 20, 0, 0, 20, 0, 0, 0, 0])
const minor = Case([50, 0, 0, 2, 1, 0, 0, 20, 0, 0, 0, 0])
const dorian = Case([50, 0, 0, 20, 1, 0, 0, 20, 0, 5, 0, 0])

// The case changes, and then stays the same for so many ticks.
fn Naming.holding(self, case: Case, ticks: Int) -> Naming {
  var naming = @after(case, false)
  for _ in 0..ticks { naming = naming.after(case, true) }

  naming
}

test "a mode is named once it has been the best for 20 ticks, by however little" {
  expect Naming(:major).holding(minor, 19).mode == :major
  expect Naming(:major).holding(minor, 20) == Naming(:minor)
}

test "a press or a release neither adds to the time nor restarts it" {
  waiting = Naming(:major).holding(minor, 19)
  expect waiting.after(minor, false) == waiting
}

test "a mode that isn't the best for an instant starts again from nothing" {
  broken = Naming(:major).holding(minor, 19).holding(each(major, dorian), 0)
  expect broken.holding(minor, 19).mode == :major and broken.holding(minor, 20).mode == :minor
}

test "one mode doesn't inherit another's time" {
  naming = Naming(:major).holding(minor, 19).after(dorian, true)
  expect naming.mode == :major and naming.bid == Bid { mode: :dorian, ticks: 0 }
}

test "there's no wait while no mode is named, or once the named mode's third has gone" {
  expect Naming(none).after(dorian, false) == Naming(:dorian)
  waiting = Naming(:major).holding(dorian, 5)
  expect waiting.after(Case([50, 0, 0, 1, 0, 0, 0, 20, 0, 0, 0, 0]), false) == Naming(:minor)
  expect waiting.after(Case([50, 0, 0, 0, 0, 0, 0, 20, 0, 0, 0, 0]), false) == Naming(none)
}
