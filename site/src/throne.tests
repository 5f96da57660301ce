const c = 0
const d = 2
const g = 7

fn scores(for_c: Points, for_d: Points, for_g: Points) -> List<Points> {
  [for_c, 0, for_d, 0, 0, 0, 0, for_g, 0, 0, 0, 0]
}

// The scores change, and then stay the same for so many ticks.
fn Throne.holding(self, points: [Points], ticks: Int) -> Throne {
  var throne = @after(points, false)
  for _ in 0..ticks { throne = throne.after(points, true) }

  throne
}

fn ruled_by_c() -> Throne { Throne().holding(scores(500, 0, 0), 60) }

test "an empty throne goes to a note that leads every other by 30 for 60 ticks" {
  expect Throne().holding(scores(500, 470, 0), 59).ruler is none
  expect Throne().holding(scores(500, 470, 0), 60).ruler == c
  expect Throne().holding(scores(500, 471, 0), 600).ruler is none
}

test "a challenger needs the margin over the ruler, and only to be ahead of the rest" {
  expect ruled_by_c().holding(scores(500, 529, 530), 60).ruler == g
  expect ruled_by_c().holding(scores(500, 529, 530), 59).ruler == c
  expect ruled_by_c().holding(scores(500, 0, 529), 600).ruler == c
}

test "two challengers that are tied keep each other out" {
  expect ruled_by_c().holding(scores(0, 700, 700), 600) == ruled_by_c()
}

test "a lead that's lost for an instant starts again from nothing" {
  broken = ruled_by_c().holding(scores(500, 0, 600), 59).holding(scores(500, 0, 510), 0)
  expect broken.holding(scores(500, 0, 600), 59).ruler == c
}

test "one challenger doesn't inherit another's time" {
  throne = ruled_by_c().holding(scores(500, 0, 600), 59).after(scores(500, 700, 600), true)
  expect throne.ruler == c and throne.bid == Bid { note: d, ticks: 0 }
}
