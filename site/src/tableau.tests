import ./notation { perform }

fn staged(score: Str) -> Tableau { Tableau(court.judge(perform(score))) }

fn Tableau.playing(self, part: Part) -> List<Figure> {
  @figures.filter(figure => figure.part == part).sorted_by(figure => figure.x.to_int() else 0)
}

test "a ruler that nobody supports has its throne on the floor" {
  scene = staged("D4:8")
  expect scene.playing(:ruler).map(figure => figure.note) == [2]
  expect scene.playing(:sleeper).size == 11 and scene.beam + beam_thickness == floor
}

test "supporters stand in the order of the ruler's scale, and the strongest is the biggest" {
  [third, fifth] =
    staged("A4:4 C5 E4:2 A4:4 |").playing(:supporter)[..] else panic("two supporters")
  expect (third.note, fifth.note) == (0, 4) and fifth.radius > third.radius
}

test "a whole scale of supporters fits under the beam without touching" {
  supporters = staged("A4:6 | | B4 C5 D5 E5 F5 G5 A♭5 A5:6 | |").playing(:supporter)
  expect supporters.size == 7
  for i in 1..7 {
    (left, right) = (supporters[i - 1], supporters[i])
    expect left.x + left.radius <= right.x - right.radius + 0.001
  }

  for figure in supporters {
    expect (figure.x + figure.radius - middle).abs() <= beam_width / 2.0
  }
}

test "a challenger climbs the ladder, and then walks along the beam to the throne" {
  var figure = Figure { note: 0, part: :challenger, points: 0, x: 0.0, y: 0.0, radius: 0.0 }
  figure.go_up_ladder(0.0, raised_beam)
  expect (figure.x, figure.y + figure.radius) == (ladder_x, floor)
  figure.go_up_ladder(1.0, raised_beam)
  expect (figure.x, figure.y + figure.radius) == (middle + 90.0, raised_beam)
}
