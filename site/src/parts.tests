test "each grip follows a small drag that its part is free to make" {
  setup = with_another_baffle(Setup {})
  grip = grips_of(setup)[each(0..6)]
  shift = vec2(0.1, 0.0)
  moved = grip.position(grip.dragged(setup, shift))
  expect (moved - grip.position(setup) - shift).length() < 0.01
}

test "dragging one end of a baffle leaves everything else alone" {
  setup = with_another_baffle(with_another_baffle(Setup {}))
  var moved = Grip.baffle_end(1).dragged(setup, vec2(0.0, 5.0))
  expect moved.baffles[1].to.y == chamber.lowest_baffle

  moved.baffles[1].to = setup.baffles[1].to
  expect moved == setup
}

test "there can be from no baffles to four, and new ones don't hide each other" {
  var setup = Setup {}
  for _ in 0..6 { setup = with_another_baffle(setup) }
  expect setup.baffles == spare_baffles

  for _ in 0..6 { setup = without_last_baffle(setup) }
  expect setup == Setup {}
}

test "a baffle that's nudged against the wall and back is as long as it was" {
  var setup = with_another_baffle(Setup {})
  before = setup.baffles[0]
  for step in [-0.06, 0.06] {
    for _ in 0..12 { setup = Grip.baffle(0).dragged(setup, vec2(step, 0.0)) }
  }

  after = setup.baffles[0]
  expect ((after.to - after.from).length() - (before.to - before.from).length()).abs() < 1e-9
}

fn point_of(pair: (i8, i8)) -> Point { vec2(F64(pair.0), F64(pair.1)) / 100.0 }

test "moving a whole baffle keeps its shape, and keeps it where baffles may go" (
  from: (i8, i8),
  to: (i8, i8),
  shifts: List<(i8, i8)>,
) {
  placed = Baffle { from: baffle_end_near(point_of(from)), to: baffle_end_near(point_of(to)) }
  var setup = Setup { baffles: [placed] }
  for shift in shifts {
    setup = Grip.baffle(0).dragged(setup, point_of(shift))
    moved = setup.baffles[0]
    expect ((moved.to - moved.from) - (placed.to - placed.from)).length() < 1e-9
    expect [moved.from, moved.to].all(end => (baffle_end_near(end) - end).length() < 0.001)
  }
}

test "a baffle goes right up to a limit, slides along the lowest line, and then stays put" {
  level = Setup { baffles: [Baffle { from: vec2(-0.2, -0.5), to: vec2(0.2, -0.5) }] }
  lowered = Grip.baffle(0).dragged(level, vec2(0.0, 3.0))
  slid = Grip.baffle(0).dragged(lowered, vec2(3.0, 0.5))
  expect (slid.baffles[0].to - vec2(0.969, -0.04)).length() < 0.001
  expect Grip.baffle(0).dragged(slid, vec2(0.06, 0.06)) == slid
}
