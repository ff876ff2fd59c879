fn is_near(a: Point, b: Point) -> Bool { (a - b).length() < 1e-6 }

test "the rack holds the balls apart, inside the wall and below any baffle" (a: Place, b: Place) {
  expect rack_spot(a).length() + ball_radius < 1.0
  expect rack_spot(a).y - ball_radius > lowest_baffle + baffle_radius
  expect a == b or (rack_spot(a) - rack_spot(b)).length() > 2.0 * ball_radius
}

test "the rack is filled from the bottom left" {
  expect is_near(rack_spot(0), vec2(-0.44, 0.765))
  expect is_near(rack_spot(19), vec2(0.44, 0.105))
}

test "the blower slides round the wall and points where it's aimed" {
  var blower = Blower {}
  blower.move_toward(vec2(1.2, 1.6))
  expect is_near(blower.nozzle(), vec2(0.6, 0.8))

  blower.aim_at(vec2(0.6, 0.0))
  expect is_near(blower.heading(), vec2(0.0, -1.0))
}

test "no drag makes the parts overlap or leave the chamber" (x: i8, y: i8) {
  target = vec2(F64(x), F64(y)) / 40.0
  var blower = Blower {}, tube = Tube {}
  blower.move_toward(target)
  blower.aim_at(target)
  tube.move_toward(target)
  expect (tube.axis - blower.nozzle()).length() > 0.4
  expect blower.heading().dot(blower.nozzle()) < 0.0
  expect baffle_end_near(target).length() < 1.0 and baffle_end_near(target).y <= lowest_baffle
}

test "a ball is only in the tube once all of it is past the wall" {
  tube = Tube {}
  expect tube.holds(vec2(0.02, -1.11))
  expect not tube.holds(vec2(0.0, -1.1))
  expect not tube.holds(vec2(0.3, -1.2))
  expect not tube.holds(vec2(0.0, 1.2))
}

// Whether two lines cross, by solving for where they meet in whole numbers.
fn do_cross(a: (Int, Int), b: (Int, Int), c: (Int, Int), d: (Int, Int)) -> Bool {
  whole = (b.0 - a.0) * (d.1 - c.1) - (b.1 - a.1) * (d.0 - c.0)
  along_first = (c.0 - a.0) * (d.1 - c.1) - (c.1 - a.1) * (d.0 - c.0)
  along_second = (c.0 - a.0) * (b.1 - a.1) - (c.1 - a.1) * (b.0 - a.0)
  [along_first, along_second].all(part => 0 < part * whole < whole * whole)
}

fn point_of(cell: (Int, Int)) -> Point { vec2(F64(cell.0), F64(cell.1)) / 4.0 }

test "a baffle separates two points just when the line between them crosses it" {
  cells = List.filled_by(16, k => (k % 4 - 2, k / 4 - 3))
  (from, to) = (cells[each(0..16)], cells[each(0, 6, 11)])
  baffle = Baffle { from: point_of(from), to: point_of(to) }
  for a in cells {
    for b in cells {
      expect baffle.separates(point_of(a), point_of(b)) == do_cross(from, to, a, b)
    }
  }
}

test "the nearest point of a baffle stops at its ends" {
  baffle = Baffle { from: vec2(0.0, -0.5), to: vec2(0.4, -0.5) }
  expect is_near(baffle.nearest_to(vec2(0.1, 0.0)), vec2(0.1, -0.5))
  expect is_near(baffle.nearest_to(vec2(0.9, 0.0)), baffle.to)
}
