fn is_near(a: Point, b: Point) -> Bool { (a - b).length() < 1e-6 }

test "the rack holds the balls apart, inside the wall and below any baffle" (a: Place, b: Place) {
  expect rack_spot(a).length() + ball_radius < 1.0
  expect rack_spot(a).y - ball_radius > lowest_baffle + baffle_radius
  expect a == b or (rack_spot(a) - rack_spot(b)).length() > 2.0 * ball_radius
}

test "the rack is filled from the bottom left" {
  expect is_near(rack_spot(0), vec2(-0.44, 0.765))
  expect is_near(rack_spot(19), vec2(0.44, 0.105))
}

test "the blower slides round the wall and points where it's aimed" {
  var blower = Blower {}
  blower.move_toward(vec2(1.2, 1.6))
  expect is_near(blower.nozzle(), vec2(0.6, 0.8))

  blower.aim_at(vec2(0.6, 0.0))
  expect is_near(blower.heading(), vec2(0.0, -1.0))
}

test "no drag makes the parts overlap or leave the chamber" (x: i8, y: i8) {
  target = vec2(F64(x), F64(y)) / 40.0
  var blower = Blower {}, tube = Tube {}
  blower.move_toward(target)
  blower.aim_at(target)
  tube.move_toward(target)
  expect (tube.axis - blower.nozzle()).length() > 0.4
  expect blower.heading().dot(blower.nozzle()) < 0.0
  expect baffle_end_near(target).length() < 1.0 and baffle_end_near(target).y <= lowest_baffle
}

test "a ball is only in the tube once all of it is past the wall" {
  tube = Tube {}
  expect tube.holds(vec2(0.02, -1.11))
  expect not tube.holds(vec2(0.0, -1.1))
  expect not tube.holds(vec2(0.3, -1.2))
  expect not tube.holds(vec2(0.0, 1.2))
}

test "the nearest point of a baffle stops at its ends" {
  baffle = Baffle { from: vec2(0.0, -0.5), to: vec2(0.4, -0.5) }
  expect is_near(baffle.nearest_to(vec2(0.1, 0.0)), vec2(0.1, -0.5))
  expect is_near(baffle.nearest_to(vec2(0.9, 0.0)), baffle.to)
}
