test "a jet rises from the blower, and the air comes back down along the wall" {
  air = Air(Blower {}, [])
  expect air.velocity_at(vec2(0.0, 0.7)).y < -4.0
  expect air.velocity_at(vec2(0.0, -0.3)).y < -2.0
  expect air.velocity_at(vec2(-0.88, -0.2)).y > 0.3
  expect air.velocity_at(vec2(0.55, 0.3)).length() < 0.01
}

test "the jet follows the blower's aim" {
  air = Air(Blower { aim: 0.6 }, [])
  expect air.velocity_at(vec2(0.4, 0.4)).x > 2.0
  expect air.velocity_at(vec2(-0.1, 0.2)).length() < 0.5
}

test "a baffle turns the jet, and shelters what's behind it" {
  air = Air(Blower {}, [Baffle { from: vec2(-0.5, -0.1), to: vec2(0.5, -0.5) }])
  expect air.velocity_at(vec2(0.2, -0.28)).x > 1.0
  expect air.velocity_at(vec2(0.0, -0.4)).length() < 0.01
}

test "air never leaves the chamber" (x: i8, y: i8, aim: i8) {
  var blower = Blower {}
  blower.move_toward(vec2(F64(x), F64(y)))
  blower.aim_at(vec2(F64(aim) / 50.0, 0.0))
  baffle = Baffle { from: chamber.baffle_end_near(vec2(F64(y), F64(x))), to: vec2(0.0, -0.3) }
  expect Air(blower, [baffle]).streams.all(stream => stream.all(puff => puff.at.length() < 1.0))
}
