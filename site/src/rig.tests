import vectors { vec2 }
import ./chamber { Baffle }

test "a baffle shelters what's behind it from the jet, whichever of the four it is" {
  by_wall = Baffle { from: vec2(0.96, -0.04), to: vec2(0.95, -0.1) }
  behind = vec2(0.0, -0.4)
  var baffles = List.filled(chamber.max_baffles, by_wall)
  expect Rig(Setup { baffles }).air.velocity_at(behind).y < -2.0

  baffles[each(0..chamber.max_baffles)] = Baffle { from: vec2(-0.5, -0.1), to: vec2(0.5, -0.5) }
  expect Rig(Setup { baffles }).air.velocity_at(behind).length() < 0.01
}
