fn ball_at(x: F64, y: F64, velocity: Point, mass: F64 = 1.0) -> Ball {
  Ball { number: 1, mass, at: vec2(x, y), velocity }
}

fn energy(ball: Ball) -> F64 { ball.mass * ball.velocity.length_squared() / 2.0 }

test "a collision keeps momentum and adds no energy" (x: i8, y: i8, speed: i8, extra: u8) {
  a = ball_at(0.0, 0.0, vec2(F64(speed) / 20.0, 1.0), mass: 1.0 + F64(extra) / 255.0)
  b = ball_at(F64(x) / 700.0, F64(y) / 700.0, vec2(-1.0, 0.5))
  var new_a = copy a, new_b = copy b
  collide(edit new_a, edit new_b)

  change = (new_a.velocity - a.velocity) * a.mass + (new_b.velocity - b.velocity) * b.mass
  expect change.length() < 1e-9
  expect energy(new_a) + energy(new_b) <= energy(a) + energy(b) + 1e-9
}

test "a ball that's hit head on takes most of the speed" {
  var a = ball_at(0.0, 0.0, vec2(1.0, 0.0)), b = ball_at(0.2, 0.0, Point.zero())
  collide(edit a, edit b)
  expect (b.velocity.x - 0.94).abs() < 1e-9
  expect (b.at.x - a.at.x - 2.0 * ball_radius).abs() < 1e-9
}

test "a wind that lifts an ordinary ball lets a heavy one sink" {
  var light = ball_at(0.0, 0.0, Point.zero()), heavy = ball_at(0.0, 0.0, Point.zero(), mass: 1.5)
  light.fly(vec2(0.0, -4.0))
  heavy.fly(vec2(0.0, -4.0))
  expect light.at.y < 0.0 < heavy.at.y
}

test "even the fastest ball bounces off a baffle" {
  var ball = ball_at(0.0, 0.0, vec2(0.0, -1000.0))
  for _ in 0..60 {
    ball.fly(vec2(0.0, -8.0))
    ball.avoid(Baffle { from: vec2(-0.3, -0.4), to: vec2(0.3, -0.4) })
    expect ball.at.y > -0.4
  }
}

test "a ball passes the wall only through the open tube" {
  (x, is_open) = each((0.0, true), (0.0, false), (0.4, true))
  var ball = ball_at(x, -0.5, vec2(0.0, -6.0)), has_entered = false
  for _ in 0..20 {
    ball.fly(Point.zero())
    if is_open { ball.stay_in_chamber_or_tube(Tube {}) } else { ball.stay_in_chamber() }
    if (Tube {}).holds(ball.at) { has_entered = true }
  }

  expect has_entered == (is_open and x == 0.0)
}

test "a ball that's shoved into the wall beside the open tube doesn't slip in sideways" {
  var ball = ball_at(0.2, -1.0, Point.zero())
  ball.stay_in_chamber_or_tube(Tube {})
  expect ball.at.length() < 0.9
}
