import ./chamber { Baffle, Blower }

fn started(rig: Rig, seed: Int) -> Machine {
  var rng = random.new(seed)
  Machine(rig, edit rng)
}

fn finished(rig: Rig, seed: Int) -> Machine {
  var machine = started(rig, seed)
  for _ in 0..rig.run_ticks() { machine.step(rig) }
  machine
}

fn position_of(machine: Machine, number: Number) -> Point {
  machine.balls.first_where(ball => ball.number == number)?.at else panic("a ball is missing")
}

fn mean_gap(a: Machine, b: Machine) -> F64 {
  a.balls.sum(ball => (ball.at - position_of(b, ball.number)).length()) / F64(ball_count)
}

// Any arrangement that dragging could give.
fn random_setup(seed: Int) -> Setup {
  var rng = random.new(seed), setup = Setup { mixing_tenths: rng.between(0, 30) }
  setup.loading = setup.loading.shuffled(seed)
  setup.heavy = rng.sample(setup.loading.numbers, rng.below(6))
  setup.extra_percent = rng.between(1, 100)
  setup.blower.move_toward(random_point(edit rng))
  setup.blower.aim_at(random_point(edit rng))
  setup.tube.move_toward(random_point(edit rng))
  for _ in 0..rng.between(0, chamber.max_baffles) {
    from = chamber.baffle_end_near(random_point(edit rng))
    setup.baffles.push(Baffle { from, to: chamber.baffle_end_near(random_point(edit rng)) })
  }

  setup
}

fn bar(from_x: F64, from_y: F64, to_x: F64, to_y: F64) -> Baffle {
  Baffle { from: vec2(from_x, from_y), to: vec2(to_x, to_y) }
}

fn random_point(edit rng: random.Rng) -> Point { vec2(rng.normal(), rng.normal()) }

test "the balls start in the rack, in the loading order and with their weights" {
  var setup = Setup { heavy: [20], extra_percent: 50 }
  setup.loading = setup.loading.reversed()
  machine = started(Rig(setup), 1)
  expect (position_of(machine, 20) - chamber.rack_spot(0)).max_abs_component() <= largest_nudge
  expect machine.balls.filter(ball => ball.mass != 1.0).map(ball => (ball.number, ball.mass))
    == [(20, 1.5)]
}

test "two copies start almost alike, and end up far apart" {
  rig = Rig(Setup {})
  var a = started(rig, 1), b = started(rig, 2)
  expect 0.0 < mean_gap(a, b) < 0.01

  for _ in 0..rig.opening_tick() {
    a.step(rig)
    b.step(rig)
  }

  expect mean_gap(a, b) > 0.5
}

test "the winner ends up in the cup, and the rest stay in the chamber" {
  rig = Rig(Setup {})
  machine = finished(rig, each(0..10))
  winner = machine.winner else panic("nothing was drawn")
  expect (position_of(machine, winner) - vec2(0.0, -chamber.cup_distance)).length() < 0.005
  expect machine.balls.count(ball => ball.at.length() < 0.9) == ball_count - 1
}

test "the balls are kept flying until the gate opens, however long the mixing" {
  rig = Rig(Setup { mixing_tenths: each(5, 35, 60, 81, 100) })
  var machine = started(rig, each(0..3)), last_lift = racked_ticks
  while not machine.is_gate_open(rig) {
    machine.step(rig)

    // Without air, the balls lie still within two seconds.
    if machine.balls.any(ball => ball.velocity.y < -1.5) { last_lift = machine.tick }
    expect machine.tick - last_lift < ticks_per_second / 2
  }
}

test "nothing is drawn if a baffle blocks the tube" {
  lid = Baffle { from: vec2(-0.45, -0.85), to: vec2(0.45, -0.85) }
  expect finished(Rig(Setup { baffles: [lid] }), each(0..10)).winner is none
}

test "the numbers are only paint, so repainting them leaves the same place winning" {
  seed = each(0..10)
  var repainted = Setup {}
  repainted.loading = repainted.loading.shuffled(seed)
  plain_winner = finished(Rig(Setup {}), seed).winner else panic("nothing was drawn")
  expect finished(Rig(repainted), seed).winner == repainted.loading.numbers[plain_winner - 1]
}

test "repainting leaves the same place winning in any setup, if the weights stay put" (seed: u32) {
  setup = random_setup(seed)
  loading = setup.loading.shuffled(Int(seed) + 1)
  heavy = setup.heavy.map(number => loading.numbers[setup.loading.place_of(number)])
  winner = finished(Rig(setup), seed).winner
  repainted_winner = finished(Rig(Setup { ..setup, loading, heavy }), seed).winner
  expect repainted_winner.map(number => loading.place_of(number))
    == winner.map(number => setup.loading.place_of(number))
}

test "a ball that's pushed right through the wall into the open tube is put back" {
  (from, at) = (vec2(0.2, -0.87), vec2(0.02, -1.12))
  var ball = Ball { number: 1, mass: 1.0, at, came_from: from }
  doings = Doings { seconds: 7.0, is_blowing: true, is_gate_open: true, winner: none }
  finish_move(edit ball, Rig(Setup {}), doings)
  expect ball.at == from
}

fn expect_lawful_run(rig: Rig, seed: Int) {
  tube = rig.setup.tube
  var machine = started(rig, seed)
  for _ in 0..rig.run_ticks() {
    before = copy machine
    machine.step(rig)
    for ball in machine.balls {
      from = position_of(before, ball.number)
      is_in_bore = 0.0 < tube.axis.dot(ball.at) < 1.27 and tube.axis.cross(ball.at).abs() < 0.135
      expect ball.at.length() < 0.8951 or (is_in_bore and before.tick >= rig.opening_tick())
      expect (ball.at - from).length() < 3.0 * ball_radius
      if machine.winner == ball.number { expect tube.holds(ball.at) }
      if from.length() > 1.0 { expect tube.is_in_line_with(ball.at) }
      for baffle in rig.setup.baffles {
        expect not baffle.separates(from, ball.at)
        expect (ball.at - baffle.nearest_to(ball.at)).length()
          > 0.9 * ball_radius + chamber.baffle_radius
      }
    }
  }
}

test "in any setup, no ball jumps, gets into a baffle or gets out except by the tube" (seed: u32) {
  expect_lawful_run(Rig(random_setup(seed)), seed)
}

test "a ball that's blown into a wedge isn't squeezed through a baffle" {
  wedged = each(
    Setup {
      blower: Blower { bearing: 0.37, aim: -1.04 },
      baffles: [bar(-0.84, -0.48, -0.81, -0.04), bar(-0.19, -0.04, -0.89, -0.14)],
    },
    Setup {
      blower: Blower { aim: 1.04 },
      baffles: [
        bar(0.0, -0.04, 0.82, -0.23),
        bar(0.62, -0.74, 0.82, -0.33),
        bar(-0.77, -0.47, 0.27, -0.18),
        bar(0.57, -0.04, -0.14, -0.63),
      ],
    },
  )

  expect_lawful_run(Rig(wedged), each(0..5))
}

// The only way to the tube is up a funnel, which narrows from `wide` to `narrow` between its sides.
fn funnel(wide: F64, narrow: F64) -> Rig {
  (low, high) = (wide / 2.0 + chamber.baffle_radius, narrow / 2.0 + chamber.baffle_radius)
  Rig(Setup {
    baffles: [
      bar(-0.97, -0.04, -low, -0.04),
      bar(-low, -0.04, -high, -0.8),
      bar(low, -0.04, high, -0.8),
      bar(0.97, -0.04, low, -0.04),
    ],
  })
}

test "a ball is drawn through a gap that it fits, and not through one that's too narrow" {
  (seed, width) = (each(0..5), 2.0 * ball_radius)
  expect finished(funnel(width * 1.12, width * 1.05), seed).winner is not none
  expect finished(funnel(width * 1.12, width * each(0.75, 0.88)), seed).winner is none
}

test "balls bounce off a baffle and don't sink into it, whichever of the four it is" {
  // The other three are out of the way, by the wall.
  var baffles = List.filled(chamber.max_baffles, bar(0.96, -0.04, 0.95, -0.1))
  baffle = bar(-0.2, -0.1, 0.15, -0.25)
  baffles[each(0..chamber.max_baffles)] = baffle
  rig = Rig(Setup { baffles })
  var machine = started(rig, 1), nearest = 1.0
  for _ in 0..rig.run_ticks() {
    machine.step(rig)
    for ball in machine.balls {
      nearest = min(nearest, (ball.at - baffle.nearest_to(ball.at)).length())
    }
  }

  expect (nearest - ball_radius - chamber.baffle_radius).abs() < 1e-9
}
