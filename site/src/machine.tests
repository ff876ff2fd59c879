import ./chamber { Baffle }
import ./setup { Setup }

fn started(rig: Rig, seed: Int) -> Machine {
  var rng = random.new(seed)
  Machine(rig, edit rng)
}

fn finished(rig: Rig, seed: Int) -> Machine {
  var machine = started(rig, seed)
  for _ in 0..rig.run_ticks() { machine.step(rig) }
  machine
}

fn position_of(machine: Machine, number: Number) -> Point {
  machine.balls.first_where(ball => ball.number == number)?.at else panic("a ball is missing")
}

fn mean_gap(a: Machine, b: Machine) -> F64 {
  a.balls.sum(ball => (ball.at - position_of(b, ball.number)).length()) / F64(ball_count)
}

// Any arrangement that dragging could give.
fn random_setup(seed: Int) -> Setup {
  var rng = random.new(seed), setup = Setup { mixing_tenths: rng.between(0, 30) }
  setup.loading = setup.loading.shuffled(seed)
  setup.heavy = rng.sample(setup.loading.numbers, rng.below(6))
  setup.extra_percent = rng.between(1, 100)
  setup.blower.move_toward(random_point(edit rng))
  setup.blower.aim_at(random_point(edit rng))
  setup.tube.move_toward(random_point(edit rng))
  for _ in 0..rng.between(0, chamber.max_baffles) {
    from = chamber.baffle_end_near(random_point(edit rng))
    setup.baffles.push(Baffle { from, to: chamber.baffle_end_near(random_point(edit rng)) })
  }

  setup
}

fn random_point(edit rng: random.Rng) -> Point { vec2(rng.normal(), rng.normal()) }

test "the balls start in the rack, in the loading order and with their weights" {
  var setup = Setup { heavy: [20], extra_percent: 50 }
  setup.loading = setup.loading.reversed()
  machine = started(Rig(setup), 1)
  expect (position_of(machine, 20) - chamber.rack_spot(0)).max_abs_component() <= largest_nudge
  expect machine.balls.filter(ball => ball.mass != 1.0).map(ball => (ball.number, ball.mass))
    == [(20, 1.5)]
}

test "two copies start almost alike, and end up far apart" {
  rig = Rig(Setup {})
  var a = started(rig, 1), b = started(rig, 2)
  expect 0.0 < mean_gap(a, b) < 0.01

  for _ in 0..rig.opening_tick() {
    a.step(rig)
    b.step(rig)
  }

  expect mean_gap(a, b) > 0.5
}

test "the winner ends up in the cup, and the rest stay in the chamber" {
  rig = Rig(Setup {})
  machine = finished(rig, each(0..10))
  winner = machine.winner else panic("nothing was drawn")
  expect (position_of(machine, winner) - vec2(0.0, -chamber.cup_distance)).length() < 0.005
  expect machine.balls.count(ball => ball.at.length() < 0.9) == ball_count - 1
}

test "nothing is drawn if a baffle blocks the tube" {
  lid = Baffle { from: vec2(-0.45, -0.85), to: vec2(0.45, -0.85) }
  expect finished(Rig(Setup { baffles: [lid] }), each(0..10)).winner is none
}

test "the numbers are only paint, so repainting them leaves the same place winning" {
  seed = each(0..10)
  var repainted = Setup {}
  repainted.loading = repainted.loading.shuffled(seed)
  plain_winner = finished(Rig(Setup {}), seed).winner else panic("nothing was drawn")
  expect finished(Rig(repainted), seed).winner == repainted.loading.numbers[plain_winner - 1]
}

test "in any setup, no ball jumps or gets out except by the tube" (seed: u32) {
  rig = Rig(random_setup(seed))
  tube = rig.setup.tube
  var machine = started(rig, seed)
  for _ in 0..rig.run_ticks() {
    before = copy machine
    machine.step(rig)
    for ball in machine.balls {
      is_in_bore = 0.0 < tube.axis.dot(ball.at) < 1.27 and tube.axis.cross(ball.at).abs() < 0.135
      expect ball.at.length() < 0.8951 or (is_in_bore and before.tick >= rig.opening_tick())
      expect (ball.at - position_of(before, ball.number)).length() < 3.0 * ball_radius
    }
  }
}
