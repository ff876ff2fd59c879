// One run of one machine, from the rack to the draw. Chance comes in only at the start, where each
// ball is nudged a little. After that the same start always gives the same winner.
import random
import vectors { vec2 }
import ./ball { Ball, ticks_per_second }
import ./chamber { Point, Tube, ball_radius }
import ./numbers { Number, ball_count }
import ./rig { Rig, racked_ticks }

// A ball starts at most this far from its spot along each axis, which is about 2% of its width.
pub const largest_nudge = 0.004

pub type Machine {
  pub readonly balls: List<Ball>,
  pub readonly tick: Size,
  pub readonly winner: Number?,
}
  claim has_each_number_once(@balls)

spec fn has_each_number_once(balls: [Ball]) -> Bool {
  balls.size == ball_count
    and every number: Number { balls.map(ball => ball.number).count_of(number) == 1 }
}

pub fn Machine.new(rig: Rig, edit rng: random.Rng) -> Machine {
  claim result.winner is none and result.tick == 0

  var balls = List<Ball>()
  for place, number in rig.setup.loading.numbers {
    invariant balls.map(ball => ball.number) == rig.setup.loading.numbers[..place]

    nudge = vec2(rng.float() * 2.0 - 1.0, rng.float() * 2.0 - 1.0) * largest_nudge
    balls.push(Ball {
      number,
      mass: rig.setup.mass_of(number),
      at: chamber.rack_spot(place) + nudge,
    })
  }

  Machine { balls, tick: 0, winner: none }
}

// The gate shuts behind the first ball, and the blower stops with it.
pub fn Machine.is_gate_open(self, rig: Rig) -> Bool {
  @winner is none and rig.phase_at(@tick) == :drawing
}

pub fn Machine.is_blowing(self, rig: Rig) -> Bool {
  rig.phase_at(@tick) == :mixing or @is_gate_open(rig)
}

pub fn Machine.step(edit self, rig: Rig) {
  // A ball is drawn only by being inside the tube, and only after the whole mixing time.
  claim if old @winner is none and @winner is some(number) {
    (old @tick - racked_ticks) * 10 >= rig.setup.mixing_tenths * ticks_per_second
      and any ball in @balls { ball.number == number and rig.setup.tube.holds(ball.at) }
  }

  // A ball that gets into the open tube is never passed over, and a winner is never replaced.
  claim if old @is_gate_open(rig) and @winner is none {
    every ball in @balls { not rig.setup.tube.holds(ball.at) }
  }

  claim old @winner is none or @winner == old @winner
  claim @tick == old @tick + 1

  doings = Doings {
    seconds: F64(@tick) * ball.tick_seconds,
    is_blowing: @is_blowing(rig),
    is_gate_open: @is_gate_open(rig),
    winner: @winner,
  }

  if rig.phase_at(@tick) != :racked { tumble(edit @balls, rig, doings) }
  if doings.is_gate_open {
    @winner = @balls.first_where(ball => rig.setup.tube.holds(ball.at))?.number
  }

  @tick += 1
}

// What the machine is doing to its balls during one tick.
data Doings { seconds: F64, is_blowing: Bool, is_gate_open: Bool, winner: Number? }

fn tumble(edit balls: [Ball], rig: Rig, doings: Doings) {
  for edit ball in balls { ball.fly(wind_on(ball, rig, doings)) }

  sort_across(edit balls)
  collide_neighbors(edit balls)
  for edit ball in balls {
    confine(edit ball, rig, doings)
    if not is_way_clear(ball, rig) { ball.go_back() }
  }
}

// Surfaces push a ball one at a time, so in a tight corner one of them can push it through another.
fn is_way_clear(ball: Ball, rig: Rig) -> Bool {
  not rig.setup.baffles.any(baffle => baffle.separates(ball.came_from, ball.at))
}

fn wind_on(ball: Ball, rig: Rig, doings: Doings) -> Point {
  if doings.is_gate_open {
    rig.air.gust_at(ball.at, doings.seconds) + rig.suction_at(ball.at)
  } else if doings.is_blowing {
    rig.air.gust_at(ball.at, doings.seconds)
  } else if doings.winner == ball.number {
    rig.suction_at(ball.at)
  } else {
    Point.zero()
  }
}

// Collisions are settled one pair at a time, so their order matters a little. Going from left to
// right means that it can't favor a number. It's an insertion sort, since little changes in a tick.
fn sort_across(edit balls: [Ball]) {
  for next in 1..balls.size {
    var at = next
    while at > 0 and balls[at].at.x < balls[at - 1].at.x {
      balls.swap(at, at - 1)
      at -= 1
    }
  }
}

fn collide_neighbors(edit balls: [Ball]) {
  for left in 0..balls.size {
    for right in left + 1..balls.size {
      if balls[right].at.x - balls[left].at.x > 2.0 * ball_radius { break }
      ball.collide(edit balls[..right][left], edit balls[right])
    }
  }
}

fn confine(edit ball: Ball, rig: Rig, doings: Doings) {
  if doings.winner == ball.number {
    ball.stay_in_tube(rig.setup.tube)
    return
  }

  for baffle in rig.setup.baffles { ball.avoid(baffle) }
  if doings.is_gate_open {
    ball.stay_in_chamber_or_tube(rig.setup.tube)
  } else {
    ball.stay_in_chamber()
  }
}
