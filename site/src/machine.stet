// One run of one machine, from the rack to the draw. Chance comes in only at the start, where each
// ball is nudged a little. After that the same start always gives the same winner.
import random
import vectors { vec2 }
import ./ball { Ball, ticks_per_second }
import ./chamber { Point, Tube, ball_radius }
import ./loading { Place }
import ./numbers { Number, ball_count }
import ./rig { Rig, racked_ticks }
import ./setup { Setup }

// A ball starts at most this far from its spot along each axis, which is about 2% of its width.
pub const largest_nudge = 0.004

pub type Machine {
  pub readonly balls: List<Ball>,
  pub readonly tick: Size,
  pub readonly winner: Number?,
}
  claim has_each_number_once(@balls)

spec fn has_each_number_once(balls: [Ball]) -> Bool {
  balls.size == ball_count
    and every number: Number { balls.map(ball => ball.number).count_of(number) == 1 }
}

// No ball is ever lost, and none is out of the chamber or drawn until the mixing is over.
pub spec fn Machine.is_intact(self, rig: Rig) -> Bool {
  has_opened = @tick > rig.opening_tick()
  (has_opened or @winner is none) and every ball in @balls {
    ball.at.length_squared() <= 1.0 or (has_opened and rig.setup.tube.is_in_line_with(ball.at))
  }
}

spec fn is_racked(ball: Ball, place: Place, setup: Setup) -> Bool {
  spot = chamber.rack_spot(place)
  ball.number == setup.loading.numbers[place]
    and identical(ball.mass, setup.mass_of(ball.number))
    and (ball.at.x - spot.x).abs() <= 0.005
    and (ball.at.y - spot.y).abs() <= 0.005
    and ball.at.length_squared() <= 0.8
}

pub fn Machine.new(rig: Rig, edit rng: random.Rng) -> Machine {
  claim result.winner is none and result.tick == 0
  claim result.is_intact(rig)

  // The balls start inside the chamber, in the order of loading and with their own weights.
  claim every place, ball in result.balls { is_racked(ball, place, rig.setup) }

  var balls = List<Ball>()
  for place, number in rig.setup.loading.numbers {
    invariant every at, ball in balls { is_racked(ball, at, rig.setup) }

    nudge = vec2(rng.float() * 2.0 - 1.0, rng.float() * 2.0 - 1.0) * largest_nudge
    balls.push(Ball {
      number,
      mass: rig.setup.mass_of(number),
      at: chamber.rack_spot(place) + nudge,
    })
  }

  Machine { balls, tick: 0, winner: none }
}

// The gate shuts behind the first ball, and the blower stops with it.
pub fn Machine.is_gate_open(self, rig: Rig) -> Bool {
  // It opens when the mixing time is up, and waits two and a half seconds for a ball.
  spec late_by = (@tick - racked_ticks) * 10 - rig.setup.mixing_tenths * ticks_per_second
  claim result == (@winner is none and 0 <= late_by < 25 * ticks_per_second)

  @winner is none and rig.phase_at(@tick) == :drawing
}

pub fn Machine.is_blowing(self, rig: Rig) -> Bool {
  // The blower runs for the whole mixing time, and then for as long as the gate is open.
  spec is_mixing = 0 <= (@tick - racked_ticks) * 10 < rig.setup.mixing_tenths * ticks_per_second
  claim result == (is_mixing or @is_gate_open(rig))

  rig.phase_at(@tick) == :mixing or @is_gate_open(rig)
}

pub fn Machine.step(edit self, rig: Rig) {
  // A ball is drawn only by being inside the tube, and only after the whole mixing time.
  claim if old @winner is none and @winner is some(number) {
    (old @tick - racked_ticks) * 10 >= rig.setup.mixing_tenths * ticks_per_second
      and any ball in @balls { ball.number == number and rig.setup.tube.holds(ball.at) }
  }

  // A ball that gets into the open tube is never passed over, and a winner is never replaced.
  claim if old @is_gate_open(rig) and @winner is none {
    every ball in @balls { not rig.setup.tube.holds(ball.at) }
  }

  claim old @winner is none or @winner == old @winner
  claim @tick == old @tick + 1
  claim if old @is_intact(rig) { @is_intact(rig) }

  // No ball crosses a baffle, sinks into one, or gets out of the chamber except through the mouth
  // of the open tube.
  claim every ball in @balls {
    any before in old @balls {
      before.number == ball.number
        and is_lawful_move(
          before.at,
          ball.at,
          rig.setup,
          old @is_gate_open(rig) or old @winner == ball.number,
        )
    }
  }

  // The balls are moved by the blower and the gate as they really are.
  claim if old @is_blowing(rig) { tumble called }
  claim before tumble(_, _, told) {
    told.is_blowing == old @is_blowing(rig) and told.is_gate_open == old @is_gate_open(rig)
  }

  doings = Doings {
    seconds: F64(@tick) * ball.tick_seconds,
    is_blowing: @is_blowing(rig),
    is_gate_open: @is_gate_open(rig),
    winner: @winner,
  }

  if rig.phase_at(@tick) != :racked { tumble(edit @balls, rig, doings) }
  if doings.is_gate_open {
    @winner = @balls.first_where(ball => rig.setup.tube.holds(ball.at))?.number
  }

  @tick += 1
}

spec fn is_lawful_move(from: Point, to: Point, setup: Setup, may_use_tube: Bool) -> Bool {
  is_through_mouth =
    may_use_tube and setup.tube.is_in_line_with(from) and setup.tube.is_in_line_with(to)
  identical(from, to)
    or ((to.length_squared() <= 1.0 or is_through_mouth) and every baffle in setup.baffles {
      not baffle.separates(from, to) and not baffle.cuts_into(to)
    })
}

// What the machine is doing to its balls during one tick.
data Doings { seconds: F64, is_blowing: Bool, is_gate_open: Bool, winner: Number? }

fn tumble(edit balls: [Ball], rig: Rig, doings: Doings) {
  claim is_permutation(balls.map(ball => ball.number), old balls.map(ball => ball.number))
  claim every ball in balls { came_from_among(ball, old balls) }
  claim every ball in balls {
    is_lawful_move(
      ball.came_from,
      ball.at,
      rig.setup,
      doings.is_gate_open or doings.winner == ball.number,
    )
  }

  for edit ball in balls { ball.fly(wind_on(ball, rig, doings)) }
  prove every ball in balls { came_from_among(ball, old balls) }

  sort_across(edit balls)
  collide_neighbors(edit balls)
  for edit ball in balls { finish_move(edit ball, rig, doings) }
}

spec fn came_from_among(ball: Ball, earlier: [Ball]) -> Bool {
  any before in earlier {
    before.number == ball.number and identical(before.at, ball.came_from)
  }
}

fn finish_move(edit ball: Ball, rig: Rig, doings: Doings) {
  claim ball.number == old ball.number and identical(ball.came_from, old ball.came_from)
  claim is_lawful_move(
    ball.came_from,
    ball.at,
    rig.setup,
    doings.is_gate_open or doings.winner == ball.number,
  )

  confine(edit ball, rig, doings)
  if not is_way_clear(ball, rig, doings) { ball.go_back() }
}

// Surfaces push a ball one at a time, so in a tight corner one of them can push it into another.
fn is_way_clear(ball: Ball, rig: Rig, doings: Doings) -> Bool {
  for baffle in rig.setup.baffles {
    if baffle.separates(ball.came_from, ball.at) or baffle.cuts_into(ball.at) { return false }
  }

  if chamber.is_within_wall(ball.at) { return true }

  tube = rig.setup.tube
  (doings.is_gate_open or doings.winner == ball.number)
    and tube.is_in_line_with(ball.came_from)
    and tube.is_in_line_with(ball.at)
}

fn wind_on(ball: Ball, rig: Rig, doings: Doings) -> Point {
  if doings.is_gate_open {
    rig.air.gust_at(ball.at, doings.seconds) + rig.suction_at(ball.at)
  } else if doings.is_blowing {
    rig.air.gust_at(ball.at, doings.seconds)
  } else if doings.winner == ball.number {
    rig.suction_at(ball.at)
  } else {
    Point.zero()
  }
}

// Collisions are settled one pair at a time, so their order matters a little. Going from left to
// right means that it can't favor a number. It's an insertion sort, since little changes in a tick.
fn sort_across(edit balls: [Ball]) {
  for next in 1..balls.size {
    var at = next
    while at > 0 and balls[at].at.x < balls[at - 1].at.x {
      balls.swap(at, at - 1)
      at -= 1
    }
  }
}

fn collide_neighbors(edit balls: [Ball]) {
  for left in 0..balls.size {
    for right in left + 1..balls.size {
      if balls[right].at.x - balls[left].at.x > 2.0 * ball_radius { break }
      if (balls[right].at.y - balls[left].at.y).abs() > 2.0 * ball_radius { continue }
      ball.collide(edit balls[..right][left], edit balls[right])
    }
  }
}

fn confine(edit ball: Ball, rig: Rig, doings: Doings) {
  if doings.winner == ball.number {
    ball.stay_in_tube(rig.setup.tube)
    return
  }

  for baffle in rig.setup.baffles { ball.avoid(baffle) }
  if doings.is_gate_open {
    ball.stay_in_chamber_or_tube(rig.setup.tube)
  } else {
    ball.stay_in_chamber()
  }
}
