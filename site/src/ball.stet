// How one ball flies and bounces. Nothing here looks at its number.
import vectors { vec2 }
import ./chamber { Baffle, Point, Tube, ball_radius, tube_half_width }
import ./numbers { Number }

pub const ticks_per_second = 120
pub const tick_seconds = 1.0 / F64(ticks_per_second)

const gravity = 6.0
const drag = 1.8
const bounciness = 0.88

// This keeps a ball from flying past the middle of a baffle between one tick and the next.
const top_speed = 7.0

// `came_from` is where the ball was before its latest move.
pub data Ball {
  number: Number,
  mass: F64,
  at: Point,
  velocity: Point = Point.zero(),
  came_from: Point = Point.zero(),
}

// The air pushes every ball equally hard, so it moves a heavy one less.
pub fn Ball.fly(edit self, wind: Point) {
  // Changing the points in place spares the browser new ones for every ball on every tick.
  gain = ((wind - @velocity) * (drag / @mass) + vec2(0.0, gravity)) * tick_seconds
  (@velocity.x, @velocity.y) = (@velocity.x + gain.x, @velocity.y + gain.y)
  if @velocity.length_squared() > top_speed * top_speed {
    @velocity *= top_speed / @velocity.length()
  }

  (@came_from.x, @came_from.y) = (@at.x, @at.y)
  (@at.x, @at.y) = (@at.x + @velocity.x * tick_seconds, @at.y + @velocity.y * tick_seconds)
}

// Undoes the latest move, and leaves the ball at rest.
pub fn Ball.go_back(edit self) { (@at, @velocity) = (@came_from, Point.zero()) }

// If two balls overlap, this parts them and bounces them off each other.
pub fn collide(edit a: Ball, edit b: Ball) {
  gap = b.at - a.at
  if gap.length_squared() >= 4.0 * ball_radius * ball_radius { return }

  normal = gap.normalize_or_zero()
  overlap = 2.0 * ball_radius - gap.length()
  impact = max((a.velocity - b.velocity).dot(normal), 0.0) * (1.0 + bounciness)

  // The lighter ball gives way more, which conserves momentum.
  share = b.mass / (a.mass + b.mass)
  a.at -= normal * (overlap * share)
  b.at += normal * (overlap * (1.0 - share))
  a.velocity -= normal * (impact * share)
  b.velocity += normal * (impact * (1.0 - share))
}

pub fn Ball.avoid(edit self, baffle: Baffle) {
  // Most balls are well below it, which is quicker to see than how far away it is.
  if @at.y > max(baffle.from.y, baffle.to.y) + 2.0 * ball_radius { return }
  @keep_from(baffle.nearest_to(@at), ball_radius + chamber.baffle_radius)
}

pub fn Ball.stay_in_chamber(edit self) {
  room = 1.0 - ball_radius
  if @at.length_squared() > room * room {
    @bounce(@at * (-1.0 / @at.length()), @at.length() - room)
  }
}

// While the gate is open the wall has a gap, with a lip on each side that a ball can glance off.
pub fn Ball.stay_in_chamber_or_tube(edit self, tube: Tube) {
  (along, across) = (tube.axis.dot(@at), tube.axis.cross(@at))
  lips_along = (1.0 - tube_half_width * tube_half_width).sqrt()
  if along <= 0.0 or across.abs() >= tube_half_width {
    @stay_in_chamber()
  } else if along > lips_along {
    @stay_between_sides(tube)
  } else {
    for side in [-tube_half_width, tube_half_width] {
      @keep_from(tube.axis * lips_along + tube.axis.perpendicular() * side, ball_radius)
    }
  }
}

// A drawn ball is shut in between the gate and the cup. Both are padded, so it settles in the
// middle and doesn't bounce.
pub fn Ball.stay_in_tube(edit self, tube: Tube) {
  @stay_between_sides(tube)
  along = tube.axis.dot(@at)
  allowed = along.clamp(1.0 + ball_radius + 0.001, chamber.cup_distance)
  if allowed != along {
    @at = (@at + tube.axis * (allowed - along)).mix(tube.axis * allowed, 0.1)
    @velocity = Point.zero()
  }
}

fn Ball.stay_between_sides(edit self, tube: Tube) {
  across = tube.axis.cross(@at)
  depth = across.abs() - (tube_half_width - ball_radius)
  if depth > 0.0 {
    @bounce(tube.axis.perpendicular() * (-across / across.abs()), depth)
  }
}

fn Ball.keep_from(edit self, point: Point, distance: F64) {
  away = @at - point
  if away.length_squared() < distance * distance {
    @bounce(away.normalize_or_zero(), distance - away.length())
  }
}

// Lifts the ball out of a fixed surface that it has sunk `depth` into.
fn Ball.bounce(edit self, normal: Point, depth: F64) {
  @at += normal * depth
  @velocity -= normal * (min(@velocity.dot(normal), 0.0) * (1.0 + bounciness))
}
