// The chamber and the parts that can be placed in it. It's a circle of radius 1 around the origin,
// and y runs down.
import json { Json }
import math { pi }
import vectors { vec2 }
import ./loading { Place }

pub type Point = vectors.Vec2<F64>

pub const ball_radius = 0.105

pub fn is_within_wall(at: Point) -> Bool { at.length_squared() <= 1.0 }

// ## The rack

pub const rack_pitch = 0.22
pub const rack_bottom = 0.765

// Where the center of a ball is held until the blower starts.
pub fn rack_spot(place: Place) -> Point {
  (column, row) = (place % loading.columns, place / loading.columns)
  vec2(F64(column - loading.columns / 2) * rack_pitch, rack_bottom - F64(row) * rack_pitch)
}

// ## The blower

const widest_blower_angle = pi / 3.0

// `bearing` is the angle round the wall from the bottom, and `aim` is the angle away from the
// chamber's center. Both are in radians, and are positive to the right.
pub data Blower { bearing: F64 = 0.0, aim: F64 = 0.0 }
pub Blower is Json

pub fn Blower.nozzle(self) -> Point { vec2(@bearing.sin(), @bearing.cos()) }

pub fn Blower.heading(self) -> Point { from_top(@aim - @bearing) }

pub fn Blower.move_toward(edit self, target: Point) {
  @bearing = target.x.atan2(target.y).clamp(-widest_blower_angle, widest_blower_angle)
}

pub fn Blower.aim_at(edit self, target: Point) {
  (inward, wanted) = (@nozzle() * -1.0, target - @nozzle())
  angle = inward.cross(wanted).atan2(inward.dot(wanted))
  @aim = angle.clamp(-widest_blower_angle, widest_blower_angle)
}

// The unit vector that's this many radians clockwise from straight up.
fn from_top(angle: F64) -> Point { vec2(angle.sin(), -angle.cos()) }

// ## The exit tube

// The tube is wide enough for just one ball, and ends in a cup this far from the chamber's center.
pub const tube_half_width = 0.135
pub const cup_distance = 1.26

// This stops the tube short of the blower, wherever that is.
const widest_tube_angle = pi * 0.53

// The tube leads straight out through the wall, along the unit vector `axis`.
pub data Tube { axis: Point = vec2(0.0, -1.0) } where (axis.length_squared() - 1.0).abs() <= 1e-9
pub Tube is Json

pub fn Tube.move_toward(edit self, target: Point) {
  @axis = from_top(target.x.atan2(-target.y).clamp(-widest_tube_angle, widest_tube_angle))
}

// Whether a point is in the tube, or in the straight lane that leads to it from the chamber's
// center. A line between two such points can only pass the wall at the tube's mouth.
pub fn Tube.is_in_line_with(self, at: Point) -> Bool {
  @axis.dot(at) > 0.0 and @axis.cross(at).abs() <= tube_half_width
}

// Whether a ball whose center is here has wholly left the chamber and is inside the tube.
pub fn Tube.holds(self, at: Point) -> Bool {
  claim if result { @is_in_line_with(at) }
  claim if result and at.x.abs() <= 3.0 and at.y.abs() <= 3.0 {
    at.length_squared() >= 1.104 * 1.104
  }

  // This is Pythagoras, along the tube and across it.
  prove if at.x.abs() <= 3.0 and at.y.abs() <= 3.0 {
    (@axis.dot(at) * @axis.dot(at) + @axis.cross(at) * @axis.cross(at) - at.length_squared()).abs()
      <= 1e-6
  }

  @axis.dot(at) >= 1.0 + ball_radius and @is_in_line_with(at)
}

// This finds a point as a person would, by going `out` along the tube and then `aside`. The tube
// holds a ball that has cleared the wall between its sides, and no other, give or take a
// thousandth.
pub proof fn the_tube_is_where_it_points(tube: Tube, out: F64, aside: F64) {
  require out.abs() <= 2.0, aside.abs() <= 2.0

  spec (x, y) = (tube.axis.x, tube.axis.y)
  spec at = Point { x: x * out - y * aside, y: y * out + x * aside }
  claim if out >= 1.106 and aside.abs() <= 0.134 { tube.holds(at) }
  claim if out <= 1.104 or aside.abs() >= 0.136 { not tube.holds(at) }
  claim if out >= 0.001 and aside.abs() <= 0.134 { tube.is_in_line_with(at) }
  claim if out <= -0.001 or aside.abs() >= 0.136 { not tube.is_in_line_with(at) }
}

// ## Baffles

pub const max_baffles = 4
pub const baffle_radius = 0.022

// A baffle stays above this line, so that it can't run through the rack.
pub const lowest_baffle = -0.04

// Its ends stay this near to the chamber's center.
const furthest_baffle = 0.97

// A straight bar with round ends, which stops both balls and air.
pub data Baffle { from: Point, to: Point }
pub Baffle is Json

pub fn Baffle.nearest_to(self, at: Point) -> Point {
  span = @to - @from
  share = (at - @from).dot(span) / max(span.length_squared(), 1e-9)
  @from + span * share.clamp(0.0, 1.0)
}

// A ball that's pressed into a corner may overlap a baffle by this much, or 5% of its width.
const ball_give = 0.01

// Whether a ball whose center is here has sunk further into the baffle than it can give.
pub fn Baffle.cuts_into(self, at: Point) -> Bool {
  nearest_allowed = ball_radius + baffle_radius - ball_give
  if at.y > max(@from.y, @to.y) + nearest_allowed { return false }
  (at - @nearest_to(at)).length_squared() < nearest_allowed * nearest_allowed
}

// Whether the straight line from `a` to `b` crosses the baffle.
pub fn Baffle.separates(self, a: Point, b: Point) -> Bool {
  side_of(a, @from, @to) * side_of(b, @from, @to) < 0.0
    and side_of(@from, a, b) * side_of(@to, a, b) < 0.0
}

// Its sign says which side of a line a point is on. It's asked for every ball on every tick, so it
// makes no vectors.
fn side_of(at: Point, from: Point, to: Point) -> F64 {
  (to.x - from.x) * (at.y - from.y) - (to.y - from.y) * (at.x - from.x)
}

// The nearest place to `target` where the end of a baffle may go.
pub fn baffle_end_near(target: Point) -> Point {
  inside = target / max(target.length() / furthest_baffle, 1.0)
  vec2(inside.x, min(inside.y, lowest_baffle))
}

// Moves both ends together, and stops when either of them meets a limit.
pub fn Baffle.shifted(self, wanted: Point) -> Baffle {
  shift = vec2(wanted.x, min(wanted.y, lowest_baffle - max(@from.y, @to.y)))
  distance = min(shift.length(), min(room_ahead(@from, shift), room_ahead(@to, shift)))

  // What rounding leaves at a limit isn't a move, and mustn't start a new experiment.
  if distance < 1e-6 { return self }
  step = shift.normalize_or_zero() * distance
  Baffle { from: @from + step, to: @to + step }
}

// How far the end of a baffle can go in a direction before it meets the wall.
fn room_ahead(end: Point, direction: Point) -> F64 {
  outward = end.dot(direction.normalize_or_zero())
  slack = max(furthest_baffle * furthest_baffle - end.length_squared(), 0.0)
  (outward * outward + slack).sqrt() - outward
}
