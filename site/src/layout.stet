// Where each machine stands on the canvas, in CSS pixels.
import math { pi }
import shading { Vec2, cos, sin, vec2 }
import ./chamber { Point }
import ./hall { machine_count }

pub data Area { top_left: Vec2, size: Vec2 }

pub fn Area.center(self) -> Vec2 { @top_left + @size / 2 }

// `radius` is that of the machine's chamber.
pub data Seat { center: Vec2, radius: F32 }

// Where a point of the chamber is on the canvas.
pub fn Seat.point(self, at: Point) -> Vec2 { @center + at.to_f32() * @radius }

// A machine's tube reaches this many radii from its center.
pub const machine_reach: F32 = 1.43

// Seats the first machine in the middle, and the others in rings round it from the inside out.
// The copies are as large as they can be while still fitting.
pub fn seats_in(area: Area) -> List<Seat> {
  radius = max(min(area.size.y / 2.9, area.size.x / 4.2), 1)
  middle = Seat { center: area.center(), radius }
  var pitch = radius
  loop {
    seats = [middle] + rings_round(middle, area, pitch)
    if seats.size >= machine_count { return seats[..machine_count] }

    // A window may be too small to hold them at any size that could be seen.
    if pitch < 1 { return List.filled(machine_count, middle) }
    pitch *= 0.99
  }
}

// Which seat is under a point, if any.
pub fn seat_at(seats: [Seat], point: Vec2) -> Int? {
  seats.find_where(seat => (point - seat.center).length() < seat.radius * 1.25)
}

// `pitch` is the distance between neighbors.
fn rings_round(middle: Seat, area: Area, pitch: F32) -> List<Seat> {
  var seats = List<Seat>(), distance = middle.radius * machine_reach + pitch / 2
  room = area.size / 2 - pitch * 0.55
  while distance < room.length() {
    pairs = (F32(pi) * distance / pitch).to_int_clamped()
    for pair in 0..pairs {
      angle = F32(pi) * (F32(pair) + 0.5) / F32(pairs)
      offset = vec2(sin(angle), -cos(angle)) * distance
      if offset.x > room.x or offset.y.abs() > room.y { continue }
      for side in [vec2(1, 1), vec2(-1, 1)] {
        seats.push(Seat { center: middle.center + offset * side, radius: pitch * 0.395 })
      }
    }

    distance += pitch
  }

  seats
}
