test "every machine has a seat of its own inside the area" {
  size = each(vec2(1000, 540), vec2(390, 420), vec2(2200, 700), vec2(500, 1200))
  area = Area { top_left: vec2(30, 50), size }
  seats = seats_in(area)
  expect seats.size == machine_count
  expect seats[0].radius > 5 * seats[1].radius > 25
  for at, seat in seats {
    gap = size / 2 - (seat.center - area.center()).abs()
    expect min(gap.x, gap.y) > seat.radius * 1.3
    expect seats[..at].all(
      other => (other.center - seat.center).length() > (other.radius + seat.radius) * 1.2
    )
  }
}

test "an area of any size gets all of its seats" (width: u8, height: u8) {
  area = Area { top_left: Vec2.zero(), size: vec2(F32(width), F32(height)) }
  expect seats_in(area).size == machine_count
}
