// The air in the chamber. Balls don't disturb it, so every copy of a machine shares one flow. It's
// found by following puffs from the blower as they slide along the baffles and the wall.
import vectors { vec2 }
import ./chamber { Baffle, Blower, Point }

const blower_speed = 12.0
const nozzle_half_width = 0.11
const fan_angle = 0.2
const stream_count = 16

// A puff moves this far at each step, keeps this share of its speed, and is dropped once it's slow.
const stride = 0.04
const kept_speed = 0.975
const least_speed = 0.9

// How near a puff comes to a surface before it turns, and how far away a ball can feel it.
const clearance = 0.05
const reach = 0.2

const eddies_per_second = 1.7

const grid_cells = 48

pub data Puff { at: Point, velocity: Point }

// Each stream is one puff's path. `grid` has the air's velocity, in rows from the top.
pub type Air { pub readonly streams: List<List<Puff>>, grid: List<Point> }

pub fn Air.new(blower: Blower, baffles: [Baffle]) -> Air {
  streams = List.filled_by(stream_count, k => {
    offset = 2.0 * F64(k) / F64(stream_count - 1) - 1.0
    follow(puff_from(blower, offset), baffles)
  })

  Air { grid: blend(streams, baffles), streams }
}

pub fn Air.velocity_at(self, at: Point) -> Point {
  @grid[cell_of(at.y) * grid_cells + cell_of(at.x)]
}

// The steady flow with eddies in it, which swing it from side to side. They depend only on the
// place and the time since the run began, so they're the same in every copy.
pub fn Air.gust_at(self, at: Point, seconds: F64) -> Point {
  steady = @velocity_at(at)
  swing = zigzag(at.y + seconds * eddies_per_second)
  steady + steady.perpendicular() * swing
}

// Goes from 1 to -1 and back as `turns` grows by one. It's much cheaper than a cosine.
fn zigzag(turns: F64) -> F64 { 4.0 * (turns - turns.floor() - 0.5).abs() - 1.0 }

fn cell_of(coordinate: F64) -> Int {
  ((coordinate + 1.0) / 2.0 * F64(grid_cells)).to_int_clamped(0, grid_cells - 1)
}

fn center_of(cell: Int) -> F64 { (F64(cell) + 0.5) / F64(grid_cells) * 2.0 - 1.0 }

// `offset` runs from -1 to 1 across the nozzle.
fn puff_from(blower: Blower, offset: F64) -> Puff {
  mouth = blower.nozzle() * (1.0 - clearance)
  fan = offset * fan_angle
  Puff {
    at: mouth - blower.nozzle().perpendicular() * (offset * nozzle_half_width),
    velocity: blower.heading().rotate(vec2(fan.cos(), fan.sin())) * blower_speed,
  }
}

fn follow(start: Puff, baffles: [Baffle]) -> List<Puff> {
  var puff = start, path = List<Puff>()
  while puff.velocity.length() > least_speed {
    path.push(puff)
    puff.at += puff.velocity.normalize_or_zero() * stride
    puff.velocity *= kept_speed
    for baffle in baffles {
      surface = baffle.nearest_to(puff.at)
      away = puff.at - surface
      if away.length() < clearance { puff.slide(surface, away.normalize_or_zero()) }
    }

    if puff.at.length() > 1.0 - clearance {
      wall = puff.at.normalize_or_zero()
      puff.slide(wall, wall * -1.0)
    }
  }

  path
}

// Turns a puff along a surface that it has met. A square hit costs it more speed than a graze.
fn Puff.slide(edit self, surface: Point, normal: Point) {
  @at = surface + normal * clearance
  along = @velocity - normal * min(@velocity.dot(normal), 0.0)
  @velocity = along.normalize_or_zero() * (0.65 * @velocity.length() + 0.35 * along.length())
}

// Gives each cell a weighted mean of the puffs near it, leaving out those behind a baffle.
fn blend(streams: [List<Puff>], baffles: [Baffle]) -> List<Point> {
  var sums = List.filled(grid_cells * grid_cells, Point.zero())

  // The starting weight is that of still air, so the flow fades out where the puffs are few.
  var weights = List.filled(grid_cells * grid_cells, 3.0)
  for puff in streams.flat_map(stream => stream) {
    for row in cell_of(puff.at.y - reach)..=cell_of(puff.at.y + reach) {
      for column in cell_of(puff.at.x - reach)..=cell_of(puff.at.x + reach) {
        center = vec2(center_of(column), center_of(row))
        weight = 1.0 - (center - puff.at).length() / reach
        if weight <= 0.0 or baffles.any(baffle => baffle.separates(center, puff.at)) { continue }
        sums[row * grid_cells + column] += puff.velocity * weight
        weights[row * grid_cells + column] += weight
      }
    }
  }

  List.filled_by(sums.size, cell => sums[cell] / weights[cell])
}
