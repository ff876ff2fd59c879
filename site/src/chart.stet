// The chart, where each number has a glass column and each of its wins is a bead.
import gpu
import graphics { RenderPass }
import shading {
  Quad, Rgb, Rgba, Vec2, floor, fract, rgb, round, saturate, sqrt, transparent, vec2, white,
}
import ./layout { Area }
import ./marble { Kit, Marble }
import ./numbers { Number, ball_count }
import ./paint { coverage, glass, over }
import ./tally { Tally }

pub type Order = by_number | by_start

// `capacity` is how many wins fill a column.
pub data Chart { area: Area, capacity: F32, order: Order }

pub const least_capacity: F32 = 16

const band_color = rgb(0.25, 0.4, 1).with_alpha(0.1)

// The scale grows in steps, so that the piles can be seen rising in between.
pub fn capacity_for(tally: Tally) -> F32 {
  needed = max(F32(tally.counts.max() else 0) * 1.04, fair_share(tally) * 1.3)
  var capacity = least_capacity
  while capacity < needed { capacity *= 1.35 }
  capacity
}

fn fair_share(tally: Tally) -> F32 { F32(tally.draws) / F32(ball_count) }

// In a fair raffle, a number's wins are within this of its share about 19 times in 20.
fn usual_wobble(tally: Tally) -> F32 { 2 * sqrt(fair_share(tally) * (1 - 1 / F32(ball_count))) }

fn Chart.pitch(self) -> F32 { @area.size.x / F32(ball_count) }

pub fn Chart.label_radius(self) -> F32 { min(@pitch() * 0.46, 14) }

fn Chart.floor_y(self) -> F32 { @area.top_left.y + @area.size.y - 2 * @label_radius() - 6 }

fn Chart.y_of(self, wins: F32) -> F32 {
  @floor_y() - (@floor_y() - @area.top_left.y) * saturate(wins / @capacity)
}

fn Chart.x_of(self, number: Number, kit: Kit) -> F32 {
  index = if @order == :by_number { number - 1 } else { kit.style_of(number).place }
  @area.top_left.x + (F32(index) + 0.5) * @pitch()
}

pub fn Chart.top_of_pile(self, number: Number, tally: Tally, kit: Kit) -> Vec2 {
  vec2(@x_of(number, kit), @y_of(F32(tally.wins(number))))
}

pub fn Chart.draw(self, edit pass: RenderPass, tally: Tally, kit: Kit) {
  (share, wobble) = (fair_share(tally), usual_wobble(tally))
  @draw_band(edit pass, share - wobble, share + wobble, band_color)
  @draw_columns(edit pass, tally, kit)
  if tally.draws > 0 { @draw_band(edit pass, share, share, white.with_alpha(0.85)) }
  @draw_labels(edit pass, kit)
}

fn Chart.draw_columns(self, edit pass: RenderPass, tally: Tally, kit: Kit) {
  columns = numbers.all().map(number => Column {
    foot: vec2(@x_of(number, kit), @floor_y()),
    size: vec2(@pitch() * 0.8, @floor_y() - @area.top_left.y),
    wins: F32(tally.wins(number)),
    capacity: @capacity,
    color: kit.style_of(number).color,
  })

  pass.draw_quads(
    gpu.Buffer.of(columns),
    :premultiplied,
    column => Quad.rectangle(column.foot - vec2(0, column.size.y / 2), column.size + 6, 0),
    (pixel, column) => column.color_at(pixel.position_2d(), kit.pixel_size),
  )
}

// Shades the chart between two numbers of wins. If they're equal, that makes a thin line.
fn Chart.draw_band(self, edit pass: RenderPass, low: F32, high: F32, color: Rgba) {
  (top, bottom) = (@y_of(high), @y_of(low))
  band = Quad.rectangle(
    vec2(@area.center().x, (top + bottom) / 2),
    vec2(@area.size.x, max(bottom - top, 1)),
    0,
  )
  pass.draw_quads(gpu.Buffer.of([band]), :alpha, quad => quad, (_, _) => color)
}

fn Chart.draw_labels(self, edit pass: RenderPass, kit: Kit) {
  radius = @label_radius()
  y = @floor_y() + radius + 6
  labels =
    numbers.all().map(number => Marble { center: vec2(@x_of(number, kit), y), radius, number })
  kit.draw_labeled(edit pass, labels)
}

// `foot` is the middle of the column's bottom edge.
data Column { foot: Vec2, size: Vec2, wins: F32, capacity: F32, color: Rgb }

fn Column.color_at(self, point: Vec2, pixel_size: F32) -> Rgba {
  at = vec2(point.x - @foot.x + @size.x / 2, @foot.y - point.y)
  edge = paint.distance_to_box(at - @size / 2, @size / 2 + 1.5, 4)
  column =
    over(transparent, glass * 0.03, coverage(edge, pixel_size) * (0.7 - 0.55 * at.y / @size.y))
  if at.x < 0 or at.x >= @size.x or at.y < 0 { return column }

  // There are as many beads to a row as keeps their cells nearest to square.
  height_per_win = @size.y / @capacity
  per_row = max(round(sqrt(@size.x / height_per_win)), 1)
  cell = vec2(@size.x / per_row, height_per_win * per_row)
  grid = at / cell
  if floor(grid.y) * per_row + floor(grid.x) >= @wins { return column }

  // Beads that are too small to make out merge into a solid bar.
  radius = min(cell.x, cell.y) * 0.5
  in_bead = (grid.map(fract) - 0.5) * cell * vec2(1, -1) / radius
  pixel = pixel_size / radius
  cover =
    shading.mix(coverage(in_bead.length() - 1, pixel), 0.8, shading.smoothstep(0.35, 0.7, pixel))
  over(column, marble.lit(@color, in_bead, pixel), cover)
}
