// Draws a machine apart from its balls. The large one and the copies have the same shaders, which
// work in the chamber's own units and keep thin lines a pixel wide.
import gpu
import graphics { RenderPass }
import math { pi }
import shading {
  Quad, Rgb, Rgba, Vec2, abs, exp, saturate, sin, smoothstep, transparent, vec2, white,
}
import ./chamber
import ./layout { Seat }
import ./paint { brass, coverage, distance_to_box, glass, ink, over, steel }
import ./setup { Setup }

const tube_half_width = F32(chamber.tube_half_width)
const cup_distance = F32(chamber.cup_distance)

// Where the parts are, which is the same for every machine.
data Fittings { tube_axis: Vec2, nozzle: Vec2, heading: Vec2, baffles: gpu.Buffer<Bar> }
data Bar { from: Vec2, to: Vec2 }

fn Fittings.of(setup: Setup) -> Fittings {
  Fittings {
    tube_axis: setup.tube.axis.to_f32(),
    nozzle: setup.blower.nozzle().to_f32(),
    heading: setup.blower.heading().to_f32(),
    baffles: gpu.Buffer.of(setup.baffles.map(baffle => Bar {
      from: baffle.from.to_f32(),
      to: baffle.to.to_f32(),
    })),
  }
}

// `blowing` and `open` are 0 or 1. `glow` is the winner's color, and is black until there is one.
// `fuse` is the share of the mixing time that has passed.
pub data Cabinet { seat: Seat, blowing: F32, open: F32, glow: Rgb, fuse: F32, fan_turn: F32 }

pub fn draw(edit pass: RenderPass, cabinets: [Cabinet], setup: Setup, pixel_size: F32) {
  fittings = Fittings.of(setup)
  pass.draw_quads(
    gpu.Buffer.of(cabinets),
    :premultiplied,
    cabinet => Quad.square(cabinet.seat.center, cabinet.seat.radius * 1.6),
    (pixel, cabinet) => cabinet.color_at(pixel.position_2d(), pixel_size, fittings),
  )
}

// `point` and `pixel_size` are in CSS pixels.
fn Cabinet.color_at(self, point: Vec2, pixel_size: F32, fittings: Fittings) -> Rgba {
  (at, pixel) = ((point - @seat.center) / @seat.radius, pixel_size / @seat.radius)
  in_tube = vec2(fittings.tube_axis.dot(at), fittings.tube_axis.cross(at))
  from_nozzle = at - fittings.nozzle
  in_blower = vec2(fittings.heading.dot(from_nozzle), fittings.heading.cross(from_nozzle))

  var color = @paint_fuse(in_tube, pixel)
  color = @paint_blower(color, in_blower, pixel)
  color = @paint_globe(color, at, pixel)
  color = @paint_rim(color, at, pixel)
  for bar in fittings.baffles.items() { color = paint_baffle(color, bar, at, pixel) }
  color = @paint_tube(color, in_tube, pixel)
  halo = exp((in_tube - vec2(cup_distance, 0)).length() * -9) * smoothstep(1.6, 1.4, at.length())
  color + (@glow * (halo * 1.6)).with_alpha(0)
}

// Two lines of light creep round the globe, and reach the tube just as it opens.
fn Cabinet.paint_fuse(self, in_tube: Vec2, pixel: F32) -> Rgba {
  way_round = abs(in_tube.y.atan2(-in_tube.x)) / F32(pi)
  ahead = @fuse * 0.94 - way_round
  line = coverage(abs(in_tube.length() - 1.085) - 0.007, pixel) * smoothstep(0, 0.004, ahead)
  brightness = 0.22 + 0.78 * exp(-abs(ahead) * 14)

  // On a small copy it would only blur the rim.
  over(transparent, glass, line * brightness * smoothstep(0.03, 0.015, pixel))
}

fn Cabinet.paint_globe(self, below: Rgba, at: Vec2, pixel: F32) -> Rgba {
  distance = at.length()
  sheen = 0.006 + distance.powi(10) * 0.05 + @blowing * 0.008
  inside = ink + glass * sheen * (1 + at.y * 0.35) + @glow * (distance.powi(10) * 0.14)
  over(below, inside, coverage(distance - 1, pixel))
}

// The rim is brass, and takes on the winner's color.
fn Cabinet.paint_rim(self, below: Rgba, at: Vec2, pixel: F32) -> Rgba {
  half_width = max(0.02, pixel * 0.5)
  across = (at.length() - 1 - half_width) / half_width
  gleam = 0.3
    + 0.55 * saturate(at.dot(vec2(-0.6, -0.8))).powi(3)
    + 0.25 * saturate(at.dot(vec2(0.6, 0.8))).powi(5)
  metal = brass * gleam * (1.15 - across * across * 0.6)
  tint = saturate((@glow.r + @glow.g + @glow.b) * 0.6) * 0.75
  over(below, metal.mix(@glow, tint), coverage((abs(across) - 1) * half_width, pixel))
}

fn paint_baffle(below: Rgba, bar: Bar, at: Vec2, pixel: F32) -> Rgba {
  radius = max(F32(chamber.baffle_radius), pixel * 0.5)
  distance = paint.distance_to_line(at, bar.from, bar.to)
  metal = steel * (1 - 0.6 * saturate(distance / radius).powi(2))
  over(below, metal, coverage(distance - radius, pixel))
}

// Here x runs out along the tube from the chamber's center.
fn Cabinet.paint_tube(self, below: Rgba, at: Vec2, pixel: F32) -> Rgba {
  bore = paint.distance_to_line(at, vec2(0.5, 0), vec2(cup_distance, 0)) - tube_half_width
  outside_chamber = coverage(0.99 - at.x, pixel)
  wall_width = max(0.009, pixel * 0.45)
  hollow = coverage(bore, pixel) * outside_chamber
  wall = coverage(abs(bore - wall_width) - wall_width, pixel) * outside_chamber
  var color = over(below, ink * 0.6 + glass * (0.03 + @open * 0.08), hollow)
  color = over(color, glass * (0.35 + @open * 0.65), wall)

  // The gate lies across a brass collar, and leaves a gap in it while it's open.
  collar = distance_to_box(at - vec2(1.025, 0), vec2(0.032, tube_half_width + 0.055), 0.015)
  gap = @open * coverage(abs(at.y) - tube_half_width, pixel)
  over(color, brass * (0.75 - at.y * 1.5), coverage(collar, pixel) * (1 - gap))
}

// Here x runs along the jet from the nozzle, so the housing is at negative x.
fn Cabinet.paint_blower(self, below: Rgba, at: Vec2, pixel: F32) -> Rgba {
  from_hub = at - vec2(-0.22, 0)
  duct = distance_to_box(at - vec2(-0.02, 0), vec2(0.2, 0.115), 0.01)
  var color = over(below, brass * (0.42 - at.y * at.y * 22), coverage(duct, pixel))
  housing = brass * (0.55 + from_hub.dot(vec2(1.2, -1)))
  color = over(color, housing, coverage(from_hub.length() - 0.165, pixel))

  blades = sin(from_hub.y.atan2(from_hub.x) * 5 + from_hub.length() * 22 + @fan_turn)
  fan = ink.mix(steel.mix(glass * 1.3, @blowing), smoothstep(-0.2, 0.4, blades) * 0.55)
  color = over(color, fan, coverage(from_hub.length() - 0.135, pixel))
  over(color, brass, coverage(from_hub.length() - 0.03, pixel))
}

// The reflections on the glass, which are added over the balls.
pub fn draw_shine(edit pass: RenderPass, seat: Seat) {
  pass.draw_quads(
    gpu.Buffer.of([seat]),
    :add,
    globe => Quad.square(globe.center, globe.radius),
    (pixel, _) => shine_at(pixel.uv * 2 - 1),
  )
}

fn shine_at(at: Vec2) -> Rgba {
  (distance, facing) = (at.length(), at.normalize_or_zero().dot(vec2(-0.64, -0.77)))
  window = smoothstep(0.045, 0.02, abs(distance - 0.88)) * smoothstep(0.88, 0.99, facing)
  bounce = smoothstep(0.025, 0, abs(distance - 0.94)) * smoothstep(-0.8, -1, facing)
  white.mix(glass, 0.5).with_alpha(window * 0.13 + bounce * 0.07)
}
