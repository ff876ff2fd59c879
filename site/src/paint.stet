// The colors, and the few tools that the shaders share.
import shading { Rgb, Rgba, Vec2, saturate, srgb }
import ./loading { Place }

pub const night = srgb(0x080b18)
pub const spotlight = srgb(0x1b2547)
pub const glass = srgb(0x9fc4ff)
pub const brass = srgb(0xd9ae62)
pub const steel = srgb(0xc3cee3)
pub const ink = srgb(0x11142a)

// The colors at the left and right ends of each row of the rack, from the bottom up. Together they
// make a rainbow in the order of loading.
const row_colors: [(Rgb, Rgb); _] = [
  (srgb(0x8f6bff), srgb(0x3d9bff)),
  (srgb(0x14c9d6), srgb(0x4fdc72)),
  (srgb(0xd8e63f), srgb(0xffb02e)),
  (srgb(0xff7440), srgb(0xff4f9e)),
]

// A ball has the color of the place where it began.
pub fn color_of(place: Place) -> Rgb {
  (left, right) = row_colors[place / loading.columns]
  left.mix(right, F32(place % loading.columns) / F32(loading.columns - 1))
}

// How much of a pixel a shape covers, given the distance to its edge, which is negative inside.
pub fn coverage(distance: F32, pixel_size: F32) -> F32 { saturate(0.5 - distance / pixel_size) }

// Paints a color over a premultiplied one.
pub fn over(below: Rgba, color: Rgb, alpha: F32) -> Rgba {
  color.opaque() * alpha + below * (1 - alpha)
}

pub fn distance_to_line(at: Vec2, from: Vec2, to: Vec2) -> F32 {
  span = to - from
  (at - from - span * saturate((at - from).dot(span) / max(span.length_squared(), 1e-9))).length()
}

// The distance to the edge of a rectangle with round corners, whose center is the origin.
pub fn distance_to_box(at: Vec2, half_size: Vec2, corner: F32) -> F32 {
  beyond = at.abs() - half_size + corner
  beyond.max(Vec2.zero()).length() + min(max(beyond.x, beyond.y), 0) - corner
}
