// Draws a ball.
import shading { Quad, Rgb, Rgba, Vec2, saturate, sqrt, vec3, white }
import ./paint { coverage }

// A ball as it's shown, in CSS pixels.
pub data Marble { center: Vec2, radius: F32, color: Rgb }

pub fn Marble.quad(self) -> Quad { Quad.square(@center, @radius + 1) }

pub fn Marble.color_at(self, point: Vec2, pixel_size: F32) -> Rgba {
  (at, pixel) = ((point - @center) / @radius, pixel_size / @radius)
  lit(@color, at, pixel).with_alpha(coverage(at.length() - 1, pixel))
}

// Shades a color as a glossy sphere of radius 1. A tiny one stays flat, which keeps it bright.
pub fn lit(color: Rgb, at: Vec2, pixel: F32) -> Rgb {
  normal = vec3(at.x, at.y, sqrt(max(1 - at.length_squared(), 0)))
  diffuse = 0.3 + 0.8 * saturate(normal.dot(vec3(-0.35, -0.5, 0.79)))
  highlight = saturate(normal.dot(vec3(-0.42, -0.56, 0.714))).powi(70) * 0.55
  (color * diffuse + white * highlight).mix(color, saturate(pixel * 1.5))
}
