// Draws balls. The thousands in the small machines are plain dots, and the rest have labels.
import gpu
import graphics { RenderPass, Texture }
import shading { Quad, Rgb, Vec2, direction, saturate, sqrt, vec3, white }
import ./loading { Place }
import ./numbers { Number }
import ./numerals
import ./paint { coverage, ink }
import ./setup { Setup }

// How one number's ball looks.
pub data Style { place: Place, color: Rgb, is_heavy: Bool, opacity: F32 }

// The light that the ball gives off, as a trail or as a winner.
pub fn Style.light(self) -> Rgb { @color * @opacity }

// A ball as it's shown, in CSS pixels. `turn` is how far its label has rolled, in radians.
pub data Marble { center: Vec2, radius: F32, number: Number, turn: F32 = 0 }

fn Marble.quad(self) -> Quad { Quad.square(@center, @radius + 1) }

// What it takes to draw balls in one frame. Ball 1's style comes first.
pub type Kit { styles: List<Style>, numerals: Texture, pub readonly pixel_size: F32 }

// If one ball is spotlit, the others are faint.
pub fn Kit.new(setup: Setup, spotlit: Number?, numerals: Texture, pixel_size: F32) -> Kit {
  styles = numbers.all().map(number => {
    place = setup.loading.place_of(number)
    Style {
      place,
      color: paint.color_of(place),
      is_heavy: setup.heavy.has(number),
      opacity: if spotlit is none or spotlit == number { 1 } else { 0.07 },
    }
  })

  Kit { styles, numerals, pixel_size }
}

pub fn Kit.style_of(self, number: Number) -> Style { @styles[number - 1] }

pub fn Kit.draw_dots(self, edit pass: RenderPass, marbles: [Marble]) {
  pass.draw_quads(
    gpu.Buffer.of(marbles),
    :alpha,
    marble => marble.quad(),
    (pixel, marble) => {
      distance = (pixel.position_2d() - marble.center).length() - marble.radius
      style = @style_of(marble.number)
      style.color.with_alpha(coverage(distance, @pixel_size) * style.opacity)
    },
  )
}

// A heavy ball has a black label in place of a white one.
pub fn Kit.draw_labeled(self, edit pass: RenderPass, marbles: [Marble]) {
  pass.draw_quads(
    gpu.Buffer.of(marbles),
    :alpha,
    marble => marble.quad(),
    (pixel, marble) => {
      style = @style_of(marble.number)
      (at, size) =
        ((pixel.position_2d() - marble.center) / marble.radius, @pixel_size / marble.radius)
      on_label = at.rotate(direction(-marble.turn)) / label_radius
      numeral = numerals.ink_at(@numerals, F32(marble.number), on_label, size / label_radius)
      label = if style.is_heavy { ink.mix(white, numeral) } else { white.mix(ink, sqrt(numeral)) }
      color = style.color.mix(label, coverage(at.length() - label_radius * 0.88, size))
      lit(color, at, size).with_alpha(coverage(at.length() - 1, size) * style.opacity)
    },
  )
}

const label_radius: F32 = 0.68

// Shades a color as a glossy sphere of radius 1. A tiny one stays flat, which keeps it bright.
pub fn lit(color: Rgb, at: Vec2, pixel: F32) -> Rgb {
  normal = vec3(at.x, at.y, sqrt(max(1 - at.length_squared(), 0)))
  diffuse = 0.3 + 0.8 * saturate(normal.dot(vec3(-0.35, -0.5, 0.79)))
  highlight = saturate(normal.dot(vec3(-0.48, -0.6, 0.64))).powi(90) * 0.5
  (color * diffuse + white * highlight).mix(color, saturate(pixel * 1.5))
}
