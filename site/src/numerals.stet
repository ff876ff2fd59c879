// A texture with the balls' numbers in a row, which the browser letters once.
import browser
import graphics { Sampler, Texture }
import shading { Vec2, saturate, vec2 }
import ./numbers { ball_count }

const cell_pixels = 128

pub fn create_texture() -> Texture {
  sheet = OffscreenCanvas(cell_pixels * ball_count, cell_pixels)
  pen = sheet.get_context("2d") else panic("a new canvas has no pen")
  pen.fill_style = "white"
  pen.font = "700 76px system-ui, sans-serif"
  pen.text_align = :center
  for number in 1..=ball_count {
    middle = number * cell_pixels - cell_pixels / 2
    pen.fill_text("{number}", middle, 91, max_width: 88)

    // A line tells a 6 from a 9 when the ball is upside down.
    if number is 6 | 9 { pen.fill_rect(middle - 18, 99, 36, 7) }
  }

  image = sheet.transfer_to_image_bitmap()
  texture = graphics.create_texture_from_image(image, sampler: Sampler { repeats: false })
  image.close()
  texture else panic("the numerals don't fit in a texture")
}

// How much ink there is at a point of a number's cell, where `at` runs from -1 to 1 across it.
pub fn ink_at(texture: Texture, number: F32, at: Vec2, pixel: F32) -> F32 {
  uv = vec2((number - 1 + saturate(at.x / 2 + 0.5)) / F32(ball_count), at.y / 2 + 0.5)
  texture.sample(uv, mip_level: max((pixel * F32(cell_pixels) / 2).log2() - 0.5, 0)).a
}
