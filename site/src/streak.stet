// Streaks of light, which show the air and whatever is moving fast.
import gpu
import graphics { RenderPass }
import shading { Quad, Rgb, Vec2, smoothstep }
import ./paint

// It's brightest at its head, and fades and narrows toward its tail.
pub data Streak { tail: Vec2, head: Vec2, radius: F32, color: Rgb }

pub fn draw(edit pass: RenderPass, streaks: [Streak]) {
  pass.draw_quads(
    gpu.Buffer.of(streaks),
    :add,
    streak => Quad.stroke(streak.tail, streak.head, streak.radius),
    (pixel, streak) => {
      distance = paint.distance_to_line(pixel.position_2d(), streak.tail, streak.head)
      width = streak.radius * (0.4 + 0.6 * pixel.uv.x)
      streak.color.with_alpha(smoothstep(width, width * 0.3, distance) * pixel.uv.x * pixel.uv.x)
    },
  )
}
