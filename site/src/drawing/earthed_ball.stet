// Draws the steel ball that hangs over the table, and the brass arm that joins it to the ground.
import gpu
import graphics { RenderPass }
import shading { Quad, Rgb, Rgba, Vec2, abs, black, gray, rgb, saturate, smoothstep, vec2 }
import /site/src/laundry/bench { ball, ball_radius }
import /site/src/laundry/shapes { box_distance, line_distance }
import ./field { Field }
import ./tabletop { brass }

const foot = vec2(ball.x, bench.size.y / -2)

pub fn draw(edit pass: RenderPass, field: Field) {
  around = Quad.stroke(foot, ball, ball_radius + 4)
  pass.draw_quads(
    gpu.Buffer.of([around]),
    :premultiplied,
    quad => quad,
    (pixel, _) => color_at(pixel.position_2d(), field),
  )
}

fn color_at(at: Vec2, field: Field) -> Rgba {
  shadow =
    black.with_alpha(smoothstep(1.5, -1.5, (at - ball - vec2(1.4, 2)).length() - ball_radius) * 0.7)
  arm = min(line_distance(at, foot, ball) - 0.55, box_distance(at - foot, vec2(3, 0.6)) - 0.4)
  arm_color = brass * (0.07 + 0.4 * smoothstep(0.6, 0, abs(at.x - foot.x + 0.2)))
  shadow
    .mix(arm_color.opaque(), smoothstep(0.1, -0.1, arm))
    .mix(steel_at(at, field).opaque(), smoothstep(0.1, -0.1, (at - ball).length() - ball_radius))
}

// The ball is a mirror, so its rim shows the glow of whatever lies on that side of it.
fn steel_at(at: Vec2, field: Field) -> Rgb {
  offset = (at - ball) / ball_radius
  rim = saturate(offset.length()).powi(5)
  from_gleam = (offset - vec2(-0.3, -0.4)).length()
  lamp = gray(smoothstep(0.22, 0.1, from_gleam) * 1.6)
    + rgb(0.3, 0.33, 0.38) * smoothstep(1.2, 0, from_gleam).powi(2)
  lamp + 0.012 + (field.glow_at(ball + offset * 14) * 0.08 + 0.1) * rim + field.flash_at(at) * 0.15
}
