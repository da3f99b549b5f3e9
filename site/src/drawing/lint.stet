// Lint on the table. Each fiber swings to lie along the electric field, and so makes it visible.
import gpu
import graphics { Fragment, RenderPass }
import shading { Quad, Rgba, Vec2, abs, gray, sin, smoothstep, vec2 }
import /site/src/dice { Dice }
import /site/src/laundry/bench
import ./field { Field }

// `heading` is the way that a fiber lies when there's no field.
pub data Fiber { at: Vec2, heading: Vec2, length: F32 }

pub fn scatter() -> gpu.Buffer<Fiber> {
  var dice = Dice(1), fibers = List<Fiber>()
  for _ in 0..7000 {
    at = (vec2(dice.roll(), dice.roll()) - 0.5) * (bench.size - 4)
    fibers.push(Fiber { at, heading: dice.heading(), length: dice.between(0.5, 1.3) })
  }

  gpu.Buffer.of(fibers)
}

pub fn draw(edit pass: RenderPass, fibers: gpu.Buffer<Fiber>, field: Field) {
  pass.draw_quads(
    fibers,
    :add,
    fiber => fiber.quad(field),
    (pixel, fiber) => fiber.color_at(pixel, field),
  )
}

// How far a field of this strength has pulled a fiber straight, from 0 to 1.
fn tautness(push: Vec2) -> F32 { push.length() / (push.length() + 0.12) }

fn Fiber.quad(self, field: Field) -> Quad {
  push = field.push_at(@at)
  nearer_way = push.normalize_or_zero() * (if push.dot(@heading) < 0 { -1 } else { 1 })
  along = @heading.mix(nearer_way, smoothstep(0, 0.5, tautness(push))).normalize_or_zero()
  Quad {
    center: @at,
    across: along * (@length * (0.5 + tautness(push))),
    down: along.perpendicular() * 0.3,
  }
}

fn Fiber.color_at(self, pixel: Fragment, field: Field) -> Rgba {
  (taut, glow) = (tautness(field.push_at(@at)), field.glow_at(@at))
  arch = sin(pixel.uv.x * 3.14)
  off_center = abs(pixel.uv.y - 0.5 - (arch - 0.5) * 0.5 * (1 - taut))
  light = gray(0.003 + taut * taut * 0.008) + glow / (glow.r + glow.b + 1.5) * 0.11
  light.with_alpha(smoothstep(0.25, 0, off_center) * arch * @length)
}
