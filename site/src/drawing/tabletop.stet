// The slate table and the lamp over it.
import shading { Rgb, Vec2, abs, noise, rgb, smoothstep, vec2 }
import /site/src/laundry/bench
import /site/src/laundry/shapes { box_distance }
import ./field { Field }

// This is the page's own background, so that the canvas has no visible edge.
const room = rgb(0.0015, 0.0018, 0.003)
const slate = rgb(0.0062, 0.0072, 0.011)
pub const brass = rgb(0.75, 0.5, 0.19)

// How much of the lamp's light reaches a place.
pub fn lamplight(at: Vec2) -> F32 {
  1 / (1 + ((at - vec2(-8, -10)) / vec2(105, 75)).length_squared())
}

fn edge_distance(at: Vec2) -> F32 { box_distance(at, bench.size / 2 - 3) - 3 }

pub fn color_at(at: Vec2, field: Field) -> Rgb {
  grain = 0.7 + noise(at * vec2(0.06, 0.5)) * 0.25 + noise(at.rotate(vec2(2.4, 1.7))) * 0.35
  surface = slate * (field.glow_at(at) * 0.45 + field.flash_at(at) * 7 + lamplight(at)) * grain
  in_frame(surface, at)
}

// The black paper that the photograph is printed on.
pub fn mount_at(at: Vec2) -> Rgb { in_frame(shading.black, at) }

fn in_frame(surface: Rgb, at: Vec2) -> Rgb {
  outside = edge_distance(at)
  inlay = brass * (smoothstep(0.22, 0.04, abs(outside)) * lamplight(at) * 0.12)
  surface.mix(room, smoothstep(-0.1, 0.1, outside)) + inlay
}
