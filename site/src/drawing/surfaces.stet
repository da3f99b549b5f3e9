// How the surface of a piece takes the light: its folds, its water and the glow of its charge.
import shading {
  Rgb, Vec2, Vec3, floor, fract, gray, noise, rgb, saturate, sin, smoothstep, sqrt, vec2, vec3,
}
import /site/src/laundry/shapes { Shape, balloon_radius }
import ./field { Field }
import ./specks
import ./tabletop { lamplight }

const toward_lamp = vec3(-0.42, -0.55, 0.72)

// A point that's at `at` on the table, and at `flat` on the flat piece. `charge` runs from -1 to 1,
// and `wetness` from 0 to 1.
pub data Surface { at: Vec2, flat: Vec2, bunching: Vec2, charge: F32, wetness: F32 }

pub fn Surface.color(self, dye: Rgb, shape: Shape, center: Vec2, field: Field) -> Rgb {
  dry = if shape == :balloon { @shade_balloon(dye, center) } else { @shade_cloth(dye, shape) }
  shaded = @add_water(dry)

  // The lamp is dimmed where there's charge, so that the glow keeps its own color.
  dimming = 1 - 0.92 * smoothstep(-0.03, 0.26, @charge.abs())
  glow = specks.color_of(@charge) * (@charge.abs() * (0.03 + sqrt(shaded.g) * 0.33))

  // A thread of light along the edge keeps a dark piece from melting into the table.
  rim = (glow * 2 + (1 - dimming) * 0.012) * smoothstep(-0.7, 0, shape.distance(@flat))
  shaded * (field.flash_at(@at) * 0.5 + lamplight(@at) * 0.55 * dimming) + glow + rim
}

// Water darkens the cloth, and stands on it in drops that shrink as it dries.
fn Surface.add_water(self, dry: Rgb) -> Rgb {
  stain = smoothstep(0, 0.14, @wetness * (0.4 + noise(@flat * 0.8)))
  cells = @flat.rotate(vec2(0.36, 0.2))
  luck = noise(cells.map(floor) * 7)
  offset = cells.map(fract) - 0.3 - vec2(fract(luck * 17), fract(luck * 61)) * 0.4
  across_drop = offset / (0.001 + 0.3 * luck * sqrt(saturate(@wetness)))
  drop = smoothstep(1, 0.8, across_drop.length())
  glint = smoothstep(0.5, 0.1, (across_drop + 0.3).length())
  dry.mix(dry * rgb(0.26, 0.34, 0.38) + rgb(0.05, 0.09, 0.1) * drop + glint * 0.9, stain)
}

// Cloth that's bunched up rises in folds across the direction of the squeeze. It also has a few
// soft creases, which shift as it slides, and darkens where it rolls over at the edge.
fn Surface.shade_cloth(self, dye: Rgb, shape: Shape) -> Rgb {
  wander = noise(@flat * 0.17 + @at * 0.025) * 7
  depth = (@bunching * 3.5).map(saturate)
  folds = sin(@flat.x * 1.3 + wander) * depth.x + sin(@flat.y * 1.3 + wander) * depth.y
  creases = sin(@flat.x * 0.45 + @flat.y * 0.6 + wander) * 0.2
  roll = 0.45 + 0.55 * smoothstep(0.3, -2, shape.distance(@flat))
  dye * (max(1 + folds * 0.7 + creases, 0.15) * roll)
}

fn Surface.shade_balloon(self, dye: Rgb, center: Vec2) -> Rgb {
  rim = saturate(1 + Shape.balloon.distance(@flat) / balloon_radius)
  offset = (@at - center) / balloon_radius
  slope = offset.mix(offset.normalize_or_zero() * rim, smoothstep(0.2, 0.9, rim))
  normal = Vec3.of(slope, sqrt(saturate(1 - slope.length_squared())))
  facing = saturate(normal.dot(toward_lamp))
  gleam = smoothstep(0.982, 0.992, facing) * 1.1 + facing.powi(14) * 0.22
  dye * (0.16 + facing * 0.75 + rim.powi(9) * 0.3) + gray(gleam)
}
