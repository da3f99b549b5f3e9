// What each piece looks like when it lies flat. These are drawn once, into textures. The dyes keep
// away from red and blue, which are left to mean charge.
import shading { Rgb, Rgba, Vec2, abs, fract, mix, noise, rgb, round, sin, smoothstep, vec2 }
import /site/src/laundry/garments { Garment }
import /site/src/laundry/shapes { heel, toe }

const cream = rgb(0.72, 0.65, 0.5)
const mustard = rgb(0.55, 0.33, 0.04)
const moss = rgb(0.07, 0.15, 0.07)
const charcoal = rgb(0.06, 0.06, 0.065)
const jade = rgb(0.03, 0.2, 0.16)

pub fn color_at(garment: Garment, at: Vec2) -> Rgba {
  dyed = match garment {
    :wool_scarf => fair_isle(at)
    :silk_scarf => printed_silk(at)
    :cotton_sock => tennis_sock(at)
    :wool_sock => striped_sock(at)
    :polyester_sock => argyle_sock(at)
    :nylon_sock => dotted_sock(at)
    :balloon => rgb(0.62, 0.46, 0.1)
  }

  dyed.with_alpha(coverage(garment, at))
}

fn coverage(garment: Garment, at: Vec2) -> F32 {
  fuzz: F32 = if garment.material == :wool { (noise(at * 2.6) - 0.5) * 0.4 } else { 0 }
  inside = smoothstep(0.08, -0.08, garment.shape.distance(at) + fuzz)
  if garment == :wool_scarf { inside * fringe(at) } else { inside }
}

fn fringe(at: Vec2) -> F32 {
  length = abs(at.x) - 31
  strand = sin(at.y * 6.3 + (noise(at * vec2(0.3, 0.9)) - 0.5) * length * 2 + 1.57)
  mix(1, smoothstep(-0.6, -0.2, strand), smoothstep(0, 0.3, length))
}

// 1 inside a stripe that's `width` wide and centered on zero, and 0 outside it.
fn stripe(x: F32, width: F32) -> F32 { smoothstep(0.06, -0.06, abs(x) - width / 2) }

// The distance from x to the nearest multiple of `period`.
fn repeat(x: F32, period: F32) -> F32 { abs(x - round(x / period) * period) }

// The light and shade of rows of V-shaped stitches, whose columns run along y.
fn knit(at: Vec2, stitch: F32) -> F32 {
  across = repeat(at.x / stitch, 1) * 2
  along = fract(at.y / stitch * 1.3 + across * 0.7)
  0.45 + 0.6 * sin(across * 2.6 + 0.4) * (0.55 + 0.45 * sin(along * 3.14)) + noise(at * 1.7) * 0.18
}

fn fair_isle(at: Vec2) -> Rgb {
  stitch = (at / 0.7).map(round) * 0.7
  diamond = repeat(stitch.x, 8.4) + abs(stitch.y)
  zigzag = abs(stitch.y) - 4.9 - repeat(stitch.x, 2.8) * 0.5
  pattern = moss
    .mix(cream, stripe(diamond - 3.15, 1.2) + stripe(zigzag, 0.8))
    .mix(mustard, stripe(diamond, 3))
  if abs(at.x) > 31 {
    cream * (0.5 + noise(at * vec2(1, 6)) * 0.3)
  } else {
    pattern * knit(vec2(at.y, at.x), 0.7)
  }
}

fn printed_silk(at: Vec2) -> Rgb {
  cell = vec2(repeat(at.x, 4.6), repeat(at.y, 4.6))
  rings = max(stripe(cell.length() - 2.3, 0.16), stripe((cell - 2.3).length() - 2.3, 0.16))
  hem = smoothstep(-1.1, -1, shapes.Shape.scarf.distance(at))
  jade.mix(rgb(0.14, 0.4, 0.32), rings).mix(jade * 0.45, hem)
    * (0.85 + noise(at * vec2(0.2, 7)) * 0.3)
}

// A place on a sock as its knitter sees it: x is across the tube, and y is the distance along it
// from the ankle. The rows fan out around the heel.
fn along_sock(at: Vec2) -> Vec2 {
  offset = at - vec2(1.5, 1.5)
  turn = offset.y.atan2(-offset.x)
  if offset.y < 0 { return offset }
  if turn < 1 { return vec2(-offset.length(), turn * 7) }
  offset.rotate(shading.direction(1)) + vec2(0, 7)
}

// Knits a sock from its pattern, with the cuff, the heel and the toe in a second yarn.
fn sock(at: Vec2, pattern: Rgb, trim: Rgb, stitch: F32) -> Rgb {
  patches = stripe((at - heel - vec2(-3.5, 3.5)).length(), 12)
    + stripe((at - toe - vec2(6, 4)).length(), 15)
  body = pattern.mix(trim, patches) * knit(along_sock(at), stitch)
  body.mix(trim * (0.7 + 0.3 * sin(at.x * 7)), smoothstep(-15.4, -15.6, at.y))
}

fn tennis_sock(at: Vec2) -> Rgb {
  white = rgb(0.66, 0.65, 0.6)
  sock(at, white.mix(jade, stripe(abs(at.y + 11.5) - 1.4, 1.3)), white * 0.8, 0.42)
}

fn striped_sock(at: Vec2) -> Rgb {
  sock(
    at,
    cream.mix(rgb(0.16, 0.11, 0.07), stripe(repeat(along_sock(at).y, 4.6), 2.6)),
    mustard,
    0.8,
  )
}

fn argyle_sock(at: Vec2) -> Rgb {
  tube = along_sock(at)
  (across, along) = (repeat(tube.x, 5), repeat(tube.y * 0.65, 5))
  diamonds = charcoal.mix(rgb(0.24, 0.36, 0.08), stripe(across + along, 5))
  sock(at, diamonds.mix(cream, stripe(across - along, 0.16) * 0.7), charcoal * 2, 0.4)
}

fn dotted_sock(at: Vec2) -> Rgb {
  slanted = at.rotate(vec2(0.7, 0.7))
  dot = stripe(vec2(repeat(slanted.x, 2.8), repeat(slanted.y, 2.8)).length(), 1)
  sock(at, rgb(0.4, 0.29, 0.2).mix(charcoal * 0.6, dot), rgb(0.13, 0.09, 0.07), 0.25)
}
