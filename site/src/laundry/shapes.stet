// The outlines of the pieces as they lie flat. The same functions cut the cloth on the CPU and draw
// its edge on the GPU. Lengths are in centimeters, with y running down.
import shading { Vec2, abs, mix, saturate, smoothstep, vec2 }

// A shape fits in a box of this size around the origin, with a margin to spare. `stiffness` is how
// strongly the whole piece springs back to its shape, and `glide` is the share of its speed that it
// keeps from one step to the next. The table holds on to a node that would move less than
// `friction` in a step, which is how cloth keeps its curves.
pub table Shape | width: F32 | height: F32 | stiffness: F32 | glide: F32 | friction: F32 {
  sock          | 36         | 48          | 0.012          | 0.45       | 0.04
  scarf         | 80         | 24          | 0.0015         | 0.45       | 0.06
  balloon       | 32         | 40          | 0.9            | 0.9        | 0.03
}

pub fn Shape.size(self) -> Vec2 { vec2(@width, @height) }

// Where the tag is sewn on, and a place a little way in from there.
pub fn Shape.tag_seam(self) -> (Vec2, Vec2) {
  match self {
    :sock => (vec2(-6, -18), vec2(-6, -14))
    :scarf => (vec2(-24, 6), vec2(-24, 2))
    :balloon => (vec2(0, 14), vec2(0, 10))
  }
}

// The distance to the outline, which is negative inside it.
pub fn Shape.distance(self, at: Vec2) -> F32 {
  match self {
    :sock => sock_distance(at)
    :scarf => box_distance(at, vec2(35, 7))
    :balloon => balloon_distance(at)
  }
}

pub const heel = vec2(-6.4, 6)
pub const toe = vec2(8, 14)
pub const balloon_center = vec2(0, -3)
pub const balloon_radius: F32 = 12.5

fn sock_distance(at: Vec2) -> F32 {
  leg = box_distance(at - vec2(-6, -8), vec2(4.8, 11)) - 0.7
  foot = line_distance(at, heel + vec2(2, 0), toe) - 5
  blend(min(leg, (at - heel).length() - 5.6), foot, 2)
}

fn balloon_distance(at: Vec2) -> F32 {
  offset = at - balloon_center
  narrowing = 1 + 0.2 * smoothstep(0, 16, offset.y)
  lengthening: F32 = if offset.y > 0 { 0.79 } else { 1 }
  body = (offset * vec2(narrowing, lengthening)).length() - balloon_radius
  knot = max(abs(at.x) - 0.4 - (at.y - 12.8) * 0.55, abs(at.y - 13.8) - 1.3)
  min(body, knot)
}

pub fn box_distance(at: Vec2, half_size: Vec2) -> F32 {
  beyond = at.abs() - half_size
  beyond.max(Vec2.zero()).length() + min(max(beyond.x, beyond.y), 0)
}

pub fn line_distance(at: Vec2, from: Vec2, to: Vec2) -> F32 {
  along = saturate((at - from).dot(to - from) / max((to - from).length_squared(), 0.000001))
  (at - from.mix(to, along)).length()
}

// Joins two outlines, and rounds the corner where they meet.
fn blend(a: F32, b: F32, radius: F32) -> F32 {
  share = saturate(0.5 + 0.5 * (b - a) / radius)
  mix(b, a, share) - radius * share * (1 - share)
}

expect Shape.sock.distance(toe) < -4
expect Shape.sock.distance(vec2(8, -10)) > 4
expect Shape.scarf.distance(vec2(0, 9)) == 2
expect Shape.balloon.distance(balloon_center) == -balloon_radius
