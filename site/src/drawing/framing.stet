// How the table is fitted into the canvas.
import shading { Camera2d, Vec2, vec2 }
import /site/src/laundry/bench

const border: F32 = 3

// On a canvas that's taller than it's wide, the table is given a quarter turn so that it fills it.
// `extent` is how much the canvas shows, along the table's own length and width.
pub data Framing { extent: Vec2, is_turned: Bool }

pub fn Framing.new(width: F32, height: F32) -> Framing {
  canvas = vec2(max(width, height), min(width, height)).max(vec2(1, 1))
  scale = ((bench.size + border) / canvas).max_abs_component()
  Framing { extent: canvas * scale, is_turned: height > width }
}

pub fn Framing.camera(self) -> Camera2d { Camera2d { top_left: @extent * -0.5, size: @extent } }

// The point of the camera's picture that shows at a point of the canvas. Both run from 0 to 1.
pub fn Framing.unturn(self, uv: Vec2) -> Vec2 {
  if @is_turned { vec2(uv.y, 1 - uv.x) } else { uv }
}

// The direction on the table that runs across the screen.
pub fn Framing.right(self) -> Vec2 {
  if @is_turned { vec2(0, -1) } else { vec2(1, 0) }
}

pub fn Framing.to_table(self, uv: Vec2) -> Vec2 { (@unturn(uv) - 0.5) * @extent }

pub fn Framing.to_canvas(self, place: Vec2) -> Vec2 {
  uv = place / @extent + 0.5
  if @is_turned { vec2(1 - uv.y, uv.x) } else { uv }
}

test "the whole table shows on any canvas, and a touch finds the place that's shown" (
  width: u8,
  height: u8,
) {
  fitted = Framing(F32(width), F32(height))
  corner = bench.size * vec2(0.5, -0.5)
  uv = fitted.to_canvas(corner)
  expect 0 < uv.x < 1 and 0 < uv.y < 1
  expect (fitted.to_table(uv) - corner).length() < 0.01
}
