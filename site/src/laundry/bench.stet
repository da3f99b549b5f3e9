// The table that the laundry lies on. Places on it are in centimeters from its center.
import shading { Vec2, vec2 }

pub const size = vec2(180, 92)

// An earthed steel ball hangs here, high enough for the laundry to slide under it.
pub const ball = vec2(2, -33)
pub const ball_radius: F32 = 3.6

// `uv` runs from (0, 0) at the table's top left corner to (1, 1).
pub fn to_uv(place: Vec2) -> Vec2 { place / size + 0.5 }
pub fn from_uv(uv: Vec2) -> Vec2 { (uv - 0.5) * size }

// The nearest place that's on the table.
pub fn keep_on(place: Vec2) -> Vec2 { place.max(size * -0.5).min(size * 0.5) }
