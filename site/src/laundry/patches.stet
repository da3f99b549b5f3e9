// Where a piece's cloth is on the table, to the same outline that the picture shows.
import shading { Vec2, vec2 }
import ./lattice { spacing }
import ./shapes { Shape }

// A square of a piece's mesh as it lies on the table. `flat` is its top left on the flat piece.
pub data Patch { corners: [Vec2; 4], flat: Vec2, shape: Shape }

// Where a place is on the flat piece, if it's in one of the square's two triangles and inside the
// piece's outline.
pub fn Patch.flat_at(self, place: Vec2) -> Vec2? {
  [a, b, c, d] = @corners
  shares = shares_in(a, b, c, place) else (shares_in(d, c, b, place).map(back => back * -1 + 1))
  flat = @flat + (try shares) * spacing
  if @shape.distance(flat) < 0 { flat } else { none }
}

// How far a place is from a triangle's first corner toward each of the others, if it's inside.
fn shares_in(a: Vec2, b: Vec2, c: Vec2, place: Vec2) -> Vec2? {
  area = side_of(a, b, c)
  (to_b, to_c) = (side_of(a, place, c) / area, side_of(a, b, place) / area)
  if to_b >= 0 and to_c >= 0 and to_b + to_c <= 1 { vec2(to_b, to_c) } else { none }
}

// Twice a triangle's area, whose sign says which side of a line a place is on. It's written without
// vectors, which a browser would have to allocate.
pub fn side_of(from: Vec2, to: Vec2, place: Vec2) -> F32 {
  (to.x - from.x) * (place.y - from.y) - (to.y - from.y) * (place.x - from.x)
}
