// A square mesh that's cut to a shape. It serves three jobs: its nodes move, its inner nodes hold
// charge, and its squares are drawn.
import shading { Vec2, vec2 }
import ./shapes { Shape }

pub const spacing: F32 = 2

// A site lies more than this far inside the outline.
pub const site_inset: F32 = 0.5

// The mesh reaches past the outline, which leaves room to draw a soft edge.
const margin: F32 = 2.2

// The side of a brace, in squares.
pub const brace_squares = 4

// The nodes at a square's top left, top right, bottom left and bottom right.
pub type Square = [Size; 4]

// `rest` is where each node is when the piece lies flat. The first `site_count` nodes are inside
// the outline, and are the sites that hold charge. `links` joins the sites that are side by side.
// `braces` are larger squares that overlap, and keep the cloth from being pinched into a knot.
// `nearest_sites` gives each node a site to take its glow and its dampness from.
pub data Lattice {
  rest: List<Vec2>,
  site_count: Size,
  nearest_sites: List<Size>,
  squares: List<Square>,
  braces: List<Square>,
  links: List<(Size, Size)>,
} where site_count > 0 and links.all(((a, b)) => a < site_count and b < site_count)

data Point { column: Int, row: Int }

fn Point.place(self) -> Vec2 { vec2(F32(@column), F32(@row)) * spacing }
fn Point.right(self, steps: Int) -> Point { Point { column: @column + steps, row: @row } }
fn Point.down(self, steps: Int) -> Point { Point { column: @column, row: @row + steps } }
fn Point.is_site(self, shape: Shape) -> Bool { shape.distance(@place()) < -site_inset }

fn Point.corners(self, side: Int) -> [Point; 4] {
  [self, @right(side), @down(side), @right(side).down(side)]
}

pub fn Lattice.new(shape: Shape) -> Lattice {
  top_lefts = covering_squares(shape)
  points = corners_of(top_lefts).sorted_by(point => not point.is_site(shape))

  var nodes = Map<Point, Size>()
  for node, point in points { nodes[point] = node }

  var links = List<(Size, Size)>()
  for node, point in points {
    for neighbor in [point.right(1), point.down(1)] {
      if point.is_site(shape) and neighbor.is_site(shape) and nodes.get(neighbor) is some(other) {
        links.push((node, other))
      }
    }
  }

  rest = points.map(point => point.place())
  site_count = points.count(point => point.is_site(shape))
  Lattice {
    nearest_sites: rest.map(place => nearest(rest[..site_count], place)),
    rest,
    site_count,
    squares: top_lefts.filter_map(point => square_at(nodes, point, 1)),
    braces: points.filter_map(point => square_at(nodes, point, brace_squares)),
    links,
  }
}

// The top left corner of each square that the shape needs.
fn covering_squares(shape: Shape) -> List<Point> {
  reach = shape.size() / (2 * spacing)
  (columns, rows) = (reach.x.to_int_clamped(0, 100), reach.y.to_int_clamped(0, 100))
  var found = List<Point>()
  for column in -columns..columns {
    for row in -rows..rows {
      point = Point { column, row }
      if shape.distance(point.place() + spacing / 2) < margin { found.push(point) }
    }
  }

  found
}

fn corners_of(top_lefts: [Point]) -> List<Point> {
  var seen = Set<Point>(), found = List<Point>()
  for top_left in top_lefts {
    for corner in top_left.corners(1) {
      if not seen.has(corner) { found.push(corner) }
      seen.add(corner)
    }
  }

  found
}

fn square_at(nodes: Map<Point, Size>, top_left: Point, side: Int) -> Square? {
  [a, b, c, d] = top_left.corners(side)
  [try nodes.get(a), try nodes.get(b), try nodes.get(c), try nodes.get(d)]
}

// The site that's nearest to a place on the flat piece.
pub fn Lattice.site_near(self, place: Vec2) -> Size { nearest(@rest[..@site_count], place) }

// Which of the places is nearest to `goal`.
pub fn nearest(places: [Vec2], goal: Vec2) -> Size {
  claim result < places.size or places.is_empty()

  // This is written without vectors, which a browser would have to allocate.
  var best: Size = 0, least = F32.infinity()
  for index, place in places {
    (x, y) = (place.x - goal.x, place.y - goal.y)
    if x * x + y * y < least { (best, least) = (index, x * x + y * y) }
  }

  best
}
