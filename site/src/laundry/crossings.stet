// Finds where thread crosses thread, on two pieces or on one, which is seldom right at a site.
import shading { Vec2, vec2 }
import ./cloth { Cloth }
import ./contact { Contact }
import ./patches { Patch, side_of }
import ./pile { Pile }
import ./stitch { Stitch }

// The table is divided into plots this wide, so that only neighboring stitches are compared.
const plot_size: F32 = 2
const plots_in_row = 128

// Rounding can make two wires in one line seem to cut each other, but at different places. They
// cross only if those are within this many centimeters.
const crossing_tolerance: F32 = 0.1

// A stitch as it lies on the table. `level` is its piece's place in the stack.
data Wire { a: Size, b: Size, from: Vec2, to: Vec2, level: Int }

// `contact` has the end of each wire that's nearer to the place.
data Crossing { place: Vec2, contact: Contact }

data Cover { patch: Patch, level: Int }

// The stitches that reach into a plot, and the cloth that lies over them, from the lowest up.
data Plot { wires: List<Wire> = [], covers: List<Cover> = [] }

// For each crossing that has no third piece in between, gives the nearer end of each stitch.
pub fn find(pile: Pile, stitches: [Stitch]) -> List<Contact> {
  sewn = pile.stack.map(garment => stitches.filter(stitch => pile.owners[stitch.a] == garment))
  lowest = sewn.find_where(own => not own.is_empty()) else return []
  highest = sewn.find_last_where(own => not own.is_empty()) else return []

  var plots = Map<Int, Plot>(), found = Set<Contact>()
  for level in lowest..=highest {
    for stitch in sewn[level] {
      (from, to) = (pile.place_of(stitch.a), pile.place_of(stitch.b))
      lay_wire(edit plots, Wire { a: stitch.a, b: stitch.b, from, to, level }, edit found)
    }

    if lowest < level < highest {
      lay_cloth(edit plots, pile.piece(pile.stack[level]).cloth, level)
    }
  }

  found.keys()
}

fn lay_wire(edit plots: Map<Int, Plot>, upper: Wire, edit found: Set<Contact>) {
  for key in plots_around([upper.from, upper.to]) {
    edit plot = plots.get_or_insert(key, Plot {})
    for lower in plot.wires {
      crossing = upper.crossing_over(lower) else continue

      // Two wires may share several plots, but they cross in just one.
      if key_at(crossing.place) == key and not plot.is_covered(lower.level, crossing.place) {
        found.add(crossing.contact)
      }
    }

    plot.wires.push(upper)
  }
}

fn lay_cloth(edit plots: Map<Int, Plot>, cloth: Cloth, level: Int) {
  for square in cloth.mesh.squares {
    patch = cloth.patch(square)
    for key in plots_around(patch.corners) {
      if edit plots.get(key) is some(plot) { plot.covers.push(Cover { patch, level }) }
    }
  }

  // Thread that's buried can't meet any that's laid later, and in a heap that's most of it.
  for key, edit plot in plots {
    corner = corner_of(key)
    shares = [vec2(0, 0), vec2(1, 0), vec2(0, 1), vec2(1, 1)]
    if shares.all(share => plot.is_covered(level - 1, corner + share * plot_size)) {
      plot = Plot { wires: plot.wires.filter(wire => wire.level == level) }
    }
  }
}

fn Plot.is_covered(self, level: Int, place: Vec2) -> Bool {
  @covers.any(cover => cover.level > level and cover.patch.flat_at(place) is not none)
}

// The plots that a box around some places reaches into, with a hair to spare for rounding.
fn plots_around(places: [Vec2]) -> List<Int> {
  var low = places[0], high = places[0], keys = List<Int>()
  for place in places { (low, high) = (low.min(place), high.max(place)) }
  for row in line_of(low.y - 0.01)..=line_of(high.y + 0.01) {
    for column in line_of(low.x - 0.01)..=line_of(high.x + 0.01) { keys.push(key_of(column, row)) }
  }

  keys
}

fn key_of(column: Int, row: Int) -> Int { row * plots_in_row + column }
fn key_at(place: Vec2) -> Int { key_of(line_of(place.x), line_of(place.y)) }

// The top left corner of the plot that has a key.
fn corner_of(key: Int) -> Vec2 {
  (vec2(F32(key % plots_in_row), F32(key / plots_in_row)) - plots_in_row / 2) * plot_size
}

expect corner_of(key_at(vec2(-44.5, 27))) == vec2(-46, 26)

// The row of plots for a y, or the column for an x.
fn line_of(at: F32) -> Int {
  (at / plot_size + plots_in_row / 2).to_int_clamped(0, plots_in_row - 1)
}

// Two wires that share an end are joined already, and don't count as crossing.
fn Wire.crossing_over(self, lower: Wire) -> Crossing? {
  if @has_end(lower.a) or @has_end(lower.b) { return none }
  along_upper = try @share_before(lower)
  along_lower = try lower.share_before(self)
  place = @from.mix(@to, along_upper)
  if (lower.from.mix(lower.to, along_lower) - place).length() > crossing_tolerance { return none }
  Crossing {
    place,
    contact: Contact { upper: @end_by(along_upper), lower: lower.end_by(along_lower) },
  }
}

// How far along a wire the other's line cuts it, from 0 to 1, if it does.
fn Wire.share_before(self, other: Wire) -> F32? {
  (start, end) = (side_of(other.from, other.to, @from), side_of(other.from, other.to, @to))
  if (start < 0) == (end < 0) { none } else { start / (start - end) }
}

fn Wire.has_end(self, site: Size) -> Bool { @a == site or @b == site }

fn Wire.end_by(self, share: F32) -> Size {
  if share < 0.5 { @a } else { @b }
}
