// Finds where one piece lies on another, and where the table is bare.
import shading { Vec2 }
import ./contact { Contact }
import ./crossings
import ./garments { Garment }
import ./pile { Pile }
import ./stitch { Stitch }

// The table is mapped in cells of one centimeter, with some to spare all around.
const columns = 192
const rows = 104
const bare = -1

// `crossings` are where thread lies across thread, and `highest` has the site that's on top in each
// cell.
pub type Overlaps {
  pub readonly contacts: List<Contact>,
  pub readonly crossings: List<Contact>,
  touching: Set<(Garment, Garment)>,
  highest: List<i16>,
}

// Lays the pieces on the map, from the lowest up. Each site touches the one that was last laid in
// its cell, so two pieces don't touch through a third.
pub fn Overlaps.new(pile: Pile, stitches: [Stitch] = []) -> Overlaps {
  var highest = List.filled(columns * rows, i16(bare)), contacts = List<Contact>()
  for garment in pile.stack {
    piece = pile.piece(garment)
    cells = piece.cloth.places[..piece.site_count()].map(cell_at)
    for node, cell in cells {
      if highest[cell] != bare {
        contacts.push(Contact { upper: piece.first_site + node, lower: Int(highest[cell]) })
      }
    }

    for node, cell in cells { cover(edit highest, cell, i16(piece.first_site + node)) }
  }

  crossed = crossings.find(pile, stitches)
  pairs =
    (contacts + crossed).map(contact => (pile.owners[contact.upper], pile.owners[contact.lower]))
  Overlaps { contacts, crossings: crossed, touching: Set.of(pairs), highest }
}

pub fn Overlaps.are_touching(self, a: Garment, b: Garment) -> Bool {
  a == b or @touching.has((a, b)) or @touching.has((b, a))
}

pub fn Overlaps.is_bare(self, place: Vec2) -> Bool { @highest[cell_at(place)] == bare }

// Whether no other piece lies over a site.
pub fn Overlaps.is_exposed(self, pile: Pile, site: Size) -> Bool {
  top = Int(@highest[cell_at(pile.place_of(site))])
  top == bare or pile.owners[top] == pile.owners[site]
}

// The same, in a form that claims can use of any site.
pub spec fn Overlaps.is_on_top(self, pile: Pile, site: Size) -> Bool {
  opaque
  @is_exposed(pile, site) returns _ and @is_exposed(pile, site)
}

fn cell_at(place: Vec2) -> Int {
  column = (place.x + columns / 2).to_int_clamped(1, columns - 2)
  row = (place.y + rows / 2).to_int_clamped(1, rows - 2)
  row * columns + column
}

// Sites are two centimeters apart, so blocks of three by three leave no holes at any angle.
fn cover(edit highest: List<i16>, cell: Int, site: i16) {
  for down in -1..=1 {
    for right in -1..=1 { highest[cell + down * columns + right] = site }
  }
}
