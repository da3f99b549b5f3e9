// Finds where one piece lies directly on another.
import shading { Vec2 }
import ./pile { Pile }

// The table is mapped in cells of one centimeter, with some to spare all around.
const columns = 192
const rows = 104
const bare = -1

pub data Contact { upper: Size, lower: Size }

// Lays the pieces on a map of the table, from the lowest up. Each site touches the one that was
// last laid in its cell, so two pieces don't touch through a third.
pub fn find(pile: Pile) -> List<Contact> {
  var highest = List.filled(columns * rows, i16(bare)), found = List<Contact>()
  for garment in pile.stack {
    piece = pile.piece(garment)
    cells = piece.cloth.places[..piece.site_count()].map(cell_at)
    for node, cell in cells {
      if highest[cell] != bare {
        found.push(Contact { upper: piece.first_site + node, lower: Int(highest[cell]) })
      }
    }

    for node, cell in cells { cover(edit highest, cell, i16(piece.first_site + node)) }
  }

  found
}

fn cell_at(place: Vec2) -> Int {
  column = (place.x + columns / 2).to_int_clamped(1, columns - 2)
  row = (place.y + rows / 2).to_int_clamped(1, rows - 2)
  row * columns + column
}

// Sites are two centimeters apart, so blocks of three by three leave no holes at any angle.
fn cover(edit highest: List<i16>, cell: Int, site: i16) {
  for down in -1..=1 {
    for right in -1..=1 { highest[cell + down * columns + right] = site }
  }
}
