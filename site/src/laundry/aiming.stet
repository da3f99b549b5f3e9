// What's under a hand. Drag, Sew and Wash all ask `spot_at`, so they agree on the piece.
import shading { Vec2 }
import ./garments { Garment }
import ./lattice
import ./pile { Piece, Pile }

// From bare table, a hand finds no cloth that's farther off than this, in centimeters.
const slack: F32 = 2.5

// It feels for cloth in steps of this length. The last is short of the slack, since wool's edge is
// fuzzy.
const feeler_step: F32 = 0.25

// It feels toward the nearest site, unless that's this far off. Sites lie inside a piece's edge.
const site_range: F32 = slack + lattice.site_inset

// The cloth that a hand has found from `place` on the table. It's at `flat` when its piece lies
// flat.
pub data Spot { garment: Garment, place: Vec2, flat: Vec2 }

// The cloth that shows where a hand is. On bare table, it's the first that shows on the way to the
// nearest site.
pub fn spot_at(pile: Pile, place: Vec2) -> Spot? {
  if top_at(pile, place) is some((garment, flat)) { return Spot { garment, place, flat } }
  offsets = pile.pieces.map(piece => pile.place_of(nearest_site(piece, place)) - place)
  way = try offsets.min_by(offset => offset.length())
  if way.length() >= site_range { return none }
  var distance = feeler_step
  while distance < slack {
    if top_at(pile, place + way.normalize_or_zero() * distance) is some((garment, flat)) {
      return Spot { garment, place, flat }
    }

    distance += feeler_step
  }

  none
}

// Drag holds the site that's nearest on the table, so that the piece jumps least as it comes to the
// hand. On a fold, that may be on a layer beneath.
pub fn Spot.site_to_hold(self, pile: Pile) -> Size { nearest_site(pile.piece(@garment), @place) }

// Sew takes the site that's nearest along the cloth, so that a seam stays on the layer that shows.
pub fn Spot.site_to_sew(self, pile: Pile) -> Size { pile.site_of(@garment, @flat) }

// The piece that shows at a place, and where that is on the flat piece.
fn top_at(pile: Pile, place: Vec2) -> (Garment, Vec2)? {
  for garment in reverse pile.stack {
    if pile.piece(garment).cloth.flat_at(place) is some(flat) { return (garment, flat) }
  }

  none
}

fn nearest_site(piece: Piece, place: Vec2) -> Size {
  piece.first_site + lattice.nearest(piece.cloth.places[..piece.site_count()], place)
}
