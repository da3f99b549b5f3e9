// What lies on what, worked out slowly from the distances between sites. The map of Overlaps is in
// whole centimeters, so it may answer either way for a distance between `near` and `far`.
import shading { Vec2, vec2 }
import /site/src/laundry/garments { Garment }
import /site/src/laundry/overlaps { Overlaps }
import /site/src/laundry/pile { Piece, Pile }

const near: F32 = 0.95
const far: F32 = 2.9

fn distance_to(pile: Pile, garments: [Garment], place: Vec2) -> F32 {
  var least: F32 = 1e6
  for garment in garments {
    piece = pile.piece(garment)
    for other in piece.cloth.places[..piece.site_count()] {
      least = min(least, (other - place).length_squared())
    }
  }

  least.sqrt()
}

fn level_of(pile: Pile, site: Size) -> Int {
  pile.stack.find(pile.owners[site]) else panic("every piece is in the stack")
}

fn expect_agrees(is_found: Bool, distance: F32) {
  expect if is_found { distance < far } else { distance > near }
}

pub fn expect_true_map(map: Overlaps, pile: Pile) {
  for site in 0..pile.owners.size {
    (place, level) = (pile.place_of(site), level_of(pile, site))
    expect_agrees(not map.is_exposed(pile, site), distance_to(pile, pile.stack[level + 1..], place))
    lies_on = map.contacts.count(contact => contact.upper == site)
    expect lies_on <= 1
    expect_agrees(lies_on == 1, distance_to(pile, pile.stack[..level], place))
  }

  var touching = Set<(Garment, Garment)>()
  for contact in map.contacts {
    place = pile.place_of(contact.upper)
    (low, high) = (level_of(pile, contact.lower), level_of(pile, contact.upper))
    expect low < high and (pile.place_of(contact.lower) - place).length() < far
    expect distance_to(pile, pile.stack[low + 1..high], place) > near
    touching.add((pile.stack[low], pile.stack[high]))
    touching.add((pile.stack[high], pile.stack[low]))
  }

  // Crossed threads touch somewhere between their sites, and may be on one piece.
  for crossing in map.crossings {
    (low, high) = (level_of(pile, crossing.lower), level_of(pile, crossing.upper))
    expect low <= high and crossing.lower != crossing.upper
    expect (pile.place_of(crossing.lower) - pile.place_of(crossing.upper)).length() < far
    touching.add((pile.stack[low], pile.stack[high]))
    touching.add((pile.stack[high], pile.stack[low]))
  }

  for a in Garment.all {
    for b in Garment.all {
      expect map.are_touching(a, b) == (a == b or touching.has((a, b)))
    }
  }

  for x in -90..=90 by 6 {
    for y in -45..=45 by 6 {
      place = vec2(F32(x), F32(y))
      expect_agrees(not map.is_bare(place), distance_to(pile, pile.stack, place))
    }
  }
}

// Dots all over the cloth that's within 3 centimeters of a place, the nearest first. Each is
// carried from the flat piece to the table on its triangle, as it is in the picture.
fn dots_around(piece: Piece, place: Vec2) -> List<Vec2> {
  var dots = List<Vec2>()
  for square in piece.cloth.mesh.squares {
    [a, b, c, d] = square.map(node => piece.cloth.places[node]) else panic("there are four corners")
    if [a, b, c, d].all(corner => (corner - place).length() > 6) { continue }
    for index in 0..256 {
      (x, y) = ((F32(index % 16) + 0.5) / 16, (F32(index / 16) + 0.5) / 16)
      dot = if x + y < 1 {
        a + (b - a) * x + (c - a) * y
      } else {
        d + (c - d) * (1 - x) + (b - d) * (1 - y)
      }

      flat = piece.cloth.mesh.rest[square[0]] + vec2(x, y) * 2
      if (dot - place).length() < 3 and piece.garment.shape.distance(flat) < 0 { dots.push(dot) }
    }
  }

  dots.sorted_by(dot => ((dot - place).length() * 100).to_int_clamped(0, 300))
}

// Whether there's cloth on every side of a place, to about half a centimeter.
fn do_cover(dots: [Vec2], place: Vec2) -> Bool {
  ring = List.filled_by(8, turn => place + shading.direction(F32(turn) * 0.7854) * 0.35)
  ring.all(point => dots.any(dot => (dot - point).length() < 0.15))
}

// The pieces that a hand may find: those that show within half a centimeter of it, or within 2.5
// where the table is bare. None is among them unless there's cloth within half a centimeter.
pub fn fair_finds(pile: Pile, place: Vec2) -> List<Garment?> {
  layers = pile.stack.map(garment => dots_around(pile.piece(garment), place))
  limit: F32 = if layers.any(dots => do_cover(dots, place)) { 0.5 } else { 2.5 }
  var finds = List<Garment?>()
  for level, dots in layers {
    shows = dots.any(
      dot => (dot - place).length() <= limit
        and not layers[level + 1..].any(above => do_cover(above, dot))
    )
    if shows { finds.push(pile.stack[level]) }
  }

  if layers.all(dots => dots.all(dot => (dot - place).length() > 0.5)) { finds.push(none) }
  finds
}
