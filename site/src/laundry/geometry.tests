// What lies on what, worked out slowly from the distances between sites. The map of Overlaps is in
// whole centimeters, so it may answer either way for a distance between `near` and `far`.
import shading { Vec2, vec2 }
import ./garments { Garment }
import ./overlaps { Overlaps }
import ./pile { Pile }

const near: F32 = 0.95
const far: F32 = 2.9

fn distance_to(pile: Pile, garments: [Garment], place: Vec2) -> F32 {
  var least: F32 = 1e6
  for garment in garments {
    piece = pile.piece(garment)
    for other in piece.cloth.places[..piece.site_count()] {
      least = min(least, (other - place).length_squared())
    }
  }

  least.sqrt()
}

fn level_of(pile: Pile, site: Size) -> Int {
  pile.stack.find(pile.owners[site]) else panic("every piece is in the stack")
}

fn expect_agrees(is_found: Bool, distance: F32) {
  expect if is_found { distance < far } else { distance > near }
}

pub fn expect_true_map(map: Overlaps, pile: Pile) {
  for site in 0..pile.owners.size {
    (place, level) = (pile.place_of(site), level_of(pile, site))
    expect_agrees(not map.is_exposed(pile, site), distance_to(pile, pile.stack[level + 1..], place))
    lies_on = map.contacts.count(contact => contact.upper == site)
    expect lies_on <= 1
    expect_agrees(lies_on == 1, distance_to(pile, pile.stack[..level], place))
  }

  var touching = Set<(Garment, Garment)>()
  for contact in map.contacts {
    place = pile.place_of(contact.upper)
    (low, high) = (level_of(pile, contact.lower), level_of(pile, contact.upper))
    expect low < high and (pile.place_of(contact.lower) - place).length() < far
    expect distance_to(pile, pile.stack[low + 1..high], place) > near
    touching.add((pile.stack[low], pile.stack[high]))
    touching.add((pile.stack[high], pile.stack[low]))
  }

  // Crossed threads touch somewhere between their sites.
  for crossing in map.crossings {
    (low, high) = (level_of(pile, crossing.lower), level_of(pile, crossing.upper))
    expect low < high
    expect (pile.place_of(crossing.lower) - pile.place_of(crossing.upper)).length() < far
    touching.add((pile.stack[low], pile.stack[high]))
    touching.add((pile.stack[high], pile.stack[low]))
  }

  for a in Garment.all {
    for b in Garment.all {
      expect map.are_touching(a, b) == (a == b or touching.has((a, b)))
    }
  }

  for x in -90..=90 by 6 {
    for y in -45..=45 by 6 {
      place = vec2(F32(x), F32(y))
      expect_agrees(not map.is_bare(place), distance_to(pile, pile.stack, place))
    }
  }
}
