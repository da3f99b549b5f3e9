// What's where on the table, for tests of the world that need no page.
import shading { Vec2 }
import /site/src/hand { HandId }
import /site/src/laundry/garments { Garment }
import /site/src/laundry/overlaps { Overlaps }
import /site/src/laundry/pile { Pile }
import /site/src/laundry/stitch { Stitch }
import /site/src/world { World }

pub fn middle_of(world: World, garment: Garment) -> Vec2 {
  world.pile.piece(garment).cloth.center()
}

// Where the spot that a hand holds lies on the table.
pub fn held_spot(world: World, id: HandId) -> Vec2 {
  hold = world.pile.holds[id]
  world.pile.piece(hold.garment).cloth.places[hold.grip.node]
}

pub fn sites_of(pile: Pile, garment: Garment) -> List<Size> {
  piece = pile.piece(garment)
  List.filled_by(piece.site_count(), node => Size(piece.first_site + node))
}

// The site of a piece that's nearest to a place on the table.
pub fn site_by(pile: Pile, garment: Garment, place: Vec2) -> Size {
  sites_of(pile, garment).min_by(site => (pile.place_of(site) - place).length())
    else panic("a piece has sites")
}

// Where one of a piece's sites lies, for any generated number.
pub fn place_on(world: World, garment: Garment, node: u8) -> Vec2 {
  sites = sites_of(world.pile, garment)
  world.pile.place_of(sites[node % sites.size])
}

// The picture has 1.5 centimeters to spare around the table.
pub fn is_in_view(place: Vec2) -> Bool { place.x.abs() < 91.5 and place.y.abs() < 47.5 }

pub fn charge_at(world: World, sites: [Size]) -> Int {
  sites.sum(site => world.ledger.charges[site])
}

// The sites of a piece that have thread.
pub fn thread_on(world: World, garment: Garment) -> List<Size> {
  sites_of(world.pile, garment).filter(site => world.ledger.sites[site].has_thread)
}

pub fn places_of(world: World, sites: [Size]) -> List<Vec2> {
  sites.map(site => world.pile.place_of(site))
}

pub fn stitches_on(world: World, garment: Garment) -> List<Stitch> {
  world.embroidery.stitches.filter(stitch => world.pile.owners[stitch.a] == garment)
}

// The sites of each run of stitches that hangs together.
pub fn seams_on(world: World, garment: Garment) -> List<List<Size>> {
  var seams = List<List<Size>>()
  for stitch in stitches_on(world, garment) {
    joined = seams.filter(seam => seam.has(stitch.a) or seam.has(stitch.b))
    seams.retain(seam => not joined.has(seam))
    seams.push(Set.of(joined.flat_map(seam => seam) + [stitch.a, stitch.b]).keys())
  }

  seams
}

pub fn expect_fresh_map(world: World) {
  expect world.overlaps == Overlaps(world.pile, stitches: world.embroidery.stitches)
}

// Expects a piece to have the same charge, damp and thread on two tables.
pub fn expect_alike(world: World, other: World, garment: Garment) {
  for site in sites_of(world.pile, garment) {
    expect world.ledger.sites[site] == other.ledger.sites[site]
    expect world.ledger.charges[site] == other.ledger.charges[site]
  }

  expect stitches_on(world, garment) == stitches_on(other, garment)
}

pub fn expect_as_new(world: World, garment: Garment) {
  fresh = World(1)
  expect_alike(world, fresh, garment)
  expect world.pile.piece(garment) == fresh.pile.piece(garment)
}
