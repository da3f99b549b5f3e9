// How a World begins, and the helpers that write its fields, which can't be in testing/.
import shading { vec2 }
import ./testing/inspecting { sites_of }
import ./testing/playing { give_charge, rub_at, slide }

pub fn charge_sites(edit world: World, sites: [Size], units: Int) {
  for site in sites { give_charge(edit world.ledger, site, units) }
}

pub fn rub_sites(edit world: World, a: Size, b: Size) { _ = world.ledger.rub(a, b) }

pub type Treatment = dry | wet | sewn

// Soaks every site of a piece, or gives each one thread.
pub fn treat(edit world: World, garment: Garment, treatment: Treatment) {
  for site in sites_of(world.pile, garment) {
    if treatment == :wet { world.ledger.set_moisture(site, 100) }
    if treatment == :sewn { world.ledger.add_thread(site) }
  }
}

// Takes hold of a site, even one that's under another piece.
pub fn take_hold(edit world: World, site: Size) {
  world.hands[:mouse] = Hand { at: world.pile.place_of(site), tool: :drag }
  world.pile.pick_up(:mouse, site)
}

pub fn neutralize(edit world: World) { world.ledger = Ledger(world.ledger.sites) }

// From now on it rolls the same dice as another world, and its damp takes the same turns.
pub fn share_luck(edit world: World, other: World) {
  (world.dice, world.seepage) = (other.dice, other.seepage)
}

test "the pieces are laid out apart, and neutral" {
  world = World(1)
  expect world.overlaps.contacts.is_empty()
  expect world.ledger.charges.all(charge => charge == 0)
}

test "Start over gives a fresh table, on a blank film that can't be taken for an earlier one" {
  var world = World(1)
  rub_at(edit world, :balloon, vec2(-22, 30))
  slide(edit world, vec2(-2, -2), 30)
  world.load_demo_film()
  before = copy world.camera
  world.start_over(2)
  serial = world.camera.loaded().serial
  expect before.photograph.count > 0 and world.camera.loaded() == Film(serial)
  expect serial != before.photograph.serial and serial != before.loaded().serial
  expect world == World { ..World(2), camera: world.camera }
}
