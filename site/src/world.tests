// The helpers that write a World's fields, and so can't be in testing/.
import ./testing/inspecting { sites_of }
import ./testing/playing { give_charge }

pub fn charge_sites(edit world: World, sites: [Size], units: Int) {
  for site in sites { give_charge(edit world.ledger, site, units) }
}

pub fn rub_sites(edit world: World, a: Size, b: Size) { _ = world.ledger.rub(a, b) }

pub type Treatment = dry | wet | sewn

// Soaks every site of a piece, or gives each one thread.
pub fn treat(edit world: World, garment: Garment, treatment: Treatment) {
  for site in sites_of(world.pile, garment) {
    if treatment == :wet { world.ledger.set_moisture(site, 100) }
    if treatment == :sewn { world.ledger.add_thread(site) }
  }
}

// Takes hold of a site, even one that's under another piece.
pub fn take_hold(edit world: World, site: Size) {
  world.hands[:mouse] = Hand { at: world.pile.place_of(site), tool: :drag }
  world.pile.pick_up(:mouse, site)
}

pub fn neutralize(edit world: World) { world.ledger = Ledger(world.ledger.sites) }

// From now on it rolls the same dice as another world, and its damp takes the same turns.
pub fn share_luck(edit world: World, other: World) {
  (world.dice, world.seepage) = (other.dice, other.seepage)
}

test "the pieces are laid out apart, and neutral" {
  world = World(1)
  expect world.overlaps.contacts.is_empty()
  expect world.ledger.charges.all(charge => charge == 0)
}
