import /site/src/playing { draw_with, pass_time, put_down, sites_of }
import /site/src/world { World, charge_sites }

// Draws the needle between two places on the flat piece.
fn sew_on(edit world: World, garment: Garment, from: Vec2, to: Vec2) {
  cloth = world.pile.piece(garment).cloth
  ends = [from, to].map(flat => cloth.places[cloth.mesh.site_near(flat)])
  draw_with(edit world, :needle, ends[0], ends[1], 1)
}

fn thread_on(world: World, garment: Garment) -> List<Size> {
  sites_of(world.pile, garment).filter(site => world.ledger.sites[site].has_thread)
}

fn charge_at(world: World, sites: [Size]) -> Int { sites.sum(site => world.ledger.charges[site]) }

test "charge races from one thread into another that crosses it between two sites" {
  var world = World(1)
  sew_on(edit world, :wool_scarf, vec2(-30, -6), vec2(-18, 6))
  first = thread_on(world, :wool_scarf)
  sew_on(edit world, :wool_scarf, vec2(-28, 6), vec2(-16, -6))
  charge_sites(edit world, first, 6)
  expect charge_at(world, first) == 42
  pass_time(edit world, 5)
  expect 18 <= charge_at(world, first) <= 24
}

test "charge races from a scarf's thread into the thread of a sock that lies across it" {
  var world = World(1)
  sew_on(edit world, :wool_scarf, vec2(-30, 0), vec2(0, 0))
  sew_on(edit world, :wool_sock, vec2(-6, -18), vec2(-6, 6))
  put_down(edit world, :wool_sock, vec2(-62, 30))
  charge_sites(edit world, thread_on(world, :wool_scarf), 6)
  pass_time(edit world, 10)

  // The sock has 13 of the 29 sites that share the 96 units.
  expect 13 * 3 <= world.charge_on(:wool_sock) <= 13 * 4
}
