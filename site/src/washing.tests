// Washing one piece, on the world without a page.
import shading { Vec2, vec2 }
import ./charge/thread { Stitch }
import ./laundry/garments { Garment }
import ./playing { draw_with, let_go, middle_of, pass_time, rub_all, sites_of, slide }
import ./rules/ledger { Tally }
import ./world { World, charge_sites }

fn wash_at(edit world: World, place: Vec2) {
  world.press(:mouse, place, :wash)
  let_go(edit world)
}

fn wash(edit world: World, garment: Garment) { wash_at(edit world, middle_of(world, garment)) }

// Takes the balloon from its starting place, and rubs it at another.
fn rub_balloon(edit world: World, place: Vec2 = vec2(-22, 30)) {
  world.press(:mouse, vec2(-2, 0), :fingers)
  rub_all(edit world, [(:mouse, place)])
}

fn stitches_on(world: World, garment: Garment) -> List<Stitch> {
  world.embroidery.stitches.filter(stitch => world.pile.owners[stitch.a] == garment)
}

// Expects a piece to have the same charge, damp and thread on two tables.
fn expect_alike(world: World, other: World, garment: Garment) {
  for site in sites_of(world.pile, garment) {
    expect world.ledger.sites[site] == other.ledger.sites[site]
    expect world.ledger.charges[site] == other.ledger.charges[site]
  }

  expect stitches_on(world, garment) == stitches_on(other, garment)
}

fn expect_as_new(world: World, garment: Garment) {
  fresh = World(1)
  expect_alike(world, fresh, garment)
  expect world.pile.piece(garment) == fresh.pile.piece(garment)
}

test "a washed balloon is back in its place with no charge, and the scarf beneath keeps its own" {
  var world = World(u32(each(1..=3)))
  rub_balloon(edit world)
  let_go(edit world)
  before = copy world
  charge = world.charge_on(:wool_scarf)
  expect 860 < charge < 1000 and world.charge_on(:balloon) == -charge

  wash_at(edit world, vec2(-30, 30))
  pass_time(edit world, 60)
  expect_as_new(world, :balloon)
  expect (middle_of(world, :balloon) - vec2(-1.5, 1)).length() < 1
  expect_alike(world, before, :wool_scarf)
  expect world.ledger.tally() == Tally { positive: charge, negative: 0, ground: -charge }
  expect world.photograph.count == 0
}

test "washing both of a pair that has sparked leaves no charge, and the same photograph" {
  var world = World(u32(each(1..=3)))
  rub_balloon(edit world)
  slide(edit world, vec2(-2, -2), 30)
  let_go(edit world)
  pass_time(edit world, 600)
  noted = copy world.photograph
  expect noted.count > 5 and world.ledger.tally().positive > 0

  wash(edit world, :balloon)
  wash_at(edit world, vec2(-60, 25))
  pass_time(edit world, 60)
  expect world.ledger.tally() == Tally {} and world.photograph == noted
  rub_balloon(edit world)
  expect -1000 < world.charge_on(:balloon) < -860
}

const wool_seam = (vec2(-74, 22), vec2(-60, 24))

// Sews and sprays the wool scarf, sews the silk one, and washes both.
fn spoil_and_wash_scarves() -> World {
  var world = World(1)
  draw_with(edit world, :needle, wool_seam.0, wool_seam.1, 20)
  draw_with(edit world, :spray, vec2(-30, 30), vec2(-30, 30), 60)
  draw_with(edit world, :needle, vec2(20, 31), vec2(70, 27), 60)
  expect stitches_on(world, :wool_scarf).size >= 7
  expect stitches_on(world, :silk_scarf).size > stitches_on(World(1), :silk_scarf).size + 15
  for scarf in [Garment.wool_scarf, :silk_scarf] {
    wash(edit world, scarf)
    expect_as_new(world, scarf)
  }

  world
}

test "charge stays put on a washed scarf where its seam and its damp were, until it's sewn again" {
  var world = spoil_and_wash_scarves()
  rub_balloon(edit world, place: vec2(-70, 24))
  rub_all(edit world, [(:mouse, vec2(-30, 30))])
  let_go(edit world)
  pass_time(edit world, 120)
  wash(edit world, :balloon)
  rubbed = copy world
  pass_time(edit world, 600)
  expect world.charge_on(:wool_scarf) > 600
  expect_alike(world, rubbed, :wool_scarf)

  wash(edit world, :wool_scarf)
  draw_with(edit world, :needle, wool_seam.0, wool_seam.1, 20)
  seam = sites_of(world.pile, :wool_scarf).filter(site => world.ledger.sites[site].has_thread)
  charge_sites(edit world, seam[..2], 12)
  pass_time(edit world, 10)
  expect seam.size >= 8 and seam.all(site => 1 <= world.ledger.charges[site] <= 4)
}

test "charge races along a washed silk scarf's zigzag, and not along its lost seam" {
  var world = spoil_and_wash_scarves()
  fresh = World(1)
  rub_balloon(edit world, place: vec2(16, 30))
  far_end = sites_of(world.pile, :silk_scarf).filter(site => world.pile.place_of(site).x > 50)
  expect far_end.count(site => world.ledger.charges[site] > 0) >= 12
  expect far_end.all(site => fresh.ledger.sites[site].has_thread or world.ledger.charges[site] == 0)
}

fn seconds_to_dry(edit world: World) -> Int {
  began = world.ticks
  while world.ledger.sites.any(site => site.is_damp()) { pass_time(edit world, 60) }
  (world.ticks - began) / 60
}

test "the cotton sock's foot is wet again after a wash, and dries in the same time" {
  set_time_limit(2m)
  var world = World(u32(each(1..=2)))
  first = seconds_to_dry(edit world)
  pass_time(edit world, (180 - first) * 60)
  wash_at(edit world, vec2(69, -16))
  expect_as_new(world, :cotton_sock)
  expect 125 <= first <= 155 and 125 <= seconds_to_dry(edit world) <= 155
}

test "a washed balloon lands on a sock that's in its place, and neither moves nor rubs it" {
  var world = World(1)
  draw_with(edit world, :fingers, vec2(-2, 0), vec2(0, 36), 60)
  draw_with(edit world, :fingers, vec2(-44, -14), vec2(-2, -4), 60)
  pass_time(edit world, 60)
  sock = copy world.pile.piece(:polyester_sock)
  wash_at(edit world, vec2(0, 36))
  expect world.pile.stack[5..] == [:polyester_sock, :balloon]
  pass_time(edit world, 300)
  expect_as_new(world, :balloon)
  expect world.pile.piece(:polyester_sock) == sock and world.charge_on(:polyester_sock) == 0
  world.press(:mouse, vec2(-2, 0), :fingers)
  expect world.pile.held_by(:mouse) == :balloon
}

test "a hand washes only where it lands, and carries nothing" {
  var world = World(1)
  socks = [Garment.nylon_sock, :cotton_sock]
  for sock in socks { charge_sites(edit world, sites_of(world.pile, sock)[..5], 2) }
  before = copy world
  draw_with(edit world, :wash, vec2(20, -40), vec2(33, -8), 20)
  expect socks.map(sock => world.charge_on(sock)) == [10, 10]
  draw_with(edit world, :wash, vec2(33, -8), vec2(64, -20), 20)
  expect socks.map(sock => world.charge_on(sock)) == [0, 10]
  expect world.pile.pieces == before.pile.pieces
}
