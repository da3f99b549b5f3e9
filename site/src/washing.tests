// Washing one piece, on the world without a page.
import shading { vec2 }
import ./laundry/aiming
import ./laundry/garments { Garment }
import ./rules/ledger { Tally }
import ./testing/games { Touches, play_with_fingers }
import ./testing/geometry { expect_true_map, fair_finds }
import ./testing/inspecting {
  expect_alike, expect_as_new, expect_fresh_map, held_spot, middle_of, site_by, sites_of,
  stitches_on,
}
import ./testing/playing {
  draw_with, first_finger, let_go, pass_time, put_down, rub_all, rub_at, sew_everything, slide,
  wash, wash_at,
}
import ./world { World, charge_sites, share_luck }

test "a washed balloon is back in its place with no charge, and the scarf beneath keeps its own" {
  var world = World(u32(each(1..=3)))
  rub_at(edit world, :balloon, vec2(-22, 30))
  let_go(edit world)
  before = copy world
  charge = world.charge_on(:wool_scarf)
  expect 860 < charge < 1000 and world.charge_on(:balloon) == -charge

  wash_at(edit world, vec2(-30, 30))
  pass_time(edit world, 60)
  expect_as_new(world, :balloon)
  expect (middle_of(world, :balloon) - vec2(-1.5, 1)).length() < 1
  expect_alike(world, before, :wool_scarf)
  expect world.ledger.tally() == Tally { positive: charge, negative: 0, ground: -charge }
  expect world.camera.photograph.count == 0
}

test "washing both of a pair that has sparked leaves no charge, and the same photograph" {
  var world = World(u32(each(1..=3)))
  rub_at(edit world, :balloon, vec2(-22, 30))
  slide(edit world, vec2(-2, -2), 30)
  let_go(edit world)
  pass_time(edit world, 600)
  noted = copy world.camera.photograph
  expect noted.count > 5 and world.ledger.tally().positive > 0

  wash(edit world, :balloon)
  wash_at(edit world, vec2(-60, 25))
  pass_time(edit world, 60)
  expect world.ledger.tally() == Tally {} and world.camera.photograph == noted
  rub_at(edit world, :balloon, vec2(-22, 30))
  expect -1000 < world.charge_on(:balloon) < -860
}

const wool_seam = (vec2(-74, 22), vec2(-60, 24))

// Sews and sprays the wool scarf, sews the silk one, and washes both.
fn spoil_and_wash_scarves() -> World {
  var world = World(1)
  draw_with(edit world, :sew, wool_seam.0, wool_seam.1, 20)
  draw_with(edit world, :spray, vec2(-30, 30), vec2(-30, 30), 60)
  draw_with(edit world, :sew, vec2(20, 31), vec2(70, 27), 60)
  expect stitches_on(world, :wool_scarf).size >= 7
  expect stitches_on(world, :silk_scarf).size > stitches_on(World(1), :silk_scarf).size + 15
  for scarf in [Garment.wool_scarf, :silk_scarf] {
    wash(edit world, scarf)
    expect_as_new(world, scarf)
  }

  world
}

test "charge stays put on a washed scarf where its seam and its damp were, until it's sewn again" {
  var world = spoil_and_wash_scarves()
  rub_at(edit world, :balloon, vec2(-70, 24))
  rub_all(edit world, [(:mouse, vec2(-30, 30))])
  let_go(edit world)
  pass_time(edit world, 120)

  // The balloon brushed the polyester sock on its way, and either could draw a spark.
  for other in [Garment.balloon, :polyester_sock] { wash(edit world, other) }
  rubbed = copy world
  pass_time(edit world, 600)
  expect world.charge_on(:wool_scarf) > 600
  expect_alike(world, rubbed, :wool_scarf)

  wash(edit world, :wool_scarf)
  draw_with(edit world, :sew, wool_seam.0, wool_seam.1, 20)
  seam = sites_of(world.pile, :wool_scarf).filter(site => world.ledger.sites[site].has_thread)
  charge_sites(edit world, seam[..2], 12)
  pass_time(edit world, 10)
  expect seam.size >= 8 and seam.all(site => 1 <= world.ledger.charges[site] <= 4)
}

test "charge races along a washed silk scarf's zigzag, and not along its lost seam" {
  var world = spoil_and_wash_scarves()
  fresh = World(1)
  rub_at(edit world, :balloon, vec2(16, 30))
  far_end = sites_of(world.pile, :silk_scarf).filter(site => world.pile.place_of(site).x > 50)
  expect far_end.count(site => world.ledger.charges[site] > 0) >= 12
  expect far_end.all(site => fresh.ledger.sites[site].has_thread or world.ledger.charges[site] == 0)
}

fn seconds_to_dry(edit world: World) -> Int {
  began = world.ticks
  while world.ledger.sites.any(site => site.is_damp()) { pass_time(edit world, 60) }
  (world.ticks - began) / 60
}

test "the cotton sock's foot is wet again after a wash, and dries in the same time" {
  set_time_limit(2m)
  var world = World(u32(each(1..=2)))
  first = seconds_to_dry(edit world)
  pass_time(edit world, (180 - first) * 60)
  wash_at(edit world, vec2(69, -16))
  expect_as_new(world, :cotton_sock)
  expect 125 <= first <= 155 and 125 <= seconds_to_dry(edit world) <= 155
}

test "a washed balloon lands on a sock that's in its place, and neither moves nor rubs it" {
  var world = World(1)
  draw_with(edit world, :drag, vec2(-2, 0), vec2(0, 36), 60)
  draw_with(edit world, :drag, vec2(-44, -14), vec2(-2, -4), 60)
  pass_time(edit world, 60)
  sock = copy world.pile.piece(:polyester_sock)
  wash_at(edit world, vec2(0, 36))
  expect world.pile.stack[5..] == [:polyester_sock, :balloon]
  pass_time(edit world, 300)
  expect_as_new(world, :balloon)
  expect world.pile.piece(:polyester_sock) == sock and world.charge_on(:polyester_sock) == 0
  world.press(:mouse, vec2(-2, 0), :drag)
  expect world.pile.held_by(:mouse) == :balloon
}

test "a hand washes only where it lands, and carries nothing" {
  var world = World(1)
  socks = [Garment.nylon_sock, :cotton_sock]
  for sock in socks { charge_sites(edit world, sites_of(world.pile, sock)[..5], 2) }
  before = copy world
  draw_with(edit world, :wash, vec2(20, -40), vec2(33, -8), 20)
  expect socks.map(sock => world.charge_on(sock)) == [10, 10]
  draw_with(edit world, :wash, vec2(33, -8), vec2(64, -20), 20)
  expect socks.map(sock => world.charge_on(sock)) == [0, 10]
  expect world.pile.pieces == before.pile.pieces
}

test "a piece that's held is washed where it is, and stays in the hand or hands" {
  var world = World(1)
  rub_at(edit world, :balloon, vec2(-22, 30))
  if each(false, true) { world.press(:keyboard, vec2(-26, 28), :drag) }
  before = copy world
  world.press(first_finger, vec2(-30, 30), :wash)
  expect_alike(world, World(1), :balloon)
  expect_alike(world, before, :wool_scarf)
  expect world.pile == before.pile

  world.lift(:keyboard)
  slide(edit world, vec2(-20, -10), 30)
  pass_time(edit world, 30)
  expect (held_spot(world, :mouse) - vec2(-20, -10)).length() < 1
}

test "a washed piece lands on one that's held, which stays in its hand" {
  var world = World(1)
  put_down(edit world, :balloon, vec2(15, -25))
  world.press(:mouse, vec2(-44, -14), :drag)
  slide(edit world, vec2(-2, -4), 60)
  pass_time(edit world, 300)
  world.press(first_finger, middle_of(world, :balloon), :wash)
  pass_time(edit world, 60)
  expect_as_new(world, :balloon)
  expect world.pile.stack.last() == :balloon and world.pile.held_by(:mouse) == :polyester_sock
}

test "no bead of charge follows a washed piece across the table, and other pieces keep theirs" {
  var world = World(1)
  put_down(edit world, :wool_sock, vec2(-62, 24))
  draw_with(edit world, :spray, vec2(-76, 24), vec2(-50, 24), 120)
  sock = sites_of(world.pile, :wool_sock)
  charge_sites(edit world, sites_of(world.pile, :wool_scarf), 12)
  draw_with(edit world, :drag, vec2(-30, 30), vec2(-30, 30), 0)
  draw_with(edit world, :spray, vec2(-76, 24), vec2(-50, 24), 120)
  hops = copy world.seepage.hops
  expect hops.any(hop => sock.has(hop.from))
  expect hops.any(hop => not sock.has(hop.from) and hop.to is some(site) and sock.has(site))

  wash_at(edit world, world.pile.place_of(world.pile.piece(:wool_sock).first_site))
  expect_as_new(world, :wool_sock)
  expect not world.seepage.hops.is_empty()
  expect world.seepage.hops
    == hops.filter(hop => not sock.has(hop.from) and not sock.any(site => hop.to == site))
}

test "however hands have played, a wash makes the top piece new and changes no other" (
  touches: Touches,
  aimed_at: Garment,
) {
  set_time_limit(5m)
  var world = play_with_fingers(touches)
  before = copy world
  place = world.pile.place_of(site_by(world.pile, aimed_at, middle_of(world, aimed_at)))
  washed = aiming.spot_at(world.pile, place)?.garment else panic("a piece lies there")
  expect fair_finds(world.pile, place).has(washed)

  world.press(first_finger, place, :wash)
  if before.pile.is_held(washed) {
    expect_alike(world, World(1), washed)
    expect world.pile == before.pile
  } else {
    expect_as_new(world, washed)
    expect world.pile.stack == before.pile.stack.filter(garment => garment != washed) + [washed]
  }

  for other in Garment.all.filter(garment => garment != washed) {
    expect_alike(world, before, other)
    expect world.pile.piece(other) == before.pile.piece(other)
  }

  expect world.ledger.ground == before.ledger.ground + before.charge_on(washed)
  expect world.camera.photograph == before.camera.photograph and world.news == before.news
  expect_fresh_map(world)
}

// Rubs the balloon on both scarves and the wet sock, and peels it off each.
fn experiment(edit world: World) {
  world.press(:mouse, vec2(-2, 0), :drag)
  for place in [vec2(-22, 30), vec2(30, 30), vec2(68, -6)] {
    rub_all(edit world, [(:mouse, place)])
    slide(edit world, vec2(place.x / 2, -2), 40)
  }
}

test "pieces that have all been washed rub, conduct and spark just as on a fresh table" {
  var used = World(1), fresh = World(2)
  draw_with(edit used, :sew, vec2(20, 31), vec2(70, 27), 60)
  draw_with(edit used, :spray, vec2(-50, 25), vec2(-20, 30), 60)
  experiment(edit used)
  let_go(edit used)
  put_down(edit used, :wool_sock, vec2(-44, 27))
  for _ in 0..2 {
    for garment in Garment.all { wash(edit used, garment) }
  }

  (ground, struck) = (used.ledger.ground, used.camera.photograph.count)
  share_luck(edit fresh, used)
  experiment(edit used)
  experiment(edit fresh)
  expect ground == 0 and struck > 5 and fresh.camera.photograph.count > 5
  expect used.ledger == fresh.ledger and used.pile == fresh.pile
  expect used.camera.photograph.tracks[struck..].map(track => track.strike)
    == fresh.camera.photograph.tracks.map(track => track.strike)
}

test "a heap that's sewn all over is washed from the top down, until the table is as it began" {
  set_time_limit(5m)
  var world = World(1)
  sew_everything(edit world)
  for garment in Garment.all.reversed() { put_down(edit world, garment, vec2(0, -5)) }
  expect world.pile.stack == Garment.all.reversed() and world.embroidery.stitches.size > 3000
  for garment in Garment.all {
    world.press(:mouse, middle_of(world, garment), :wash)
    let_go(edit world)
    expect world.pile.stack.last() == garment
    expect_true_map(world.overlaps, world.pile)
  }

  fresh = World(1)
  expect world.ledger == fresh.ledger and world.embroidery == fresh.embroidery
  expect world.pile == fresh.pile
}
