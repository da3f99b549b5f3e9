import shading { vec2 }
import /site/src/testing/inspecting { sites_of }
import /site/src/testing/playing {
  bend_scarf, draw_with, first_finger, grab, let_go, pass_time, put_down, rub_at, second_finger,
  slide, third_finger, wash,
}
import /site/src/world { Treatment, World, charge_sites, rub_sites, treat }

test "the spray wets all that's within 7 centimeters" {
  var world = World(1)
  draw_with(edit world, :spray, vec2(-30, 30), vec2(-30, 30), 5)
  for site in sites_of(world.pile, :wool_scarf) {
    expect world.ledger.sites[site].is_damp()
      == ((world.pile.place_of(site) - vec2(-30, 30)).length() < 7)
  }
}

test "each spray wets its own spot, and a hand that carries a piece wets nothing" {
  var world = World(1)
  (left, right) = (vec2(-66, 25), vec2(-20, 29))
  world.press(first_finger, left, :spray)
  world.press(second_finger, right, :spray)
  world.press(third_finger, vec2(-76, -24), :drag)
  slide(edit world, vec2(-70, -24), 5, id: third_finger)
  for site in sites_of(world.pile, :wool_scarf) + sites_of(world.pile, :wool_sock) {
    expect world.ledger.sites[site].is_damp()
      == [left, right].any(spot => (world.pile.place_of(site) - spot).length() < 7)
  }
}

test "spraying a charged scarf lets its charge leak to the ground, but not through a piece on top" {
  var world = World(1)
  rub_at(edit world, :balloon, vec2(-22, 30))
  pass_time(edit world, 30)
  draw_with(edit world, :spray, vec2(-30, 30), vec2(-30, 30), 20)
  expect world.ledger.sites.all(site => site.material != :wool or not site.is_damp())

  grab(edit world, :balloon)
  slide(edit world, vec2(5, -12), 10)
  pass_time(edit world, 30)
  before = world.charge_on(:wool_scarf)
  draw_with(edit world, :spray, vec2(-50, 25), vec2(-10, 25), 120)
  pass_time(edit world, 30 * 60)
  expect world.charge_on(:wool_scarf) < before / 3
}

test "a piece that's only tapped comes to the top, and shields the one below from the spray" {
  var world = World(1)
  grab(edit world, :wool_sock)
  slide(edit world, vec2(-44, 27), 60)
  let_go(edit world)
  pass_time(edit world, 300)

  // A tap can begin and end between two steps, so that nothing moves.
  world.press(:mouse, vec2(-15, 30), :drag)
  draw_with(edit world, :spray, vec2(-44, 27), vec2(-44, 27), 20)
  aimed_at = List
    .filled_by(world.ledger.sites.size, site => site)
    .filter(site => (world.pile.place_of(site) - vec2(-44, 27)).length() < 4)
  expect aimed_at.any(site => world.pile.owners[site] == :wool_sock)
  for site in aimed_at {
    expect world.ledger.sites[site].is_damp() == (world.pile.owners[site] == :wool_scarf)
  }
}

test "wet cloth dries in about two minutes" {
  var world = World(1)
  pass_time(edit world, 60 * 60)
  expect world.ledger.sites.count(site => site.is_damp()) > 30
  pass_time(edit world, 2 * 60 * 60)
  expect world.ledger.sites.all(site => not site.is_damp())
}

test "charge creeps along the wet foot of the cotton sock and leaks away, but stays on its dry leg" {
  var world = World(1)
  [leg, instep, toe] = [vec2(-6, -12), vec2(-2, 8), vec2(4, 12)].map(
    flat => world.pile.site_of(:cotton_sock, flat)
  ) else panic("there are three")
  for wool in 0..12 {
    for site in [leg, instep, instep + 1, instep + 2] { rub_sites(edit world, site, wool) }
  }

  var has_reached_toe = false
  for step in 0..3600 {
    world.step()
    if world.ledger.charges[toe] < 0 { has_reached_toe = true }
    if step == 10 {
      expect not has_reached_toe and world.ledger.charges[instep] < -6
    }
  }

  expect has_reached_toe
  expect world.ledger.charges[leg] == -12
  expect world.ledger.ground == -36
}

test "charge passes between two pieces just when they touch, and each is damp or has thread" {
  is_touching = each(true, false)
  (charged, neutral) =
    each((Garment.wool_sock, Garment.wool_scarf), (Garment.wool_scarf, Garment.wool_sock))
  (first, second) = (each(Treatment.dry, :wet, :sewn), each(Treatment.dry, :wet, :sewn))

  // Wool on wool makes no charge of its own.
  var world = World(1)
  if is_touching { put_down(edit world, :wool_sock, vec2(-62, 24)) }
  charge_sites(edit world, sites_of(world.pile, charged), 6)
  treat(edit world, charged, first)
  treat(edit world, neutral, second)
  pass_time(edit world, 30)
  if is_touching and first != :dry and second != :dry {
    expect world.charge_on(neutral) > 30
  } else {
    expect world.charge_on(neutral) == 0
  }
}

test "no charge creeps between the wet ends of a folded scarf, though one lies on the other" {
  var world = World(1)
  left = sites_of(world.pile, :wool_scarf).filter(site => world.pile.place_of(site).x < -50)
  rub_at(edit world, :balloon, vec2(-22, 30))
  let_go(edit world)
  pass_time(edit world, 60)
  wash(edit world, :balloon)
  for end in [vec2(-70, 23), vec2(-18, 29)] { draw_with(edit world, :spray, end, end, 60) }
  bend_scarf(edit world, vec2(-44, 25), vec2(-44, 26))
  pass_time(edit world, 180)
  expect left.all(site => world.ledger.charges[site] == 0)
  expect 700 < world.charge_on(:wool_scarf) < 800
}

test "wet cloth loses half of its charge in about eight seconds, of either sign" {
  units = each(12, -4)
  var world = World(1)
  charge_sites(edit world, sites_of(world.pile, :wool_scarf), units)
  before = world.charge_on(:wool_scarf)
  treat(edit world, :wool_scarf, :wet)
  pass_time(edit world, 8 * 60)
  expect 43 <= world.charge_on(:wool_scarf) * 100 / before <= 55
}

test "each unit that creeps or leaks is shown on its way, in its own color, for 36 steps" {
  sign = each(1, -1)
  var world = World(1), shown = List<Int>()
  charge_sites(edit world, sites_of(world.pile, :wool_scarf)[..30], sign * 12)
  treat(edit world, :wool_scarf, :wet)
  var replayed = world.ledger.charges.map(charge => Int(charge))
  for _ in 0..120 {
    world.step()
    hops = world.seepage.hops.filter(hop => world.seepage.progress(hop) == 0)
    for hop in hops {
      expect hop.sign == sign
      replayed[hop.from] -= hop.sign
      if hop.to is some(site) { replayed[site] += hop.sign }
    }

    expect replayed == world.ledger.charges.map(charge => Int(charge))
    shown.push(hops.size)
  }

  expect 0 < world.seepage.hops.size and world.seepage.hops.size == shown[120 - 36..].sum()
}

// How many steps a full end of the wool scarf takes to send charge 20 centimeters along it.
fn steps_to_travel(edit world: World) -> Int {
  scarf = sites_of(world.pile, :wool_scarf)
  charge_sites(edit world, scarf.filter(site => world.pile.place_of(site).x < -70), 12)
  goal = scarf.filter(site => world.pile.place_of(site).x > -50)
  for step in 1..=1000 {
    world.step()
    if goal.any(site => world.ledger.charges[site] != 0) { return step }
  }

  panic("the charge never arrived")
}

test "charge takes seconds to creep as far as it races in two steps along a visitor's thread" {
  var wet = World(1), sewn = World(1)
  treat(edit wet, :wool_scarf, :wet)
  expect 120 < steps_to_travel(edit wet) < 900

  ends = [vec2(-76, 24), vec2(-40, 28)]
  start = each(0, 1)
  draw_with(edit sewn, :sew, ends[start], ends[1 - start], 20)
  expect steps_to_travel(edit sewn) <= 2
}
