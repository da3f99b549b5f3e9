import shading { vec2 }
import ./testing/games { Stroke, Strokes, play_with_mouse }
import ./testing/geometry { expect_true_map }
import ./testing/inspecting { is_in_view, middle_of, sites_of }
import ./testing/playing {
  draw_with, expect_at_rest, give_charge, grab, hand_at, let_go, pass_time, put_down, rub_at, slide,
}

// For the tests of other modules, which can't write a World's ledger.
pub fn charge_sites(edit world: World, sites: [Size], units: Int) {
  for site in sites { give_charge(edit world.ledger, site, units) }
}

// Takes hold of a site, even one that's under another piece.
pub fn take_hold(edit world: World, site: Size) {
  world.hands[:mouse] = Hand { at: world.pile.place_of(site), tool: :fingers }
  world.pile.pick_up(:mouse, site)
}

pub fn neutralize(edit world: World) { world.ledger = Ledger(world.ledger.sites) }

// From now on it rolls the same dice as another world, and its damp takes the same turns.
pub fn share_luck(edit world: World, other: World) {
  (world.dice, world.seepage) = (other.dice, other.seepage)
}

pub fn expect_fresh_map(world: World) {
  expect world.overlaps == Overlaps(world.pile, stitches: world.embroidery.stitches)
}

test "the pieces are laid out apart, and neutral" {
  world = World(1)
  expect world.overlaps.contacts.is_empty()
  expect world.ledger.charges.all(charge => charge == 0)
}

test "two pieces don't touch through a third" {
  var world = World(1)
  for garment in [Garment.balloon, Garment.nylon_sock] {
    grab(edit world, garment)
    slide(edit world, vec2(45, 29), 60)
  }

  under_hand = world.overlaps.contacts.filter(
    contact => (world.pile.place_of(contact.upper) - hand_at(world)).length() < 5
  )
  pairs = Set.of(
    under_hand.map(contact => (world.pile.owners[contact.upper], world.pile.owners[contact.lower]))
  )
  expect pairs
    == Set.of([(Garment.balloon, Garment.silk_scarf), (Garment.nylon_sock, Garment.balloon)])
}

test "charge creeps along the wet foot of the cotton sock and leaks away, but stays on its dry leg" {
  var world = World(1)
  sock = world.pile.piece(:cotton_sock)
  site_near = [vec2(-6, -12), vec2(-2, 8), vec2(4, 12)].map(
    flat => sock.first_site + sock.cloth.mesh.site_near(flat)
  )
  [leg, instep, toe] = site_near else panic("there are three")
  for wool in 0..12 {
    for site in [leg, instep, instep + 1, instep + 2] { _ = world.ledger.rub(site, wool) }
  }

  var has_reached_toe = false
  for step in 0..3600 {
    world.step()
    if world.ledger.charges[toe] < 0 { has_reached_toe = true }
    if step == 10 {
      expect not has_reached_toe and world.ledger.charges[instep] < -6
    }
  }

  expect has_reached_toe
  expect world.ledger.charges[leg] == -12
  expect world.ledger.ground == -36
}

test "wet cloth dries in about two minutes" {
  var world = World(1)
  pass_time(edit world, 60 * 60)
  expect world.ledger.sites.count(site => site.is_damp()) > 30
  pass_time(edit world, 2 * 60 * 60)
  expect world.ledger.sites.all(site => not site.is_damp())
}

test "a press on the bare table picks up nothing that it then passes over" {
  var world = World(1)
  world.press(:mouse, vec2(-15, -30), :fingers)
  slide(edit world, middle_of(world, :balloon), 20)
  expect world.pile.held_by(:mouse) is none
}

test "a piece that's held against the table's edge lies on the table once it's let go" {
  set_time_limit(2m)
  var world = World(1)
  garment = each(Garment.wool_scarf, :nylon_sock, :balloon)
  grab(edit world, garment)
  slide(edit world, vec2(each(-200, 0, 200), each(-200, 200)), 60)
  pass_time(edit world, 120)
  expect world.pile.held_by(:mouse) == garment and is_in_view(middle_of(world, garment))
  let_go(edit world)
  pass_time(edit world, 300)
  expect sites_of(world.pile, garment).all(site => is_in_view(world.pile.place_of(site)))
}

test "a scarf that's held still at the table's edge stops in five seconds, and rubs up no more" {
  (garment, edge) = each((Garment.wool_scarf, vec2(-90, 10)), (Garment.silk_scarf, vec2(-40, 46)))
  var world = World(1)
  grab(edit world, garment)
  slide(edit world, edge, 60)
  pass_time(edit world, 300)
  positive = world.ledger.tally().positive
  expect_at_rest(edit world, garment)
  expect world.ledger.tally().positive <= positive
}

test "spraying a charged scarf lets its charge leak to the ground, but not through a piece on top" {
  var world = World(1)
  rub_at(edit world, :balloon, vec2(-22, 30))
  pass_time(edit world, 30)
  draw_with(edit world, :spray, vec2(-30, 30), vec2(-30, 30), 20)
  expect world.ledger.sites.all(site => site.material != :wool or not site.is_damp())

  grab(edit world, :balloon)
  slide(edit world, vec2(5, -12), 10)
  pass_time(edit world, 30)
  before = world.charge_on(:wool_scarf)
  draw_with(edit world, :spray, vec2(-50, 25), vec2(-10, 25), 120)
  pass_time(edit world, 30 * 60)
  expect world.charge_on(:wool_scarf) < before / 3
}

test "the spray wets all that's within 7 centimeters" {
  var world = World(1)
  draw_with(edit world, :spray, vec2(-30, 30), vec2(-30, 30), 5)
  for site in sites_of(world.pile, :wool_scarf) {
    expect world.ledger.sites[site].is_damp()
      == ((world.pile.place_of(site) - vec2(-30, 30)).length() < 7)
  }
}

test "a piece that's only tapped comes to the top, and shields the one below from the spray" {
  var world = World(1)
  grab(edit world, :wool_sock)
  slide(edit world, vec2(-44, 27), 60)
  let_go(edit world)
  pass_time(edit world, 300)

  // A tap can begin and end between two steps, so that nothing moves.
  world.press(:mouse, vec2(-15, 30), :fingers)
  draw_with(edit world, :spray, vec2(-44, 27), vec2(-44, 27), 20)
  aimed_at = List
    .filled_by(world.ledger.sites.size, site => site)
    .filter(site => (world.pile.place_of(site) - vec2(-44, 27)).length() < 4)
  expect aimed_at.any(site => world.pile.owners[site] == :wool_sock)
  for site in aimed_at {
    expect world.ledger.sites[site].is_damp() == (world.pile.owners[site] == :wool_scarf)
  }
}

type Treatment = dry | wet | sewn

fn treat(edit world: World, garment: Garment, treatment: Treatment) {
  for site in sites_of(world.pile, garment) {
    if treatment == :wet { world.ledger.set_moisture(site, 100) }
    if treatment == :sewn { world.ledger.add_thread(site) }
  }
}

test "charge passes between two pieces just when they touch, and each is damp or has thread" {
  is_touching = each(true, false)
  (charged, neutral) =
    each((Garment.wool_sock, Garment.wool_scarf), (Garment.wool_scarf, Garment.wool_sock))
  (first, second) = (each(Treatment.dry, :wet, :sewn), each(Treatment.dry, :wet, :sewn))

  // Wool on wool makes no charge of its own.
  var world = World(1)
  if is_touching { put_down(edit world, :wool_sock, vec2(-62, 24)) }
  for site in sites_of(world.pile, charged) { give_charge(edit world.ledger, site, 6) }
  treat(edit world, charged, first)
  treat(edit world, neutral, second)
  pass_time(edit world, 30)
  if is_touching and first != :dry and second != :dry {
    expect world.charge_on(neutral) > 30
  } else {
    expect world.charge_on(neutral) == 0
  }
}

test "wet cloth loses half of its charge in about eight seconds, of either sign" {
  units = each(12, -4)
  var world = World(1)
  for site in sites_of(world.pile, :wool_scarf) { give_charge(edit world.ledger, site, units) }
  before = world.charge_on(:wool_scarf)
  treat(edit world, :wool_scarf, :wet)
  pass_time(edit world, 8 * 60)
  expect 43 <= world.charge_on(:wool_scarf) * 100 / before <= 55
}

test "each unit that creeps or leaks is shown on its way, in its own color, for 36 steps" {
  sign = each(1, -1)
  var world = World(1), shown = List<Int>()
  for site in sites_of(world.pile, :wool_scarf)[..30] {
    give_charge(edit world.ledger, site, sign * 12)
  }

  treat(edit world, :wool_scarf, :wet)
  var replayed = world.ledger.charges.map(charge => Int(charge))
  for _ in 0..120 {
    world.step()
    hops = world.seepage.hops.filter(hop => world.seepage.progress(hop) == 0)
    for hop in hops {
      expect hop.sign == sign
      replayed[hop.from] -= hop.sign
      if hop.to is some(site) { replayed[site] += hop.sign }
    }

    expect replayed == world.ledger.charges.map(charge => Int(charge))
    shown.push(hops.size)
  }

  expect 0 < world.seepage.hops.size and world.seepage.hops.size == shown[120 - 36..].sum()
}

// How many steps a full end of the wool scarf takes to send charge 20 centimeters along it.
fn steps_to_travel(edit world: World) -> Int {
  scarf = sites_of(world.pile, :wool_scarf)
  for site in scarf {
    if world.pile.place_of(site).x < -70 { give_charge(edit world.ledger, site, 12) }
  }

  goal = scarf.filter(site => world.pile.place_of(site).x > -50)
  for step in 1..=1000 {
    world.step()
    if goal.any(site => world.ledger.charges[site] != 0) { return step }
  }

  panic("the charge never arrived")
}

test "charge takes seconds to creep as far as it races in two steps along a visitor's thread" {
  var wet = World(1), sewn = World(1)
  treat(edit wet, :wool_scarf, :wet)
  expect 120 < steps_to_travel(edit wet) < 900

  ends = [vec2(-76, 24), vec2(-40, 28)]
  start = each(0, 1)
  draw_with(edit sewn, :needle, ends[start], ends[1 - start], 20)
  expect steps_to_travel(edit sewn) <= 2
}

test "no tool does anything until it's pressed" {
  var world = World(1), untouched = World(1)
  world.press(:mouse, vec2(-70, 10), each(Tool.fingers, :spray, :needle, :wash))
  let_go(edit world)
  for step in 0..30 {
    world.move_hand(:mouse, vec2(-70, 25).mix(vec2(-20, 30), F32(step) / 30))
    world.step()
  }

  pass_time(edit untouched, 30)
  expect world.ledger == untouched.ledger and world.pile == untouched.pile
}

test "however a visitor plays and pauses, each piece comes to rest on the table, right side out" (
  strokes: Strokes,
  pause: u8,
) {
  set_time_limit(5m)
  var world = play_with_mouse(strokes)
  pass_time(edit world, pause)
  let_go(edit world)
  pass_time(edit world, 900)
  expect world.pile.is_still()
  for piece in world.pile.pieces {
    places = piece.cloth.places
    expect places[..piece.site_count()].all(is_in_view)
    for [a, b, c, _] in piece.cloth.mesh.squares {
      expect (places[b] - places[a]).cross(places[c] - places[a]) > 0
    }
  }
}

// The charge is taken away once the piece has caught up with the hand, so that none pulls on it.
fn expect_rest_in_hand(edit world: World) {
  held = world.pile.held_by(:mouse) else return
  pass_time(edit world, 60)
  neutralize(edit world)
  pass_time(edit world, 240)
  expect_at_rest(edit world, held)
}

test "a piece in a still hand is at rest in five seconds, anywhere on the table" {
  set_time_limit(5m)
  var world = World(1)
  grab(edit world, each(Garment.wool_scarf, :silk_scarf, :nylon_sock, :balloon))
  slide(edit world, vec2(each(-90, -40, 0, 60, 90), each(-46, -20, 10, 46)), each(1, 60))
  expect world.pile.held_by(:mouse) is not none
  expect_rest_in_hand(edit world)
}

test "however a visitor plays, the piece in their hand is at rest five seconds after they stop" (
  strokes: Strokes,
  last: Stroke,
) {
  set_time_limit(5m)
  var world = play_with_mouse(strokes + [Stroke { ..last, tool: :fingers }])
  expect_rest_in_hand(edit world)
}

test "a scarf that's dropped with a twist in it doesn't tremble for ever" {
  var world =
    play_with_mouse([Stroke { from: :wool_scarf, node: 15, x: 22, y: 0, steps: 30, tool: none }])
  let_go(edit world)
  pass_time(edit world, 300)
  expect world.pile.is_still()
}

test "however a visitor plays, the world knows which pieces touch and which lie on top" (
  strokes: Strokes,
  is_still_pressed: Bool,
  rest: u8,
) {
  set_time_limit(5m)
  var world = play_with_mouse(strokes)
  if not is_still_pressed { let_go(edit world) }
  pass_time(edit world, rest)
  expect world.pile.stack.size == 7 and Set.of(world.pile.stack).size == 7
  expect_true_map(world.overlaps, world.pile)
}

test "in a heap of all seven pieces, each touches only what's just above and below it" {
  var world = World(1)
  for garment in Garment.all.reversed() { put_down(edit world, garment, vec2(0, -5)) }
  expect world.pile.stack == Garment.all.reversed() and world.overlaps.contacts.size > 500
  expect_true_map(world.overlaps, world.pile)
}
