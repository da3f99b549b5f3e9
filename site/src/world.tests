import shading { vec2 }
import ./testing/games { Stroke, Strokes, play_with_mouse }
import ./testing/geometry { expect_true_map }
import ./testing/inspecting { is_in_view, middle_of, sites_of }
import ./testing/playing {
  expect_at_rest, give_charge, grab, hand_at, let_go, pass_time, put_down, slide,
}

// For the tests of other modules, which can't write a World's ledger.
pub fn charge_sites(edit world: World, sites: [Size], units: Int) {
  for site in sites { give_charge(edit world.ledger, site, units) }
}

pub fn rub_sites(edit world: World, a: Size, b: Size) { _ = world.ledger.rub(a, b) }

pub type Treatment = dry | wet | sewn

// Soaks every site of a piece, or gives each one thread.
pub fn treat(edit world: World, garment: Garment, treatment: Treatment) {
  for site in sites_of(world.pile, garment) {
    if treatment == :wet { world.ledger.set_moisture(site, 100) }
    if treatment == :sewn { world.ledger.add_thread(site) }
  }
}

// Takes hold of a site, even one that's under another piece.
pub fn take_hold(edit world: World, site: Size) {
  world.hands[:mouse] = Hand { at: world.pile.place_of(site), tool: :fingers }
  world.pile.pick_up(:mouse, site)
}

pub fn neutralize(edit world: World) { world.ledger = Ledger(world.ledger.sites) }

// From now on it rolls the same dice as another world, and its damp takes the same turns.
pub fn share_luck(edit world: World, other: World) {
  (world.dice, world.seepage) = (other.dice, other.seepage)
}

pub fn expect_fresh_map(world: World) {
  expect world.overlaps == Overlaps(world.pile, stitches: world.embroidery.stitches)
}

test "the pieces are laid out apart, and neutral" {
  world = World(1)
  expect world.overlaps.contacts.is_empty()
  expect world.ledger.charges.all(charge => charge == 0)
}

test "two pieces don't touch through a third" {
  var world = World(1)
  for garment in [Garment.balloon, Garment.nylon_sock] {
    grab(edit world, garment)
    slide(edit world, vec2(45, 29), 60)
  }

  under_hand = world.overlaps.contacts.filter(
    contact => (world.pile.place_of(contact.upper) - hand_at(world)).length() < 5
  )
  pairs = Set.of(
    under_hand.map(contact => (world.pile.owners[contact.upper], world.pile.owners[contact.lower]))
  )
  expect pairs
    == Set.of([(Garment.balloon, Garment.silk_scarf), (Garment.nylon_sock, Garment.balloon)])
}

test "a press on the bare table picks up nothing that it then passes over" {
  var world = World(1)
  world.press(:mouse, vec2(-15, -30), :fingers)
  slide(edit world, middle_of(world, :balloon), 20)
  expect world.pile.held_by(:mouse) is none
}

test "a piece that's held against the table's edge lies on the table once it's let go" {
  set_time_limit(2m)
  var world = World(1)
  garment = each(Garment.wool_scarf, :nylon_sock, :balloon)
  grab(edit world, garment)
  slide(edit world, vec2(each(-200, 0, 200), each(-200, 200)), 60)
  pass_time(edit world, 120)
  expect world.pile.held_by(:mouse) == garment and is_in_view(middle_of(world, garment))
  let_go(edit world)
  pass_time(edit world, 300)
  expect sites_of(world.pile, garment).all(site => is_in_view(world.pile.place_of(site)))
}

test "a scarf that's held still at the table's edge stops in five seconds, and rubs up no more" {
  (garment, edge) = each((Garment.wool_scarf, vec2(-90, 10)), (Garment.silk_scarf, vec2(-40, 46)))
  var world = World(1)
  grab(edit world, garment)
  slide(edit world, edge, 60)
  pass_time(edit world, 300)
  positive = world.ledger.tally().positive
  expect_at_rest(edit world, garment)
  expect world.ledger.tally().positive <= positive
}

test "no tool does anything until it's pressed" {
  var world = World(1), untouched = World(1)
  world.press(:mouse, vec2(-70, 10), each(Tool.fingers, :spray, :needle, :wash))
  let_go(edit world)
  for step in 0..30 {
    world.move_hand(:mouse, vec2(-70, 25).mix(vec2(-20, 30), F32(step) / 30))
    world.step()
  }

  pass_time(edit untouched, 30)
  expect world.ledger == untouched.ledger and world.pile == untouched.pile
}

test "however a visitor plays and pauses, each piece comes to rest on the table, right side out" (
  strokes: Strokes,
  pause: u8,
) {
  set_time_limit(5m)
  var world = play_with_mouse(strokes)
  pass_time(edit world, pause)
  let_go(edit world)
  pass_time(edit world, 900)
  expect world.pile.is_still()
  for piece in world.pile.pieces {
    places = piece.cloth.places
    expect places[..piece.site_count()].all(is_in_view)
    for [a, b, c, _] in piece.cloth.mesh.squares {
      expect (places[b] - places[a]).cross(places[c] - places[a]) > 0
    }
  }
}

// The charge is taken away once the piece has caught up with the hand, so that none pulls on it.
fn expect_rest_in_hand(edit world: World) {
  held = world.pile.held_by(:mouse) else return
  pass_time(edit world, 60)
  neutralize(edit world)
  pass_time(edit world, 240)
  expect_at_rest(edit world, held)
}

test "a piece in a still hand is at rest in five seconds, anywhere on the table" {
  set_time_limit(5m)
  var world = World(1)
  grab(edit world, each(Garment.wool_scarf, :silk_scarf, :nylon_sock, :balloon))
  slide(edit world, vec2(each(-90, -40, 0, 60, 90), each(-46, -20, 10, 46)), each(1, 60))
  expect world.pile.held_by(:mouse) is not none
  expect_rest_in_hand(edit world)
}

test "however a visitor plays, the piece in their hand is at rest five seconds after they stop" (
  strokes: Strokes,
  last: Stroke,
) {
  set_time_limit(5m)
  var world = play_with_mouse(strokes + [Stroke { ..last, tool: :fingers }])
  expect_rest_in_hand(edit world)
}

test "a scarf that's dropped with a twist in it doesn't tremble for ever" {
  var world =
    play_with_mouse([Stroke { from: :wool_scarf, node: 15, x: 22, y: 0, steps: 30, tool: none }])
  let_go(edit world)
  pass_time(edit world, 300)
  expect world.pile.is_still()
}

test "however a visitor plays, the world knows which pieces touch and which lie on top" (
  strokes: Strokes,
  is_still_pressed: Bool,
  rest: u8,
) {
  set_time_limit(5m)
  var world = play_with_mouse(strokes)
  if not is_still_pressed { let_go(edit world) }
  pass_time(edit world, rest)
  expect world.pile.stack.size == 7 and Set.of(world.pile.stack).size == 7
  expect_true_map(world.overlaps, world.pile)
}

test "in a heap of all seven pieces, each touches only what's just above and below it" {
  var world = World(1)
  for garment in Garment.all.reversed() { put_down(edit world, garment, vec2(0, -5)) }
  expect world.pile.stack == Garment.all.reversed() and world.overlaps.contacts.size > 500
  expect_true_map(world.overlaps, world.pile)
}
