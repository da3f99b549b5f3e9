// What visitors' hands do, for tests of the world that need no page.
import shading { Vec2, vec2 }
import /site/src/hand { HandId, Tool }
import /site/src/laundry/garments { Garment }
import /site/src/rules/ledger { Ledger }
import /site/src/world { World }
import ./inspecting { middle_of, places_of, sites_of }

pub const first_finger = HandId.finger(1)
pub const second_finger = HandId.finger(2)
pub const third_finger = HandId.finger(3)

pub fn pass_time(edit world: World, steps: Int) {
  for _ in 0..steps { world.step() }
}

// These use the mouse, unless they're given another hand.
pub fn hand_at(world: World, id: HandId = :mouse) -> Vec2 { world.hands[id].at }

pub fn grab(edit world: World, garment: Garment) {
  let_go(edit world)
  world.press(:mouse, middle_of(world, garment), :drag)
}

pub fn let_go(edit world: World) { world.lift(:mouse) }

pub fn slide(edit world: World, to: Vec2, steps: Int, id: HandId = :mouse) {
  slide_all(edit world, [(id, to)], steps)
}

// Moves several hands at the same time.
pub fn slide_all(edit world: World, goals: [(HandId, Vec2)], steps: Int) {
  starts = goals.map(((id, _)) => hand_at(world, id: id))
  for step in 1..=steps {
    for index, (id, to) in goals {
      world.move_hand(id, starts[index].mix(to, F32(step) / F32(steps)))
    }

    world.step()
  }
}

pub fn draw_with(edit world: World, tool: Tool, from: Vec2, to: Vec2, steps: Int) {
  let_go(edit world)
  world.press(:mouse, from, tool)
  slide(edit world, to, steps)
  let_go(edit world)
}

// Picks a piece up, and rubs it from side to side at a place.
pub fn rub_at(edit world: World, garment: Garment, place: Vec2) {
  grab(edit world, garment)
  rub_all(edit world, [(:mouse, place)])
}

// Each hand carries what it holds to its own place, and rubs it there.
pub fn rub_all(edit world: World, places: [(HandId, Vec2)]) {
  slide_all(edit world, places, 20)
  for stroke in 0..12 {
    aside = vec2(if stroke % 2 == 0 { 8 } else { -8 }, 0)
    slide_all(edit world, places.map(((id, place)) => (id, place + aside)), 10)
  }
}

// Carries a piece to a place, and leaves it there to settle.
pub fn put_down(edit world: World, garment: Garment, place: Vec2) {
  grab(edit world, garment)
  slide(edit world, place, 60)
  pass_time(edit world, 30)
  let_go(edit world)
  pass_time(edit world, 200)
}

pub fn wash_at(edit world: World, place: Vec2) { draw_with(edit world, :wash, place, place, 0) }

pub fn wash(edit world: World, garment: Garment) { wash_at(edit world, middle_of(world, garment)) }

// Lays the polyester sock across the wool scarf, which charges both on the way.
pub fn lay_sock(edit world: World) {
  world.press(:mouse, vec2(-44, -14), :drag)
  for y in [10, 27] { slide(edit world, vec2(-44, F32(y)), 30) }
  pass_time(edit world, 60)
  let_go(edit world)
  pass_time(edit world, 180)
}

// Holds the wool sock with the first finger, and the balloon on top of it with the second.
pub fn hold_balloon_on_sock() -> World {
  var world = World(1)
  world.press(first_finger, vec2(-76, -24), :drag)
  world.press(second_finger, vec2(-2, 0), :drag)
  slide(edit world, vec2(-70, -20), 30, id: second_finger)
  pass_time(edit world, 60)
  world
}

// Sews each site of every piece but the balloon to all eight of its neighbors.
pub fn sew_everything(edit world: World) {
  for garment in Garment.all {
    places = places_of(world, sites_of(world.pile, garment))
    for index, from in places {
      for to in places[..index] {
        if (to - from).length() < 3.3 { draw_with(edit world, :sew, from, to, 1) }
      }
    }
  }
}

// Rubs the balloon on the wool scarf, and the nylon sock on the silk one.
pub fn rub_two_pairs(seed: u32) -> World {
  var world = World(seed)
  world.press(first_finger, vec2(-2, 0), :drag)
  world.press(second_finger, vec2(33, -8), :drag)
  rub_all(edit world, [(first_finger, vec2(-22, 30)), (second_finger, vec2(60, 27))])
  world
}

const left_end = vec2(-74, 22)
const right_end = vec2(-14, 29)

// Takes the wool scarf by its ends, carries them to two places in a second, and holds them for two.
pub fn bend_scarf(edit world: World, left: Vec2, right: Vec2) {
  world.press(first_finger, left_end, :drag)
  world.press(second_finger, right_end, :drag)
  slide_all(edit world, [(first_finger, left), (second_finger, right)], 60)
  pass_time(edit world, 120)
}

pub fn spread_scarf(edit world: World) {
  slide_all(edit world, [(first_finger, left_end), (second_finger, right_end)], 60)
  pass_time(edit world, 120)
  world.lift_all()
}

// Charges just one site, by rubbing it on a sock from the end of the series and draining that.
pub fn give_charge(edit ledger: Ledger, site: Size, units: Int) {
  donor = ledger.sites.find_where(
    other => other.material == (if units > 0 { :polyester } else { :nylon })
  ) else panic("both socks are on the table")
  ledger.set_moisture(donor, 1)
  for _ in 0..units.abs() {
    _ = ledger.rub(site, donor)
    _ = ledger.leak(donor)
  }

  ledger.set_moisture(donor, 0)
  expect ledger.charges[site] == units
}

// Expects a piece to lie just where it is for the next ten seconds.
pub fn expect_at_rest(edit world: World, garment: Garment) {
  places = copy world.pile.piece(garment).cloth.places
  for _ in 0..600 {
    world.step()
    cloth = world.pile.piece(garment).cloth
    expect cloth.is_still and cloth.places == places
  }
}
