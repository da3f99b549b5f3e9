// What visitors' hands do, for tests of the world that need no page.
import shading { Vec2, vec2 }
import ./hand { HandId, Tool }
import ./laundry/garments { Garment }
import ./laundry/pile { Pile }
import ./rules/ledger { Ledger }
import ./world { World }

pub fn pass_time(edit world: World, steps: Int) {
  for _ in 0..steps { world.step() }
}

pub fn middle_of(world: World, garment: Garment) -> Vec2 {
  world.pile.piece(garment).cloth.center()
}

// These use the mouse, unless they're given another hand.
pub fn hand_at(world: World, id: HandId = :mouse) -> Vec2 { world.hands[id].at }

pub fn grab(edit world: World, garment: Garment) {
  let_go(edit world)
  world.press(:mouse, middle_of(world, garment), :fingers)
}

pub fn let_go(edit world: World) { world.lift(:mouse) }

pub fn slide(edit world: World, to: Vec2, steps: Int, id: HandId = :mouse) {
  slide_all(edit world, [(id, to)], steps)
}

// Moves several hands at the same time.
pub fn slide_all(edit world: World, goals: [(HandId, Vec2)], steps: Int) {
  starts = goals.map(((id, _)) => hand_at(world, id: id))
  for step in 1..=steps {
    for index, (id, to) in goals {
      world.move_hand(id, starts[index].mix(to, F32(step) / F32(steps)))
    }

    world.step()
  }
}

pub fn draw_with(edit world: World, tool: Tool, from: Vec2, to: Vec2, steps: Int) {
  let_go(edit world)
  world.press(:mouse, from, tool)
  slide(edit world, to, steps)
  let_go(edit world)
}

// Picks a piece up, and rubs it from side to side at a place.
pub fn rub_at(edit world: World, garment: Garment, place: Vec2) {
  grab(edit world, garment)
  rub_all(edit world, [(:mouse, place)])
}

// Each hand carries what it holds to its own place, and rubs it there.
pub fn rub_all(edit world: World, places: [(HandId, Vec2)]) {
  slide_all(edit world, places, 20)
  for stroke in 0..12 {
    aside = vec2(if stroke % 2 == 0 { 8 } else { -8 }, 0)
    slide_all(edit world, places.map(((id, place)) => (id, place + aside)), 10)
  }
}

// Carries a piece to a place, and leaves it there to settle.
pub fn put_down(edit world: World, garment: Garment, place: Vec2) {
  grab(edit world, garment)
  slide(edit world, place, 60)
  pass_time(edit world, 30)
  let_go(edit world)
  pass_time(edit world, 200)
}

// Lays the polyester sock across the wool scarf, which charges both on the way.
pub fn lay_sock(edit world: World) {
  world.press(:mouse, vec2(-44, -14), :fingers)
  for y in [10, 27] { slide(edit world, vec2(-44, F32(y)), 30) }
  pass_time(edit world, 60)
  let_go(edit world)
  pass_time(edit world, 180)
}

// A hand takes a site of a piece to somewhere in the middle of the table.
pub data Pinch { node: u8, x: i8, y: i8 }

// One or two hands carry a piece, which bunches or folds it, and they may go on holding it.
pub data Carry { garment: Garment, first: Pinch, second: Pinch?, stays: Bool }
pub type Carries = List<Carry> where 1 <= it.size <= 5

pub fn heap_up(edit world: World, carries: [Carry]) {
  for index, carry in carries {
    sites = sites_of(world.pile, carry.garment)
    var goals = List<(HandId, Vec2)>()
    for pinch in [some(carry.first), carry.second].filter_map(used => used) {
      id = HandId.finger(10 + index * 2 + goals.size)
      world.press(id, world.pile.place_of(sites[pinch.node % sites.size]), :fingers)
      goals.push((id, vec2(F32(pinch.x), F32(pinch.y)) / 8))
    }

    slide_all(edit world, goals, 30)
    pass_time(edit world, 20)
    for (id, _) in goals {
      if not carry.stays { world.lift(id) }
    }
  }
}

pub fn sites_of(pile: Pile, garment: Garment) -> List<Size> {
  piece = pile.piece(garment)
  List.filled_by(piece.site_count(), node => Size(piece.first_site + node))
}

// The site of a piece that's nearest to a place on the table.
pub fn site_by(pile: Pile, garment: Garment, place: Vec2) -> Size {
  sites_of(pile, garment).min_by(site => (pile.place_of(site) - place).length())
    else panic("a piece has sites")
}

// Charges just one site, by rubbing it on a sock from the end of the series and draining that.
pub fn give_charge(edit ledger: Ledger, site: Size, units: Int) {
  donor = ledger.sites.find_where(
    other => other.material == (if units > 0 { :polyester } else { :nylon })
  ) else panic("both socks are on the table")
  ledger.set_moisture(donor, 1)
  for _ in 0..units.abs() {
    _ = ledger.rub(site, donor)
    _ = ledger.leak(donor)
  }

  ledger.set_moisture(donor, 0)
  expect ledger.charges[site] == units
}

// Where the spot that a hand holds lies on the table.
pub fn held_spot(world: World, id: HandId) -> Vec2 {
  hold = world.pile.holds[id]
  world.pile.piece(hold.garment).cloth.places[hold.grip.node]
}
