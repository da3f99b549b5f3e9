// What a visitor's hand does, for tests of the world that need no page.
import shading { Vec2, vec2 }
import ./hand { Hand, Tool }
import ./laundry/garments { Garment }
import ./laundry/pile { Pile }
import ./rules/ledger { Ledger }
import ./world { World }

pub fn pass_time(edit world: World, steps: Int) {
  for _ in 0..steps { world.step() }
}

pub fn middle_of(world: World, garment: Garment) -> Vec2 {
  world.pile.piece(garment).cloth.center()
}

pub fn grab(edit world: World, garment: Garment) {
  let_go(edit world)
  world.move_hand(Hand { at: middle_of(world, garment), is_pressed: true })
}

pub fn let_go(edit world: World) { world.move_hand(Hand { at: world.hand.at }) }

pub fn slide(edit world: World, to: Vec2, steps: Int) {
  from = world.hand.at
  for step in 1..=steps {
    world.move_hand(Hand { ..world.hand, at: from.mix(to, F32(step) / F32(steps)) })
    world.step()
  }
}

pub fn draw_with(edit world: World, tool: Tool, from: Vec2, to: Vec2, steps: Int) {
  let_go(edit world)
  world.move_hand(Hand { at: from, is_pressed: true, tool })
  slide(edit world, to, steps)
  let_go(edit world)
}

// Picks a piece up, and rubs it from side to side at a place.
pub fn rub_at(edit world: World, garment: Garment, place: Vec2) {
  grab(edit world, garment)
  slide(edit world, place, 20)
  for _ in 0..6 {
    slide(edit world, place + vec2(8, 0), 10)
    slide(edit world, place - vec2(8, 0), 10)
  }
}

// Carries a piece to a place, and leaves it there to settle.
pub fn put_down(edit world: World, garment: Garment, place: Vec2) {
  grab(edit world, garment)
  slide(edit world, place, 60)
  pass_time(edit world, 30)
  let_go(edit world)
  pass_time(edit world, 200)
}

pub fn sites_of(pile: Pile, garment: Garment) -> List<Size> {
  piece = pile.piece(garment)
  List.filled_by(piece.site_count(), node => Size(piece.first_site + node))
}

// The site of a piece that's nearest to a place on the table.
pub fn site_by(pile: Pile, garment: Garment, place: Vec2) -> Size {
  sites_of(pile, garment).min_by(site => (pile.place_of(site) - place).length())
    else panic("a piece has sites")
}

// Charges just one site, by rubbing it on a sock from the end of the series and draining that.
pub fn give_charge(edit ledger: Ledger, site: Size, units: Int) {
  donor = ledger.sites.find_where(
    other => other.material == (if units > 0 { :polyester } else { :nylon })
  ) else panic("both socks are on the table")
  ledger.set_moisture(donor, 1)
  for _ in 0..units.abs() {
    _ = ledger.rub(site, donor)
    _ = ledger.leak(donor)
  }

  ledger.set_moisture(donor, 0)
  expect ledger.charges[site] == units
}
