// What a visitor's hand does, for tests of the world that need no page.
import shading { Vec2, vec2 }
import ./hand { Hand }
import ./laundry/garments { Garment }
import ./world { World }

pub fn pass_time(edit world: World, steps: Int) {
  for _ in 0..steps { world.step() }
}

pub fn middle_of(world: World, garment: Garment) -> Vec2 {
  world.pile.piece(garment).cloth.center()
}

pub fn grab(edit world: World, garment: Garment) {
  let_go(edit world)
  world.move_hand(Hand { at: middle_of(world, garment), is_pressed: true })
}

pub fn let_go(edit world: World) { world.move_hand(Hand { at: world.hand.at }) }

pub fn slide(edit world: World, to: Vec2, steps: Int) {
  from = world.hand.at
  for step in 1..=steps {
    world.move_hand(Hand { ..world.hand, at: from.mix(to, F32(step) / F32(steps)) })
    world.step()
  }
}

// Picks a piece up, and rubs it from side to side at a place.
pub fn rub_at(edit world: World, garment: Garment, place: Vec2) {
  grab(edit world, garment)
  slide(edit world, place, 20)
  for _ in 0..6 {
    slide(edit world, place + vec2(8, 0), 10)
    slide(edit world, place - vec2(8, 0), 10)
  }
}
