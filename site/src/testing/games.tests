// Generated play, which leaves the table in states that nobody would think to write out.
import shading { Vec2, vec2 }
import /site/src/hand { HandId, Tool }
import /site/src/laundry/garments { Garment }
import /site/src/world { World }
import ./inspecting { middle_of, place_on }
import ./playing { let_go, pass_time, slide, slide_all }

type Steps = Int where 0 <= it <= 40

// The mouse lifts, presses at a site of a piece and goes somewhere. It can go well beyond the
// table, and can move or be lifted between two steps.
pub data Stroke { from: Garment, node: u8, x: i8, y: i8, steps: Steps, tool: Tool? }
pub type Strokes = List<Stroke> where it.size <= 10

pub fn play_with_mouse(strokes: [Stroke]) -> World {
  var world = World(1)
  for stroke in strokes {
    let_go(edit world)
    world.press(:mouse, place_on(world, stroke.from, stroke.node), stroke.tool else :drag)
    slide(edit world, vec2(F32(stroke.x), F32(stroke.y)), stroke.steps)
  }

  world
}

// A new finger draws a tool from the middle of a piece to somewhere else, and may stay pressed
// there.
pub data Touch { from: Garment, tool: Tool?, x: i8, y: i8, stays: Bool }
pub type Touches = List<Touch> where it.size <= 8

pub fn play_with_fingers(touches: [Touch]) -> World {
  var world = World(1)
  for index, touch in touches {
    id = HandId.finger(10 + index)
    world.press(id, middle_of(world, touch.from), touch.tool else :drag)
    slide(edit world, vec2(F32(touch.x), F32(touch.y)) / 2, 15, id: id)
    if not touch.stays { world.lift(id) }
  }

  world
}

// A hand takes a site of a piece to somewhere in the middle of the table.
pub data Pinch { node: u8, x: i8, y: i8 }

// One or two hands carry a piece, which bunches or folds it, and they may go on holding it.
pub data Carry { garment: Garment, first: Pinch, second: Pinch?, stays: Bool }
pub type Carries = List<Carry> where 1 <= it.size <= 5

pub fn heap_up(edit world: World, carries: [Carry]) {
  for index, carry in carries {
    var goals = List<(HandId, Vec2)>()
    for pinch in [some(carry.first), carry.second].filter_map(used => used) {
      id = HandId.finger(10 + index * 2 + goals.size)
      world.press(id, place_on(world, carry.garment, pinch.node), :drag)
      goals.push((id, vec2(F32(pinch.x), F32(pinch.y)) / 8))
    }

    slide_all(edit world, goals, 30)
    pass_time(edit world, 20)
    for (id, _) in goals {
      if not carry.stays { world.lift(id) }
    }
  }
}
