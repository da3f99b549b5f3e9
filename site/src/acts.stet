// The things that the demonstrator knows how to do.
import shading { Vec2, vec2 }
import ./dice { Dice }
import ./hand { Tool }
import ./laundry/bench
import ./laundry/garments { Garment }
import ./world { World }

// A goal that's a site moves with its piece.
pub type Goal = fixed(Vec2) | site(Size)

pub fn Goal.place(self, world: World) -> Vec2 {
  match self {
    :fixed(place) => place
    :site(site) => world.pile.place_of(site)
  }
}

pub data Gesture { goal: Goal, ticks: Int, is_pressed: Bool = true, tool: Tool = :fingers }

// It opens with the classic balloon on wool, and then shows off the thread. After that it
// improvises.
pub fn choose(number: Int, world: World, edit dice: Dice) -> List<Gesture> {
  if number == 0 {
    return rub_and_peel(world, :balloon, site_on(world, :wool_scarf, vec2(18, 0)), edit dice)
  }

  if number == 1 {
    return rub_and_peel(world, :nylon_sock, site_on(world, :silk_scarf, vec2(-22, 0)), edit dice)
  }

  if number % 6 == 2 { return spray(world) }

  held = dice.pick(Garment.all)
  other = dice.pick(Garment.all.filter(garment => garment.material != held.material))
  flat = vec2(dice.between(-0.25, 0.25) * other.shape.width, 0)
  rub_and_peel(world, held, site_on(world, other, flat), edit dice)
}

fn site_on(world: World, garment: Garment, flat: Vec2) -> Size {
  piece = world.pile.piece(garment)
  piece.first_site + piece.cloth.mesh.site_near(flat)
}

fn rub_and_peel(world: World, wanted: Garment, target: Size, edit dice: Dice) -> List<Gesture> {
  // If another piece lies over the one that's wanted, that's the one that the hand will get.
  handle = site_on(world, wanted, vec2(-2, 0))
  held = world.pile.owners[world.pile.site_at(world.pile.place_of(handle)) else handle]
  spot = world.pile.place_of(target)
  var gestures: List<Gesture> = [
    Gesture { goal: :site(handle), ticks: 45, is_pressed: false },
    Gesture { goal: :fixed(spot), ticks: 50 },
  ]

  for stroke in 0..9 {
    swing = vec2(if stroke % 2 == 0 { 10 } else { -10 }, dice.between(-5, 5))
    gestures.push(Gesture { goal: :fixed(spot + swing), ticks: 16 })
  }

  clearing = clearing_near(world, held, spot, edit dice)
  gestures.push(Gesture { goal: :fixed(clearing), ticks: 130 })
  gestures.push(Gesture { goal: :fixed(clearing + dice.heading() * 6), ticks: 80 })
  if dice.chance(0.35) {
    gestures.push(Gesture { goal: :fixed(bench.ball + vec2(-19, 8)), ticks: 70 })
    gestures.push(Gesture { goal: :fixed(bench.ball + vec2(6, 19)), ticks: 80 })
  }

  // Putting each piece back keeps the table from ending up as one heap.
  gestures.push(Gesture { goal: :fixed(vec2(held.x, held.y)), ticks: 80 })
  gestures
}

// The emptiest of some places that are a long spark's length from `spot`.
fn clearing_near(world: World, held: Garment, spot: Vec2, edit dice: Dice) -> Vec2 {
  var best = spot, most_room: F32 = 0
  for _ in 0..24 {
    place = spot + dice.heading() * 38
    room = room_at(world, held, place)
    if room > most_room { (best, most_room) = (place, room) }
  }

  best
}

// The distance to the nearest other piece, or to the table's edge.
fn room_at(world: World, held: Garment, place: Vec2) -> F32 {
  to_edge = bench.size / 2 - place.abs()
  var room = min(to_edge.x, to_edge.y)
  for site, owner in world.pile.owners {
    if owner != held {
      room = min(room, (world.pile.place_of(site) - place).length())
    }
  }

  room
}

// Mists the piece that has the most charge.
fn spray(world: World) -> List<Gesture> {
  garment = Garment.all.max_by(other => world.charge_on(other).abs()) else panic("there are pieces")
  reach = vec2(garment.shape.width * 0.3, 2)
  [
    Gesture {
      goal: :site(site_on(world, garment, reach)),
      ticks: 60,
      is_pressed: false,
      tool: :spray,
    },
    Gesture { goal: :site(site_on(world, garment, reach * -0.5)), ticks: 130, tool: :spray },
    Gesture { goal: :fixed(vec2(-12, -20)), ticks: 120, is_pressed: false, tool: :spray },
  ]
}
