// The things that the demonstrator knows how to do.
import shading { Vec2, vec2 }
import ./dice { Dice }
import ./hand { Tool }
import ./laundry/aiming
import ./laundry/bench
import ./laundry/garments { Garment }
import ./world { World }

// A goal that's a site moves with its piece.
pub type Goal = fixed(Vec2) | site(Size)

pub fn Goal.place(self, world: World) -> Vec2 {
  match self {
    :fixed(place) => place
    :site(site) => world.pile.place_of(site)
  }
}

// If there's a `second` goal, a second hand goes there, and presses when the first does.
pub data Gesture {
  goal: Goal,
  second: Goal? = none,
  ticks: Int,
  is_pressed: Bool = true,
  tool: Tool = :drag,
} where tool != :wash

// It opens with the classic balloon on wool, and then shows off the thread. After that it
// improvises, and two acts in every six take both hands.
pub fn choose(number: Int, world: World, edit dice: Dice) -> List<Gesture> {
  if number == 0 {
    return rub_and_peel(world, :balloon, world.pile.site_of(:wool_scarf, vec2(18, 0)), edit dice)
  }

  if number == 1 {
    return rub_and_peel(
      world,
      :nylon_sock,
      world.pile.site_of(:silk_scarf, vec2(-22, 0)),
      edit dice,
    )
  }

  if number % 6 == 2 { return spray(world) }
  if number % 6 == 3 { return hold_and_peel(world, edit dice) }
  if number % 6 == 5 {
    return stretch(world, dice.pick([Garment.wool_scarf, :silk_scarf]))
  }

  held = dice.pick(Garment.all)
  other = dice.pick(Garment.all.filter(garment => garment.material != held.material))
  flat = vec2(dice.between(-0.25, 0.25) * other.shape.width, 0)
  rub_and_peel(world, held, world.pile.site_of(other, flat), edit dice)
}

fn rub_and_peel(world: World, wanted: Garment, target: Size, edit dice: Dice) -> List<Gesture> {
  // If another piece lies over the one that's wanted, that's the one that the hand will get.
  handle = world.pile.site_of(wanted, vec2(-2, 0))
  held = aiming.spot_at(world.pile, world.pile.place_of(handle))?.garment else wanted
  spot = world.pile.place_of(target)
  var gestures: List<Gesture> = [
    Gesture { goal: :site(handle), ticks: 45, is_pressed: false },
    Gesture { goal: :fixed(spot), ticks: 50 },
  ]

  for stroke in 0..9 {
    swing = vec2(if stroke % 2 == 0 { 10 } else { -10 }, dice.between(-5, 5))
    gestures.push(Gesture { goal: :fixed(spot + swing), ticks: 16 })
  }

  clearing = clearing_near(world, held, spot, edit dice)
  gestures.push(Gesture { goal: :fixed(clearing), ticks: 130 })
  gestures.push(Gesture { goal: :fixed(clearing + dice.heading() * 6), ticks: 80 })
  if dice.chance(0.35) {
    gestures.push(Gesture { goal: :fixed(bench.ball + vec2(-19, 8)), ticks: 70 })
    gestures.push(Gesture { goal: :fixed(bench.ball + vec2(6, 19)), ticks: 80 })
  }

  // Putting each piece back keeps the table from ending up as one heap.
  gestures.push(Gesture { goal: :fixed(vec2(held.x, held.y)), ticks: 80 })
  gestures
}

// One hand holds a sock by its cuff, while the other rubs something on its foot and peels that off.
fn hold_and_peel(world: World, edit dice: Dice) -> List<Gesture> {
  (held, rubbed) = dice.pick([(Garment.wool_sock, Garment.polyester_sock), (:nylon_sock, :balloon)])
  cuff = world.pile.site_of(held, vec2(-6, -16))
  var gestures = rub_and_peel(world, rubbed, world.pile.site_of(held, vec2(-4, 6)), edit dice)
  for edit gesture in gestures {
    gesture.second = if gesture.is_pressed {
      :fixed(world.pile.place_of(cuff))
    } else {
      :site(cuff)
    }
  }

  gestures
}

// Takes a scarf by both ends, bunches it, pulls it taut, turns it each way and lays it back.
fn stretch(world: World, scarf: Garment) -> List<Gesture> {
  [left, right] = [vec2(-28, 0), vec2(28, 0)]
      .map(flat => world.pile.site_of(scarf, flat))
      .sorted_by(site => world.pile.place_of(site).x.to_int_clamped(-100, 100))
    else panic("a scarf has two ends")
  var gestures: List<Gesture> = [
    Gesture { goal: :site(left), second: :site(right), ticks: 50, is_pressed: false },
  ]

  (home, lifted) = (vec2(scarf.x, scarf.y), vec2(scarf.x, scarf.y - 8))
  for (middle, arm) in [
    (home, vec2(14, 0)),
    (lifted, vec2(31, 0)),
    (lifted, vec2(26, -15)),
    (lifted, vec2(26, 15)),
    (home, vec2(28, 0)),
  ] {
    gestures.push(Gesture { goal: :fixed(middle - arm), second: :fixed(middle + arm), ticks: 65 })
  }

  gestures
}

// The emptiest of some places that are a long spark's length from `spot`.
fn clearing_near(world: World, held: Garment, spot: Vec2, edit dice: Dice) -> Vec2 {
  var best = spot, most_room: F32 = 0
  for _ in 0..24 {
    place = spot + dice.heading() * 38
    room = room_at(world, held, place)
    if room > most_room { (best, most_room) = (place, room) }
  }

  best
}

// The distance to the nearest other piece, or to the table's edge.
fn room_at(world: World, held: Garment, place: Vec2) -> F32 {
  to_edge = bench.size / 2 - place.abs()
  var room = min(to_edge.x, to_edge.y)
  for site, owner in world.pile.owners {
    if owner != held {
      room = min(room, (world.pile.place_of(site) - place).length())
    }
  }

  room
}

// Mists the piece that has the most charge.
fn spray(world: World) -> List<Gesture> {
  garment = Garment.all.max_by(other => world.charge_on(other).abs()) else panic("there are pieces")
  reach = vec2(garment.shape.width * 0.3, 2)
  [
    Gesture {
      goal: :site(world.pile.site_of(garment, reach)),
      ticks: 60,
      is_pressed: false,
      tool: :spray,
    },
    Gesture { goal: :site(world.pile.site_of(garment, reach * -0.5)), ticks: 130, tool: :spray },
    Gesture { goal: :fixed(vec2(-12, -20)), ticks: 120, is_pressed: false, tool: :spray },
  ]
}
