// Where a needle's thread goes.
import shading { Vec2, vec2 }
import /site/src/laundry/garments { Garment }
import /site/src/laundry/shapes { line_distance }
import /site/src/testing/games { Carries, heap_up }
import /site/src/testing/inspecting {
  expect_as_new, middle_of, places_of, seams_on, sites_of, stitches_on, thread_on,
}
import /site/src/testing/playing {
  bend_scarf, draw_with, first_finger, lay_sock, pass_time, put_down, rub_at, second_finger, slide,
  slide_all, spread_scarf,
}
import /site/src/world { World }

// A stitch is straight, so it's no farther from a stroke than its ends are.
fn expect_by_stroke(world: World, stitches: [Stitch], from: Vec2, to: Vec2) {
  for site in stitches.flat_map(stitch => [stitch.a, stitch.b]) {
    expect line_distance(world.pile.place_of(site), from, to) <= 3
  }
}

test "a quick stroke of the needle sews an unbroken thread, and leaves the piece where it is" {
  var world = World(1)
  (before, center) = (world.embroidery.stitches.size, middle_of(world, :wool_sock))
  for _ in 0..2 {
    draw_with(edit world, :sew, vec2(-77.5, -32.3), vec2(-75.5, -12.4), 1)
  }

  sewn = world.embroidery.stitches[before..]
  expect sewn.size == 10
  for index in 1..sewn.size { expect sewn[index].a == sewn[index - 1].b }
  expect middle_of(world, :wool_sock) == center
}

test "a stroke from a sock's cuff to its toe sews both, but not the air between them" {
  var world = World(1)
  before = world.embroidery.stitches.size
  draw_with(edit world, :sew, vec2(-76, -34), vec2(-58, -4), 1)
  expect world.embroidery.stitches.size > before + 5

  // The thread that's drawn is just the thread that conducts.
  var stitched = Set<Size>()
  for stitch in world.embroidery.stitches {
    expect (world.pile.place_of(stitch.a) - world.pile.place_of(stitch.b)).length() < 3.2
    stitched.add(stitch.a)
    stitched.add(stitch.b)
  }

  for index, site in world.ledger.sites { expect site.has_thread == stitched.has(index) }
}

test "the needle won't sew the balloon, or join two pieces" {
  var world = World(1)
  before = world.embroidery.stitches.size
  draw_with(edit world, :sew, vec2(-6, 0), vec2(6, 0), 10)
  expect world.embroidery.stitches.size == before

  draw_with(edit world, :sew, vec2(-76, -20), vec2(-44, -20), 1)
  ends = world.embroidery.stitches[before..].map(
    stitch => (world.pile.owners[stitch.a], world.pile.owners[stitch.b])
  )
  expect Set.of(ends) == Set.of([
    (Garment.wool_sock, Garment.wool_sock),
    (Garment.polyester_sock, Garment.polyester_sock),
  ])
}

test "a short stroke across the ends of a bent scarf sews just there, and joins neither to the other" {
  var world = World(1)
  bend_scarf(edit world, vec2(-48, 25), vec2(-40, 26))
  draw_with(edit world, :sew, vec2(-46, 22), vec2(-42, 22), 60)
  expect not stitches_on(world, :wool_scarf).is_empty()
  expect_by_stroke(world, stitches_on(world, :wool_scarf), vec2(-46, 22), vec2(-42, 22))

  spread_scarf(edit world)
  rub_at(edit world, :balloon, vec2(-18, 27))
  expect world.charge_on(:wool_scarf) > 300
  for site in sites_of(world.pile, :wool_scarf) {
    expect world.pile.place_of(site).x > -50 or world.ledger.charges[site] == 0
  }
}

test "a stroke across a scarf's overlapping ends sews one of them, just there" {
  var world = World(1)
  bend_scarf(edit world, vec2(-44, 25), vec2(-44, 26))
  draw_with(edit world, :sew, vec2(-48, 25), vec2(-40, 27), each(1, 8, 60))
  expect stitches_on(world, :wool_scarf).size >= 3
  expect_by_stroke(world, stitches_on(world, :wool_scarf), vec2(-48, 25), vec2(-40, 27))
}

test "a stroke right across a scarf sews one seam from edge to edge, in however many moves" {
  var world = World(1)
  draw_with(edit world, :sew, vec2(-44, 5), vec2(-44, 45), each(1, 2, 3, 120))
  [seam] = seams_on(world, :wool_scarf) else panic("there should be one seam")
  heights = seam.map(site => world.pile.place_of(site).y)
  expect heights.any(y => y < 22) and heights.any(y => y > 32)
}

test "a stroke along a scarf sews the sock that lies across it, and not the scarf beneath" {
  var world = World(1)
  lay_sock(edit world)
  draw_with(edit world, :sew, vec2(-66, 24), vec2(-16, 29), each(1, 2, 120))
  [on_sock] = seams_on(world, :polyester_sock) else panic("the sock should have one seam")
  [left, right] = seams_on(world, :wool_scarf) else panic("the scarf should have two seams")
  expect on_sock.size >= 5 and left.size >= 5 and right.size >= 3
  expect left.all(site => world.pile.place_of(site).x < -48)
  expect right.all(site => world.pile.place_of(site).x > -42)
}

test "a stroke along a scarf sews each side of the balloon that lies on it, and not the balloon" {
  var world = World(1)
  put_down(edit world, :balloon, vec2(-44, 27))
  draw_with(edit world, :sew, vec2(-74, 22), vec2(-14, 29), each(1, 60))
  thread = places_of(world, thread_on(world, :wool_scarf))
  expect thread.any(place => place.x < -55) and thread.any(place => place.x > -33)
  expect not thread.any(place => -55 <= place.x <= -33)
  expect thread_on(world, :balloon).is_empty()
}

test "a stroke just off a scarf's edge sews that edge, and one that's 4 centimeters off doesn't" {
  (y, sewn): (F32, Int) = each((F32(18.5), 4), (F32(15), 0))
  var world = World(1)
  draw_with(edit world, :sew, vec2(-48, y), vec2(-42, y), each(1, 60))
  expect thread_on(world, :wool_scarf).size == sewn
}

test "two needles sew two seams, with no thread between them" {
  var world = World(1)
  world.press(first_finger, vec2(-74, 22), :sew)
  world.press(second_finger, vec2(-30, 30), :sew)
  slide_all(edit world, [(first_finger, vec2(-60, 24)), (second_finger, vec2(-14, 29))], 30)
  thread = places_of(world, thread_on(world, :wool_scarf))
  expect thread.count(place => place.x < -56) >= 7 and thread.count(place => place.x > -34) >= 8
  expect not thread.any(place => -56 <= place.x <= -34)
}

test "cloth that's pulled from under a still needle isn't sewn, even once the needle moves" {
  var world = World(1)
  world.press(first_finger, vec2(-32, 29), :sew)
  slide(edit world, vec2(-30, 29), 4, id: first_finger)
  sewn = thread_on(world, :wool_scarf).size
  world.press(second_finger, vec2(-14, 29), :drag)
  slide_all(edit world, [(first_finger, vec2(-30, 29)), (second_finger, vec2(6, 29))], 40)
  pass_time(edit world, 120)
  expect thread_on(world, :wool_scarf).size == sewn

  slide(edit world, vec2(-26, 29), 4, id: first_finger)
  expect sewn < thread_on(world, :wool_scarf).size <= sewn + 4
}

test "a needle sews a piece that another hand is holding" {
  var world = World(1)
  world.press(first_finger, vec2(-14, 29), :drag)
  world.press(second_finger, vec2(-74, 22), :sew)
  slide(edit world, vec2(-60, 24), 20, id: second_finger)
  expect thread_on(world, :wool_scarf).size >= 7 and world.pile.held_by(first_finger) == :wool_scarf
}

test "a needle whose scarf is washed in the middle of a seam sews on from where it is" {
  var world = World(1)
  world.press(:mouse, vec2(-74, 22), :sew)
  slide(edit world, vec2(-60, 24), 20)
  world.press(first_finger, vec2(-30, 30), :wash)
  pass_time(edit world, 10)
  expect_as_new(world, :wool_scarf)
  slide(edit world, vec2(-50, 26), 20)
  seam = stitches_on(world, :wool_scarf)
  expect seam.size >= 4 and seam.all(stitch => world.pile.place_of(stitch.a).x > -63)
}

// The piece that a hand finds at each quarter of a centimeter along a stroke.
fn pieces_along(world: World, from: Vec2, to: Vec2) -> List<(Vec2, Garment?)> {
  count = ((to - from).length() * 4).to_int_clamped(1, 10_000)
  List.filled_by(count + 1, index => {
    place = from.mix(to, F32(index) / F32(count))
    (place, aiming.spot_at(world.pile, place)?.garment)
  })
}

fn is_within(world: World, site: Size, distance: F32, place: Vec2) -> Bool {
  (world.pile.place_of(site) - place).length() <= distance
}

// A needle goes to a place in one move, and then some steps pass.
data Move { x: i8, y: i8, steps: Steps }
type Steps = Int where 0 <= it <= 5
type Moves = List<Move> where 1 <= it.size <= 4

test "however the laundry is heaped, a needle sews the top cloth along its path, and nothing else" (
  carries: Carries,
  start: (i8, i8),
  moves: Moves,
) {
  set_time_limit(5m)
  var world = World(1), from = vec2(F32(start.0), F32(start.1)) / 3
  heap_up(edit world, carries)
  world.press(:mouse, from, :sew)
  for move in moves {
    (to, count) = (vec2(F32(move.x), F32(move.y)) / 3, world.embroidery.stitches.size)
    world.move_hand(:mouse, to)
    path = pieces_along(world, from, to)
    for stitch in world.embroidery.stitches[count..] {
      expect path.any(
        ((place, top)) => top == world.pile.owners[stitch.a]
          and [stitch.a, stitch.b].all(site => is_within(world, site, 3, place))
      )
    }

    // Wherever the needle is well inside a stretch of one piece, that piece has thread by it.
    for index in 16..path.size - 16 {
      (place, some(top)) = path[index] else continue
      if top == :balloon or path[index - 16..index + 17].any(other => other.1 != top) { continue }
      if world.pile.piece(top).cloth.flat_at(place) is none { continue }
      expect stitches_on(world, top)
        .any(stitch => [stitch.a, stitch.b].any(site => is_within(world, site, 3, place)))
    }

    pass_time(edit world, move.steps)
    from = to
  }
}
