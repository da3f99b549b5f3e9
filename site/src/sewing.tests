// Where a needle's thread goes.
import shading { Vec2, vec2 }
import ./charge/thread { Stitch }
import ./laundry/garments { Garment }
import ./laundry/shapes { line_distance }
import ./testing/games { Carries, heap_up }
import ./testing/inspecting { seams_on, sites_of, stitches_on }
import ./testing/playing { bend_scarf, draw_with, lay_sock, pass_time, rub_at, spread_scarf }
import ./world { World }

// A stitch is straight, so it's no farther from a stroke than its ends are.
fn expect_by_stroke(world: World, stitches: [Stitch], from: Vec2, to: Vec2) {
  for site in stitches.flat_map(stitch => [stitch.a, stitch.b]) {
    expect line_distance(world.pile.place_of(site), from, to) <= 3
  }
}

test "a short stroke across the ends of a bent scarf sews just there, and joins neither to the other" {
  var world = World(1)
  bend_scarf(edit world, vec2(-48, 25), vec2(-40, 26))
  draw_with(edit world, :needle, vec2(-46, 22), vec2(-42, 22), 60)
  expect not stitches_on(world, :wool_scarf).is_empty()
  expect_by_stroke(world, stitches_on(world, :wool_scarf), vec2(-46, 22), vec2(-42, 22))

  spread_scarf(edit world)
  rub_at(edit world, :balloon, vec2(-18, 27))
  expect world.charge_on(:wool_scarf) > 300
  for site in sites_of(world.pile, :wool_scarf) {
    expect world.pile.place_of(site).x > -50 or world.ledger.charges[site] == 0
  }
}

test "a stroke across a scarf's overlapping ends sews one of them, just there" {
  var world = World(1)
  bend_scarf(edit world, vec2(-44, 25), vec2(-44, 26))
  draw_with(edit world, :needle, vec2(-48, 25), vec2(-40, 27), each(1, 8, 60))
  expect stitches_on(world, :wool_scarf).size >= 3
  expect_by_stroke(world, stitches_on(world, :wool_scarf), vec2(-48, 25), vec2(-40, 27))
}

test "a stroke right across a scarf sews one seam from edge to edge, in however many moves" {
  var world = World(1)
  draw_with(edit world, :needle, vec2(-44, 5), vec2(-44, 45), each(1, 2, 3, 120))
  [seam] = seams_on(world, :wool_scarf) else panic("there should be one seam")
  heights = seam.map(site => world.pile.place_of(site).y)
  expect heights.any(y => y < 22) and heights.any(y => y > 32)
}

test "a stroke along a scarf sews the sock that lies across it, and not the scarf beneath" {
  var world = World(1)
  lay_sock(edit world)
  draw_with(edit world, :needle, vec2(-66, 24), vec2(-16, 29), each(1, 2, 120))
  [on_sock] = seams_on(world, :polyester_sock) else panic("the sock should have one seam")
  [left, right] = seams_on(world, :wool_scarf) else panic("the scarf should have two seams")
  expect on_sock.size >= 5 and left.size >= 5 and right.size >= 3
  expect left.all(site => world.pile.place_of(site).x < -48)
  expect right.all(site => world.pile.place_of(site).x > -42)
}

// The piece that a hand finds at each quarter of a centimeter along a stroke.
fn pieces_along(world: World, from: Vec2, to: Vec2) -> List<(Vec2, Garment?)> {
  count = ((to - from).length() * 4).to_int_clamped(1, 10_000)
  List.filled_by(count + 1, index => {
    place = from.mix(to, F32(index) / F32(count))
    (place, world.pile.site_at(place).map(site => world.pile.owners[site]))
  })
}

fn is_within(world: World, site: Size, distance: F32, place: Vec2) -> Bool {
  (world.pile.place_of(site) - place).length() <= distance
}

// A needle goes to a place in one move, and then some steps pass.
data Move { x: i8, y: i8, steps: Steps }
type Steps = Int where 0 <= it <= 5
type Moves = List<Move> where 1 <= it.size <= 4

test "however the laundry is heaped, a needle sews the top cloth along its path, and nothing else" (
  carries: Carries,
  start: (i8, i8),
  moves: Moves,
) {
  set_time_limit(5m)
  var world = World(1), from = vec2(F32(start.0), F32(start.1)) / 3
  heap_up(edit world, carries)
  world.press(:mouse, from, :needle)
  for move in moves {
    (to, count) = (vec2(F32(move.x), F32(move.y)) / 3, world.embroidery.stitches.size)
    world.move_hand(:mouse, to)
    path = pieces_along(world, from, to)
    for stitch in world.embroidery.stitches[count..] {
      expect path.any(
        ((place, top)) => top == world.pile.owners[stitch.a]
          and [stitch.a, stitch.b].all(site => is_within(world, site, 3, place))
      )
    }

    // Wherever the needle is well inside a stretch of one piece, that piece has thread by it.
    for index in 16..path.size - 16 {
      (place, some(top)) = path[index] else continue
      if top == :balloon or path[index - 16..index + 17].any(other => other.1 != top) { continue }
      if world.pile.piece(top).cloth.flat_at(place) is none { continue }
      expect stitches_on(world, top)
        .any(stitch => [stitch.a, stitch.b].any(site => is_within(world, site, 3, place)))
    }

    pass_time(edit world, move.steps)
    from = to
  }
}
