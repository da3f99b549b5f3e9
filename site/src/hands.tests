// What hands hold, and how several of them share the table.
import shading { vec2 }
import ./hand { HandId, Tool }
import ./laundry/garments { Garment }
import ./testing/inspecting { held_spot, is_in_view, middle_of, place_on, sites_of }
import ./testing/playing {
  expect_at_rest, first_finger, hand_at, hold_balloon_on_sock, let_go, pass_time, second_finger,
  slide, slide_all, third_finger,
}
import ./world { World, neutralize }

test "no tool does anything until it's pressed" {
  var world = World(1), untouched = World(1)
  world.press(:mouse, vec2(-70, 10), each(Tool.drag, :spray, :sew, :wash))
  let_go(edit world)
  for step in 0..30 {
    world.move_hand(:mouse, vec2(-70, 25).mix(vec2(-20, 30), F32(step) / 30))
    world.step()
  }

  pass_time(edit untouched, 30)
  expect world.ledger == untouched.ledger and world.pile == untouched.pile
}

test "a press on the bare table picks up nothing that it then passes over" {
  var world = World(1)
  world.press(:mouse, vec2(-15, -30), :drag)
  slide(edit world, middle_of(world, :balloon), 20)
  expect world.pile.held_by(:mouse) is none
}

test "fingers that rest on bare table, or lift from it, make no difference to a rub" {
  var alone = World(1), crowded = World(1)
  resting = each(1, 9)
  for finger in 0..resting {
    crowded.press(:finger(10 + finger), vec2(20 + F32(finger), -40), :drag)
  }

  alone.press(first_finger, vec2(-2, 0), :drag)
  crowded.press(first_finger, vec2(-2, 0), :drag)
  for stroke in 0..=12 {
    x: F32 = if stroke == 0 { -22 } else if stroke % 2 == 1 { -14 } else { -30 }
    slide(edit alone, vec2(x, 30), if stroke == 0 { 20 } else { 10 }, id: first_finger)
    slide(edit crowded, vec2(x, 30), if stroke == 0 { 20 } else { 10 }, id: first_finger)
    if stroke >= 6 { crowded.lift(:finger(4 + stroke)) }
  }

  expect -1000 < crowded.charge_on(:balloon) < -860
  expect crowded.charge_on(:wool_scarf) == -crowded.charge_on(:balloon)
  expect crowded.ledger == alone.ledger and crowded.pile == alone.pile
}

test "an eleventh finger does nothing until it presses again, but the mouse and keyboard still play" {
  var world = World(1)
  for finger in 10..20 { world.press(:finger(finger), vec2(20, -40), :drag) }
  world.press(first_finger, vec2(-2, 0), :drag)
  world.press(:mouse, vec2(33, -8), :drag)
  world.press(:keyboard, vec2(-76, -24), :drag)
  world.lift(:finger(10))
  world.move_hand(first_finger, vec2(-2, 1))
  expect [first_finger, :mouse, :keyboard].map(id => world.pile.held_by(id))
    == [none, :nylon_sock, :wool_sock]
  world.press(first_finger, vec2(-2, 0), :drag)
  expect world.pile.held_by(first_finger) == :balloon
}

test "a sock that's held still stays under its finger while the balloon is rubbed on it" {
  var world = World(u32(each(1..=3)))
  world.press(first_finger, vec2(-76, -24), :drag)
  pass_time(edit world, 10)
  world.press(second_finger, vec2(-2, 0), :drag)
  strokes = List.filled_by(12, stroke => (vec2(if stroke % 2 == 0 { -62 } else { -78 }, -20), 10))
  for (to, steps) in [(vec2(-70, -20), 30)] + strokes + [(vec2(-2, 0), each(10, 30, 90))] {
    from = hand_at(world, id: second_finger)
    for step in 1..=steps {
      slide(edit world, from.mix(to, F32(step) / F32(steps)), 1, id: second_finger)
      expect (held_spot(world, first_finger) - vec2(-76, -24)).length() < 1
    }
  }

  expect world.charge_on(:wool_sock) > 100
}

test "a sock slides beneath a balloon that's held on it, and each hand keeps its piece" {
  var world = hold_balloon_on_sock()
  before = world.charge_on(:wool_sock)
  slide(edit world, vec2(-76, -14), 30, id: first_finger)
  expect (held_spot(world, first_finger) - vec2(-76, -14)).length() < 2
  slide(edit world, vec2(-76, -24), 30, id: first_finger)
  expect world.charge_on(:wool_sock) > before + 50
  expect world.pile.stack[5..] == [:wool_sock, :balloon]
  expect [first_finger, second_finger].map(id => world.pile.held_by(id)) == [:wool_sock, :balloon]
}

fn span_of(world: World) -> F32 {
  (held_spot(world, first_finger) - held_spot(world, second_finger)).length()
}

fn is_at_hand(world: World, id: HandId) -> Bool {
  (held_spot(world, id) - hand_at(world, id: id)).length() < 2
}

test "two fingers turn a scarf and pull it taut, a third gets nothing, and the last carries on" {
  var world = World(1)
  world.press(first_finger, vec2(-74, 22), :drag)
  world.press(second_finger, vec2(-14, 29), :drag)
  slide_all(edit world, [(first_finger, vec2(0, -30)), (second_finger, vec2(0, 30))], 120)
  expect is_at_hand(world, first_finger) and is_at_hand(world, second_finger)
  expect sites_of(world.pile, :wool_scarf).all(site => world.pile.place_of(site).x.abs() < 16)

  slide_all(edit world, [(first_finger, vec2(0, -45)), (second_finger, vec2(0, 45))], 30)
  pass_time(edit world, 300)
  expect 60 < span_of(world) <= 66
  expect_at_rest(edit world, :wool_scarf)

  taut = copy world.pile.piece(:wool_scarf).cloth.places
  world.press(third_finger, middle_of(world, :wool_scarf), :drag)
  slide(edit world, vec2(-40, 0), 30, id: third_finger)
  expect world.pile.piece(:wool_scarf).cloth.places == taut

  spot = world.pile.holds[second_finger].grip.node
  world.lift(first_finger)
  slide_all(edit world, [(second_finger, vec2(-50, 30)), (third_finger, vec2(0, 0))], 60)
  pass_time(edit world, 30)
  expect world.pile.holds[second_finger].grip.node == spot and is_at_hand(world, second_finger)
  expect world.pile.held_by(third_finger) is none
}

test "two fingers bunch a scarf between them" {
  var world = World(1)
  world.press(first_finger, vec2(-74, 22), :drag)
  world.press(second_finger, vec2(-14, 29), :drag)
  slide_all(edit world, [(first_finger, vec2(-54, 25)), (second_finger, vec2(-34, 25))], 60)
  expect span_of(world) < 26
}

// The most that any of the balloon's sites is nearer to its first, or farther, than it should be.
fn distortion_of(world: World) -> F32 {
  cloth = world.pile.piece(:balloon).cloth
  var most: F32 = 0
  for node in 0..cloth.mesh.site_count {
    flat = (cloth.mesh.rest[node] - cloth.mesh.rest[0]).length()
    most = max(most, ((cloth.places[node] - cloth.places[0]).length() - flat).abs())
  }

  most
}

test "two fingers turn the balloon, and it keeps its shape however near or far they go" {
  var world = World(1)
  (start, end): (F32, F32) = (each(2, 8), each(2, 8, 30))
  world.press(first_finger, vec2(-2 - start, -2), :drag)
  world.press(second_finger, vec2(-2 + start, -2), :drag)
  for step in 1..=90 {
    share = min(F32(step) / 60, 1)
    arm = shading.direction(share * 1.5708) * shading.mix(start, end, share)
    slide_all(
      edit world,
      [(first_finger, vec2(-2, -2) - arm), (second_finger, vec2(-2, -2) + arm)],
      1,
    )
    expect distortion_of(world) < 0.5
  }

  expect (held_spot(world, second_finger) - held_spot(world, first_finger)).normalize_or_zero().y
    > 0.95
}

test "the balloon keeps its shape when two hands force it against the table's edge" {
  var world = World(1)
  world.press(first_finger, place_on(world, :balloon, 14), :drag)
  world.press(second_finger, place_on(world, :balloon, 0), :drag)
  slide_all(edit world, [(first_finger, vec2(-78, -44)), (second_finger, vec2(-85, 27))], 1)
  for _ in 0..300 {
    world.step()
    expect distortion_of(world) < 0.5
  }
}

// A hand presses at a site of a piece, or lifts, or goes somewhere, which may be beyond the table.
type Deed = press(garment: Garment, node: u8, tool: Tool?) | lift | go(x: i8, y: i8)
type Player = Int where 0 <= it < 12
type Steps = Int where 0 <= it <= 20
data Turn { player: Player, deed: Deed, steps: Steps }
type Turns = List<Turn> where it.size <= 20

// Takes a step, and expects each piece in two hands to keep within its stretch.
fn step_within_span(edit world: World) {
  world.step()
  for piece in world.pile.pieces {
    [a, b] = world.pile.grips_on(piece.garment).map(grip => grip.node) else continue
    (places, flat) = (piece.cloth.places, piece.cloth.mesh.rest)
    expect (places[a] - places[b]).length() <= (flat[a] - flat[b]).length() * 1.1
  }
}

fn take_turn(edit world: World, turn: Turn) {
  id: HandId = match turn.player {
    10 => :mouse
    11 => :keyboard
    else => :finger(turn.player)
  }

  match turn.deed {
    :press(garment, node, tool) => world.press(id, place_on(world, garment, node), tool else :drag)
    :lift => world.lift(id)
    :go(x, y) => world.move_hand(id, vec2(F32(x), F32(y)))
  }

  for _ in 0..turn.steps { step_within_span(edit world) }
}

data Pull { x: i8, y: i8, other_x: i8, other_y: i8, steps: Steps }
type Pulls = List<Pull> where it.size <= 6

test "however two hands pull a piece, it stretches a tenth at most, and rests in five seconds" (
  garment: Garment,
  nodes: (u8, u8),
  pulls: Pulls,
) {
  set_time_limit(5m)
  var world = World(1)
  world.press(first_finger, place_on(world, garment, nodes.0), :drag)
  world.press(second_finger, place_on(world, garment, nodes.1), :drag)
  for pull in pulls {
    world.move_hand(first_finger, vec2(F32(pull.x), F32(pull.y)))
    world.move_hand(second_finger, vec2(F32(pull.other_x), F32(pull.other_y)))
    for _ in 0..pull.steps { step_within_span(edit world) }
  }

  for _ in 0..300 { step_within_span(edit world) }
  expect world.pile.held_by(first_finger) == garment
    and world.pile.held_by(second_finger) == garment
  expect is_in_view(middle_of(world, garment)) and distortion_of(world) < 0.5
  expect_at_rest(edit world, garment)
}

test "however twelve hands play, their pieces rest when they stop, and the rest when they lift" (
  starts: [(Garment, u8, i8, i8); 12],
  turns: Turns,
) {
  set_time_limit(5m)
  var world = World(1)
  for player in 0..12 {
    (garment, node, x, y) = starts[player]
    take_turn(edit world, Turn { player, deed: :press(garment, node, none), steps: 0 })
    take_turn(edit world, Turn { player, deed: :go(x, y), steps: 2 })
  }

  for turn in turns { take_turn(edit world, turn) }

  // As with one hand, no charge is left to pull on the balloon.
  pass_time(edit world, 60)
  neutralize(edit world)
  pass_time(edit world, 240)
  for _, hold in world.pile.holds { expect world.pile.piece(hold.garment).cloth.is_still }
  world.lift_all()
  pass_time(edit world, 900)
  expect world.pile.is_still()
}
