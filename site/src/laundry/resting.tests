// That the laundry comes to rest, in a still hand or once it's let go.
import shading { vec2 }
import /site/src/testing/games { Stroke, Strokes, play_with_mouse }
import /site/src/testing/inspecting { is_in_view, middle_of, sites_of }
import /site/src/testing/playing {
  expect_at_rest, grab, hold_balloon_on_sock, let_go, pass_time, rub_all, second_finger, slide,
}
import /site/src/world { World, neutralize }
import ./garments { Garment }

test "a piece that's held against the table's edge lies on the table once it's let go" {
  set_time_limit(2m)
  var world = World(1)
  garment = each(Garment.wool_scarf, :nylon_sock, :balloon)
  grab(edit world, garment)
  slide(edit world, vec2(each(-200, 0, 200), each(-200, 200)), 60)
  pass_time(edit world, 120)
  expect world.pile.held_by(:mouse) == garment and is_in_view(middle_of(world, garment))
  let_go(edit world)
  pass_time(edit world, 300)
  expect sites_of(world.pile, garment).all(site => is_in_view(world.pile.place_of(site)))
}

test "a scarf that's dropped with a twist in it doesn't tremble for ever" {
  var world =
    play_with_mouse([Stroke { from: :wool_scarf, node: 15, x: 22, y: 0, steps: 30, tool: none }])
  let_go(edit world)
  pass_time(edit world, 300)
  expect world.pile.is_still()
}

test "however a visitor plays and pauses, each piece comes to rest on the table, right side out" (
  strokes: Strokes,
  pause: u8,
) {
  set_time_limit(5m)
  var world = play_with_mouse(strokes)
  pass_time(edit world, pause)
  let_go(edit world)
  pass_time(edit world, 900)
  expect world.pile.is_still()
  for piece in world.pile.pieces {
    places = piece.cloth.places
    expect places[..piece.site_count()].all(is_in_view)
    for [a, b, c, _] in piece.cloth.mesh.squares {
      expect (places[b] - places[a]).cross(places[c] - places[a]) > 0
    }
  }
}

test "a scarf that's held still at the table's edge stops in five seconds, and rubs up no more" {
  (garment, edge) = each((Garment.wool_scarf, vec2(-90, 10)), (Garment.silk_scarf, vec2(-40, 46)))
  var world = World(1)
  grab(edit world, garment)
  slide(edit world, edge, 60)
  pass_time(edit world, 300)
  positive = world.ledger.tally().positive
  expect_at_rest(edit world, garment)
  expect world.ledger.tally().positive <= positive
}

// The charge is taken away once the piece has caught up with the hand, so that none pulls on it.
fn expect_rest_in_hand(edit world: World) {
  held = world.pile.held_by(:mouse) else return
  pass_time(edit world, 60)
  neutralize(edit world)
  pass_time(edit world, 240)
  expect_at_rest(edit world, held)
}

test "a piece in a still hand is at rest in five seconds, anywhere on the table" {
  set_time_limit(5m)
  var world = World(1)
  grab(edit world, each(Garment.wool_scarf, :silk_scarf, :nylon_sock, :balloon))
  slide(edit world, vec2(each(-90, -40, 0, 60, 90), each(-46, -20, 10, 46)), each(1, 60))
  expect world.pile.held_by(:mouse) is not none
  expect_rest_in_hand(edit world)
}

test "however a visitor plays, the piece in their hand is at rest five seconds after they stop" (
  strokes: Strokes,
  last: Stroke,
) {
  set_time_limit(5m)
  var world = play_with_mouse(strokes + [Stroke { ..last, tool: :drag }])
  expect_rest_in_hand(edit world)
}

test "two pieces that cling in still hands are at rest within five seconds" {
  var world = hold_balloon_on_sock()
  rub_all(edit world, [(second_finger, vec2(-70, -20))])
  pass_time(edit world, 300)
  expect world.charge_on(:wool_sock) > 100
  expect_at_rest(edit world, each(Garment.wool_sock, :balloon))
}
