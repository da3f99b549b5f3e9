import shading { vec2 }
import /site/src/testing/games { Strokes, play_with_mouse }
import /site/src/testing/geometry { expect_true_map }
import /site/src/testing/playing { grab, hand_at, let_go, pass_time, put_down, slide }
import /site/src/world { World }

test "two pieces don't touch through a third" {
  var world = World(1)
  for garment in [Garment.balloon, Garment.nylon_sock] {
    grab(edit world, garment)
    slide(edit world, vec2(45, 29), 60)
  }

  under_hand = world.overlaps.contacts.filter(
    contact => (world.pile.place_of(contact.upper) - hand_at(world)).length() < 5
  )
  pairs = Set.of(
    under_hand.map(contact => (world.pile.owners[contact.upper], world.pile.owners[contact.lower]))
  )
  expect pairs
    == Set.of([(Garment.balloon, Garment.silk_scarf), (Garment.nylon_sock, Garment.balloon)])
}

test "in a heap of all seven pieces, each touches only what's just above and below it" {
  var world = World(1)
  for garment in Garment.all.reversed() { put_down(edit world, garment, vec2(0, -5)) }
  expect world.pile.stack == Garment.all.reversed() and world.overlaps.contacts.size > 500
  expect_true_map(world.overlaps, world.pile)
}

test "however a visitor plays, the world knows which pieces touch and which lie on top" (
  strokes: Strokes,
  is_still_pressed: Bool,
  rest: u8,
) {
  set_time_limit(5m)
  var world = play_with_mouse(strokes)
  if not is_still_pressed { let_go(edit world) }
  pass_time(edit world, rest)
  expect world.pile.stack.size == 7 and Set.of(world.pile.stack).size == 7
  expect_true_map(world.overlaps, world.pile)
}
