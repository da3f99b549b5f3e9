import shading { vec2 }
import /site/src/testing/inspecting { middle_of, sites_of }
import /site/src/testing/playing {
  first_finger, grab, hand_at, let_go, pass_time, put_down, rub_all, rub_at, second_finger, slide,
}
import /site/src/world { World, charge_sites }

test "a scarf clings to the balloon that charged it, and is tugged along before they part" {
  var world = World(1)
  rub_at(edit world, :balloon, vec2(-22, 30))
  before = middle_of(world, :wool_scarf)
  slide(edit world, vec2(-5, -10), 40)
  expect 1.5 < before.y - middle_of(world, :wool_scarf).y < 15
  expect not world.overlaps.are_touching(:balloon, :wool_scarf)
}

test "a scarf clings only to a piece that touches it, and has the opposite charge" {
  (is_touching, on_scarf) = (each(true, false), each(-3, 3))
  var world = World(1)
  if is_touching { put_down(edit world, :wool_sock, vec2(-62, 24)) }
  charge_sites(edit world, sites_of(world.pile, :wool_sock), 3)
  charge_sites(edit world, sites_of(world.pile, :wool_scarf), on_scarf)
  before = middle_of(world, :wool_scarf)
  grab(edit world, :wool_sock)
  slide(edit world, hand_at(world) - vec2(10, 0), 5)
  expect (middle_of(world, :wool_scarf) != before) == (is_touching and on_scarf < 0)
}

test "a held piece that's underneath tugs along the one that clings to it" {
  var world = World(1)
  world.press(first_finger, vec2(-2, 0), :drag)
  rub_all(edit world, [(first_finger, vec2(-22, 30))])
  world.press(second_finger, vec2(-60, 25), :drag)
  world.lift(second_finger)
  before = middle_of(world, :wool_scarf)
  slide(edit world, vec2(-5, -10), 40, id: first_finger)
  expect world.pile.stack.last() == :wool_scarf
  expect 1.5 < before.y - middle_of(world, :wool_scarf).y < 15
}

test "the balloon doesn't shoot out from under a sock that's rubbed on it" {
  var world = World(1)
  before = middle_of(world, :balloon)
  rub_at(edit world, :nylon_sock, before)
  slide(edit world, vec2(35, -10), 40)
  expect (middle_of(world, :balloon) - before).length() < 15
}

test "a charged balloon that's let go drifts back to the opposite charge" {
  var world = World(1)
  rub_at(edit world, :balloon, vec2(-25, 30))
  slide(edit world, vec2(-8, -6), 8)
  pass_time(edit world, 15)
  let_go(edit world)
  before = middle_of(world, :balloon)
  pass_time(edit world, 120)
  expect middle_of(world, :balloon).y > before.y + 3
}

test "a charged balloon that's let go drifts away from its own kind of charge" {
  var world = World(1)
  units = each(12, -12)
  charge_sites(
    edit world,
    sites_of(world.pile, :balloon) + sites_of(world.pile, :wool_scarf),
    units,
  )
  before = middle_of(world, :balloon)
  pass_time(edit world, 30)
  expect middle_of(world, :balloon).x > before.x + 1 and middle_of(world, :balloon).y < before.y - 1
}
