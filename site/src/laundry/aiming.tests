import shading { Vec2, vec2 }
import /site/src/dice { Dice }
import /site/src/testing/games { Carries, heap_up }
import /site/src/testing/geometry { fair_finds }
import /site/src/testing/inspecting { expect_alike, expect_as_new, site_by, stitches_on }
import /site/src/testing/playing { bend_scarf, draw_with, lay_sock, wash_at }
import /site/src/world { World }

fn sewn_sock_on_scarf() -> World {
  var world = World(1)
  lay_sock(edit world)
  draw_with(edit world, :sew, vec2(-42, 14), vec2(-45, 27), 30)
  expect -110 < world.charge_on(:polyester_sock) < -50
  expect stitches_on(world, :polyester_sock).size >= 6
  world
}

fn taken_at(world: World, place: Vec2) -> Garment? {
  var tried = copy world
  tried.press(:mouse, place, :drag)
  tried.pile.held_by(:mouse)
}

test "Drag and Wash find the scarf just beside a sock that lies across it, and the sock on it" {
  (place, found, spared) = each(
    (vec2(-52.5, 26), Garment.wool_scarf, Garment.polyester_sock),
    (vec2(-34, 35.5), Garment.wool_scarf, Garment.polyester_sock),
    (vec2(-44, 22), Garment.polyester_sock, Garment.wool_scarf),
  )
  var world = sewn_sock_on_scarf()
  before = copy world
  expect taken_at(world, place) == found
  wash_at(edit world, place)
  expect_as_new(world, found)
  expect_alike(world, before, spared)
  expect world.pile.piece(spared) == before.pile.piece(spared)
}

test "on bare table a press finds a scarf from just off its edge, but not from 4 centimeters" {
  var world = World(1)
  expect taken_at(world, vec2(-44, 18.5)) == :wool_scarf
  expect world.press(:mouse, vec2(-44, 15), :wash) is none
}

// World.press claims that Drag and Wash go by spot_at.
test "however the laundry is heaped, a press finds the piece that shows there" (
  carries: Carries,
  seed: u32,
) {
  set_time_limit(5m)
  var world = World(1), dice = Dice(seed)
  heap_up(edit world, carries)
  pile = world.pile

  // A mesh has some nodes beyond its outline, so many of these places are near an edge.
  for _ in 0..40 {
    place = dice.pick(pile.piece(dice.pick(pile.stack)).cloth.places) + dice.heading() * dice.roll()
    found = spot_at(pile, place)
    expect fair_finds(pile, place).has(found?.garment)
    spot = found else continue
    expect [spot.site_to_hold(pile), spot.site_to_sew(pile)].all(
      site => pile.owners[site] == spot.garment
    )
  }
}

test "on a fold, Sew keeps to the layer that shows, while Drag holds the nearest site on either" {
  var world = World(1)
  bend_scarf(edit world, vec2(-44, 25), vec2(-44, 26))
  pile = world.pile
  var layers_apart = 0
  for step in 0..40 {
    place = vec2(-46 + F32(step) / 10, 25.5)
    spot = spot_at(pile, place) else panic("the scarf's ends lie there")
    (held, sewn) = (spot.site_to_hold(pile), spot.site_to_sew(pile))
    flat = pile.piece(:wool_scarf).cloth.mesh.rest
    expect held == site_by(pile, :wool_scarf, place) and (flat[sewn] - spot.flat).length() < 1.5
    if (flat[held] - flat[sewn]).length() > 40 { layers_apart += 1 }
  }

  expect 0 < layers_apart < 40
}
