import shading { vec2 }
import ./film { Film }
import ./testing/inspecting { middle_of, sites_of }
import ./testing/playing { put_down, rub_at, slide }
import ./world { charge_sites }

fn Demonstrator.run(edit self, edit world: World, seconds: Int) {
  for _ in 0..seconds * 60 {
    @step(edit world)
    world.step()
  }
}

test "the first sparks fly within eight seconds" {
  seed = u32(each(1..=5))
  var world = World(seed), ghost = Demonstrator(seed)
  ghost.run(edit world, 8)
  expect world.camera.loaded().count >= 8
}

test "it drops its piece for a visitor, and comes back half a minute later" {
  var world = World(1), ghost = Demonstrator(1)
  ghost.run(edit world, 2)
  expect world.pile.held_by(:ghost(0)) == :balloon
  ghost.stand_back(edit world)
  ghost.run(edit world, 29)
  expect world.pile.held_by(:ghost(0)) is none
  ghost.run(edit world, 3)
  expect world.pile.held_by(:ghost(0)) == :nylon_sock
}

test "restarting its wait puts it off for another half a minute, but doesn't stop it" {
  var world = World(1), ghost = Demonstrator(1)
  ghost.restart_wait()
  expect ghost.is_performing()
  ghost.stand_back(edit world)
  ghost.run(edit world, 20)
  ghost.restart_wait()
  ghost.run(edit world, 29)
  expect not ghost.is_performing()
  ghost.run(edit world, 1)
  expect ghost.is_performing()
}

test "within a minute of whichever act it begins with, two hands hold something, and both let go" {
  set_time_limit(2m)
  var world = World(1), ghost = Demonstrator(u32(each(1..=3)))
  ghost.acts_begun = each(0..6)
  while world.pile.holds.size < 2 and world.ticks < 60 * 60 {
    ghost.step(edit world)
    world.step()
  }

  expect world.pile.holds.size == 2 and ghost.hands.size == 2
  ghost.stand_back(edit world)
  expect world.hands.is_empty() and world.pile.holds.is_empty() and world.camera.loaded().count == 0
}

test "over an open photograph it waits for two minutes" {
  var world = World(1), ghost = Demonstrator(1)
  ghost.stand_back(edit world)
  for _ in 0..2 * 60 * 60 {
    expect not ghost.is_performing()
    ghost.step(edit world, is_photograph_open: true)
  }

  expect ghost.is_performing()
}

test "it plays on a blank film each time, and gives the visitor's back as it was" {
  set_time_limit(5m)
  var world = World(1), ghost = Demonstrator(1)
  ghost.stand_back(edit world)
  rub_at(edit world, :balloon, vec2(-22, 30))
  slide(edit world, vec2(-2, -2), 30)
  put_down(edit world, :balloon, vec2(-30, 30))
  noted = copy world.camera.photograph
  expect noted.count > 5

  for seconds in [5 * 60, 20] {
    ghost.resume(edit world)
    began = world.ticks
    expect world.camera.loaded() == Film(world.camera.loaded().serial)
    ghost.run(edit world, seconds)
    expect world.camera.loaded().count > seconds / 3
    expect world.camera.loaded().tracks.all(track => track.tick > began)
    expect world.camera.photograph == noted
    ghost.stand_back(edit world)
    expect world.camera.loaded() == noted
  }
}

test "a spark goes on the visitor's film up to the step in which it comes back, and none after" {
  var world = World(1), ghost = Demonstrator(1), before = 0
  ghost.stand_back(edit world)
  ghost.run(edit world, 29)
  charge_sites(edit world, sites_of(world.pile, :wool_scarf), 12)
  charge_sites(edit world, sites_of(world.pile, :balloon), -12)
  world.press(:mouse, middle_of(world, :balloon), :drag)
  for _ in 0..120 {
    ghost.step(edit world)
    world.step()
    if not ghost.is_performing() { before += world.new_tracks().size }
  }

  expect before > 0 and world.camera.loaded().count > 0
  ghost.stand_back(edit world)
  expect world.camera.loaded().count == before
}

test "pieces that it drops in the middle of a volley go on sparking, onto the visitor's film" {
  var world = World(1), ghost = Demonstrator(1)
  while world.camera.loaded().count == 0 {
    ghost.step(edit world)
    world.step()
  }

  ghost.stand_back(edit world)
  expect world.camera.loaded().count == 0
  ghost.run(edit world, 20)
  expect world.camera.loaded().count > 0 and not ghost.is_performing()
}

test "left alone, the table sparks in every minute, and no piece is lost or tied in a knot" {
  set_time_limit(10m)
  seed = u32(each(1..=2))
  var world = World(seed), ghost = Demonstrator(seed)
  for _ in 0..8 {
    before = world.camera.loaded().count
    ghost.run(edit world, 60)
    expect world.camera.loaded().count >= before + 20
    for piece in world.pile.pieces {
      expect piece.cloth.places.all(place => place.x.abs() < 96 and place.y.abs() < 52)
      expect world.pile.is_held(piece.garment)
        or piece.cloth.bunching.all(squeeze => max(squeeze.x, squeeze.y) < 0.8)
    }
  }
}
