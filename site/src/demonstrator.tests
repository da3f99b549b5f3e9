fn Demonstrator.run(edit self, edit world: World, seconds: Int) {
  for _ in 0..seconds * 60 {
    @step(edit world)
    world.step()
  }
}

test "the first sparks fly within eight seconds" {
  seed = u32(each(1..=5))
  var world = World(seed), ghost = Demonstrator(seed)
  ghost.run(edit world, 8)
  expect world.photograph.count >= 8
}

test "it drops its piece for a visitor, and comes back half a minute later" {
  var world = World(1), ghost = Demonstrator(1)
  ghost.run(edit world, 2)
  expect world.pile.held() == :balloon
  ghost.stand_back(edit world)
  ghost.run(edit world, 29)
  expect world.pile.held() is none
  ghost.run(edit world, 3)
  expect world.pile.held() == :nylon_sock
}

test "left alone, the table sparks in every minute, and no piece is lost or tied in a knot" {
  set_time_limit(10m)
  seed = u32(each(1..=2))
  var world = World(seed), ghost = Demonstrator(seed)
  for _ in 0..8 {
    before = world.photograph.count
    ghost.run(edit world, 60)
    expect world.photograph.count >= before + 20
    for piece in world.pile.pieces {
      expect piece.cloth.places.all(place => place.x.abs() < 96 and place.y.abs() < 52)
      expect world.pile.held() == piece.garment
        or piece.cloth.bunching.all(squeeze => max(squeeze.x, squeeze.y) < 0.8)
    }
  }
}
