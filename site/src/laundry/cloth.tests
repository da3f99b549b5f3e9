fn Cloth.drag(edit self, node: Size, to: Vec2, steps: Int) {
  from = @places[node]
  for step in 1..=steps {
    @step([Grip { node, at: from.mix(to, F32(step) / F32(steps)) }])
  }
}

fn Cloth.leave(edit self) {
  for _ in 0..600 { @step([]) }
}

test "a piece follows the hand, and comes to rest when it's let go" {
  var piece = Cloth(each(Shape.sock, Shape.scarf, Shape.balloon), vec2(-40, 0), 0)
  piece.drag(0, vec2(40, 10), 180)
  expect (piece.places[0] - vec2(40, 10)).length() < 3
  expect piece.center().x > 0
  piece.leave()
  expect piece.is_still
}

test "a scarf that's pulled by its middle trails its ends, and bunches behind the hand" {
  var scarf = Cloth(:scarf, vec2(0, 20), 0)
  scarf.drag(scarf.mesh.site_near(vec2(0, 0)), vec2(0, -10), 30)
  expect scarf.places[scarf.mesh.site_near(vec2(34, 0))].y > 0
  expect scarf.bunching[scarf.mesh.site_near(vec2(0, 6))].x > 0.1
}

test "a scarf that has come to rest in the hand follows it again, however slowly it goes" {
  var scarf = Cloth(:scarf, vec2(0, 20), 0)
  middle = scarf.mesh.site_near(vec2(0, 0))
  scarf.drag(middle, vec2(0, -10), 30)
  for _ in 0..300 { scarf.step([Grip { node: middle, at: vec2(0, -10) }]) }
  expect scarf.is_still

  // As in any drag, the cloth's pull holds the node a little way back from the hand.
  scarf.drag(middle, vec2(0, -20), each(20, 2400))
  expect (scarf.places[middle] - vec2(0, -20)).length() < 3
}

test "however a piece is thrown about, it ends up on the table and right side out" {
  set_time_limit(2m)
  var piece = Cloth(each(Shape.sock, Shape.scarf, Shape.balloon), Vec2.zero(), 0)
  seed = each(0..30) * 100
  for throw in 0..12 {
    to = vec2(shading.random(seed + throw) - 0.5, shading.random(seed + throw + 50) - 0.5) * 300
    piece.drag(throw * 7, bench.keep_on(to), 20)
  }

  piece.leave()
  for place in piece.places { expect (bench.keep_on(place) - place).length() < 2 }
  for [a, b, c, _] in piece.mesh.squares {
    expect (piece.places[b] - piece.places[a]).cross(piece.places[c] - piece.places[a]) > 0
  }
}
