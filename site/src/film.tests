import shading { vec2 }

test "a long exposure keeps its latest tracks, and the count and the record of them all" {
  var film = Film(0)
  for tick in 0..1000 {
    trunk = sparking.full_spark(vec2(0, 0), vec2(if tick == 5 { 31.2 } else { 10 }, 0))
    film.add([Strike { trunk, branches: [] }], tick)
  }

  expect film.tracks.size == 800 and film.tracks[0].number == 201
  expect film.title() == "A long exposure of 1,000 strikes. The longest crossed 31 cm."
}
