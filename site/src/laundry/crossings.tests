import shading { direction }

// Rounding leaves each of these stitches a hair to one side or the other of the rest.
test "stitches in one straight line with gaps between them don't cross, however it's turned" {
  for turn in 0..2000 {
    var plots = Map<Int, Plot>(), found = Set<Contact>()
    for site in 0..20 by 2 {
      [from, to] = [site, site + 1].map(
        end => vec2(-7, 3) + vec2(F32(end) * 2 - 20, 4).rotate(direction(F32(turn) / 318))
      ) else panic("a stitch has two ends")
      lay_wire(edit plots, Wire { a: site, b: site + 1, from, to, level: 0 }, edit found)
    }

    expect found.is_empty()
  }
}
