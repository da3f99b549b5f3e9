test "a scarf has 35 by 7 sites, each linked to those beside it" {
  scarf = Lattice(:scarf)
  expect scarf.site_count == 35 * 7
  expect scarf.links.size == 34 * 7 + 35 * 6
}

test "the sites come first, and links join only neighboring sites" {
  shape = each(Shape.sock, Shape.scarf, Shape.balloon)
  mesh = Lattice(shape)
  for node, place in mesh.rest {
    expect (node < mesh.site_count) == (shape.distance(place) < -0.5)
  }

  for (a, b) in mesh.links {
    expect max(a, b) < mesh.site_count
    expect (mesh.rest[a] - mesh.rest[b]).length() == spacing
  }
}

test "the squares cover the whole outline, so that no edge is cut off" {
  shape = each(Shape.sock, Shape.scarf, Shape.balloon)
  covered = Set.of(covering_squares(shape))
  for x in -200..200 {
    for y in -120..120 {
      if shape.distance(vec2(F32(x), F32(y)) / 4) < 0.4 {
        expect covered.has(Point { column: x.floor_div(8), row: y.floor_div(8) })
      }
    }
  }
}
