// How a piece lies on the table.
import shading { Vec2, direction }
import ./lattice { Lattice }
import ./shapes { Shape }

// `places` has the place of each of the lattice's nodes.
pub type Cloth { pub readonly mesh: Lattice, pub readonly places: List<Vec2> }

pub fn Cloth.new(shape: Shape, center: Vec2, angle: F32) -> Cloth {
  mesh = Lattice(shape)
  Cloth { places: mesh.rest.map(place => center + place.rotate(direction(angle))), mesh }
}

pub fn Cloth.center(self) -> Vec2 { mean(@places) }

fn mean(places: [Vec2]) -> Vec2 {
  var total = Vec2.zero()
  for place in places { total += place }
  total / F32(places.size)
}
