// All the pieces on the table, from the lowest to the highest, and the one that's in the hand.
import shading { Vec2, vec2 }
import ./bench
import ./cloth { Cloth, Grip }
import ./garments { Garment }
import ./lattice

// How near to one of a piece's sites a touch has to be.
const reach: F32 = 3

// The farthest that a held piece moves in a step, so that a flick can't tear through the cloth.
const top_speed: F32 = 5

pub data Piece { garment: Garment, cloth: Cloth }

// The node of the site that a touch lands on.
pub fn Piece.node_at(self, place: Vec2) -> Size? {
  node = lattice.nearest(@cloth.places[..@cloth.mesh.site_count], place)
  if (@cloth.places[node] - place).length() < reach { node } else { none }
}

// A piece is lifted to the top when it's picked up, so `grip` is always on the last one.
pub type Pile { pub readonly pieces: List<Piece>, pub readonly grip: Grip? = none }

pub fn Pile.new() -> Pile {
  var pieces = List<Piece>()
  for garment in Garment.all {
    flat = Cloth(garment.shape, vec2(garment.x, garment.y), garment.angle)
    pieces.push(Piece { garment, cloth: flat })
  }

  Pile { pieces }
}

// Picks up the highest piece at a place, if there is one.
pub fn Pile.pick_up(edit self, place: Vec2) {
  layer = @pieces.find_last_where(piece => piece.node_at(place) is not none) else return
  lifted = @pieces.remove(layer)
  @grip = lifted.node_at(place).map(node => Grip { node, at: lifted.cloth.places[node] })
  @pieces.push(lifted)
}

pub fn Pile.pull_toward(edit self, place: Vec2) {
  if edit @grip is some(held) {
    pull = (bench.keep_on(place) - held.at) * 0.5
    held.at += pull.normalize_or_zero() * min(pull.length(), top_speed)
  }
}

pub fn Pile.let_go(edit self) { @grip = none }

pub fn Pile.step(edit self) {
  for layer in 0..@pieces.size {
    grip = if layer == @pieces.size - 1 { @grip } else { none }
    @pieces[layer].cloth.step(grip)
  }
}
