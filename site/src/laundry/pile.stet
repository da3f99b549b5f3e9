// All the pieces on the table, from the lowest to the highest.
import shading { vec2 }
import ./cloth { Cloth }
import ./garments { Garment }

pub data Piece { garment: Garment, cloth: Cloth }
pub type Pile { pub readonly pieces: List<Piece> }

pub fn Pile.new() -> Pile {
  var pieces = List<Piece>()
  for garment in Garment.all {
    flat = Cloth(garment.shape, vec2(garment.x, garment.y), garment.angle)
    pieces.push(Piece { garment, cloth: flat })
  }

  Pile { pieces }
}
