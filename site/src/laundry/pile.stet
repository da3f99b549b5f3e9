// All the pieces on the table, how they're stacked, and the one that's in the hand.
import shading { Vec2, vec2 }
import /site/src/rules/ledger { Charge, Ledger }
import ./bench
import ./cloth { Cloth, Grip }
import ./garments { Garment }
import ./lattice

// How near to one of a piece's sites a touch has to be.
const reach: F32 = 3

// The farthest that a held piece moves in a step, so that a flick can't tear through the cloth.
const top_speed: F32 = 5

// Sites are numbered across the whole table, as in the Ledger. A piece's begin at `first_site`.
pub data Piece { garment: Garment, first_site: Size, cloth: Cloth }

pub fn Piece.site_count(self) -> Size { @cloth.mesh.site_count }
pub fn Piece.end_site(self) -> Size { @first_site + @site_count() }

pub fn Piece.charges(self, ledger: Ledger) -> [Charge] { ledger.charges[@first_site..@end_site()] }

// Where the piece's tag hangs, just beyond its edge.
pub fn Piece.tag_place(self) -> Vec2 {
  (edge, inside) = @garment.shape.tag_seam()
  place =
    @cloth.places[@cloth.mesh.site_near(edge)] * 2 - @cloth.places[@cloth.mesh.site_near(inside)]
  bench.keep_on(place * 1.05) / 1.05
}

// `stack` runs from the lowest piece to the highest. A piece is lifted to the top when it's picked
// up, so `grip` is always on the last one. `owners` says which piece each site is on.
pub type Pile {
  pub readonly pieces: List<Piece>,
  pub readonly stack: List<Garment>,
  pub readonly owners: List<Garment>,
  grip: Grip? = none,
}
  claim every piece in @pieces { piece.is_listed_in(@owners) }

// Whether `owners` gives each of the piece's sites to it.
pub spec fn Piece.is_listed_in(self, owners: [Garment]) -> Bool {
  every site in @first_site..@first_site + @cloth.mesh.site_count { owners.get(site) == @garment }
}

// Whether a piece's mesh has a link from one site to another.
pub spec fn Pile.has_link(self, from: Int, to: Int) -> Bool {
  any piece in @pieces {
    any link in piece.cloth.mesh.links {
      from == piece.first_site + link.0 and to == piece.first_site + link.1
    }
  }
}

pub fn Pile.new() -> Pile {
  var pieces = List<Piece>(), owners = List<Garment>()
  for garment in Garment.all {
    flat = Cloth(garment.shape, vec2(garment.x, garment.y), garment.angle)
    pieces.push(Piece { garment, first_site: owners.size, cloth: flat })
    owners.grow_by(flat.mesh.site_count, garment)
  }

  Pile { stack: pieces.map(piece => piece.garment), pieces, owners }
}

pub fn Pile.piece(self, garment: Garment) -> read Piece { @pieces[Int(garment)] }

pub fn Pile.place_of(self, site: Size) -> Vec2 {
  owner = @piece(@owners[site])
  owner.cloth.places[site - owner.first_site]
}

// How far a site went in the last step.
pub fn Pile.move_of(self, site: Size) -> Vec2 {
  owner = @piece(@owners[site])
  owner.cloth.moves[site - owner.first_site]
}

// The site that a touch lands on, which is on the highest piece there.
pub fn Pile.site_at(self, place: Vec2) -> Size? {
  for garment in reverse @stack {
    piece = @piece(garment)
    site = piece.first_site + lattice.nearest(piece.cloth.places[..piece.site_count()], place)
    if (@place_of(site) - place).length() < reach { return site }
  }

  none
}

pub fn Pile.held(self) -> Garment? {
  if @grip is none { none } else { @stack[@stack.size - 1] }
}

// How far the held piece went in the last step, where the hand has it.
pub fn Pile.held_move(self) -> Vec2 {
  (some(garment), some(grip)) = (@held(), @grip) else return Vec2.zero()
  @piece(garment).cloth.moves[grip.node]
}

pub fn Pile.pick_up(edit self, site: Size) {
  lifted = @owners[site]
  @grip = Grip { node: site - @piece(lifted).first_site, at: @place_of(site) }
  @stack.retain(garment => garment != lifted)
  @stack.push(lifted)
}

pub fn Pile.pull_toward(edit self, place: Vec2) {
  if edit @grip is some(held) {
    pull = (bench.keep_on(place) - held.at) * 0.5
    held.at += pull.normalize_or_zero() * min(pull.length(), top_speed)
  }
}

// A piece that was still in the hand may not be at rest without it.
pub fn Pile.let_go(edit self) {
  if @held() is some(garment) { @pieces[Int(garment)].cloth.wake() }
  @grip = none
}

// Adds to the speed of one site.
pub fn Pile.nudge(edit self, site: Size, by: Vec2) {
  edit owner = @pieces[Int(@owners[site])]
  owner.cloth.nudge(site - owner.first_site, by)
}

// Adds to the speed of a whole piece.
pub fn Pile.push(edit self, garment: Garment, by: Vec2) {
  edit cloth = @pieces[Int(garment)].cloth
  for node in 0..cloth.places.size { cloth.nudge(node, by) }
}

pub fn Pile.step(edit self) {
  (held, grip) = (@held(), @grip)
  for edit piece in @pieces {
    piece.cloth.step(if held == piece.garment { grip } else { none })
  }
}

pub fn Pile.is_still(self) -> Bool { @pieces.all(piece => piece.cloth.is_still) }
