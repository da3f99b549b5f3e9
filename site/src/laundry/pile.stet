// All the pieces on the table, how they're stacked, and which hands hold them.
import shading { Vec2, vec2 }
import /site/src/hand { Hand, HandId }
import /site/src/rules/ledger { Charge, Ledger }
import ./bench
import ./cloth { Cloth, Grip }
import ./garments { Garment }

// The farthest that a held piece moves in a step, so that a flick can't tear through the cloth.
const top_speed: F32 = 5

const most_hands_on_piece = 2

// Sites are numbered across the whole table, as in the Ledger. A piece's begin at `first_site`.
pub data Piece { garment: Garment, first_site: Size, cloth: Cloth }

pub fn Piece.site_count(self) -> Size { @cloth.mesh.site_count }
pub fn Piece.end_site(self) -> Size { @first_site + @site_count() }

pub spec fn Piece.has_site(self, site: Int) -> Bool {
  @first_site <= site < @first_site + @cloth.mesh.site_count
}

pub fn Piece.charges(self, ledger: Ledger) -> [Charge] { ledger.charges[@first_site..@end_site()] }

// Where the piece's tag hangs, just beyond its edge.
pub fn Piece.tag_place(self) -> Vec2 {
  (edge, inside) = @garment.shape.tag_seam()
  place =
    @cloth.places[@cloth.mesh.site_near(edge)] * 2 - @cloth.places[@cloth.mesh.site_near(inside)]
  bench.keep_on(place * 1.05) / 1.05
}

pub data Hold { garment: Garment, grip: Grip }

// `stack` runs from the lowest piece to the highest. `owners` says which piece each site is on.
pub type Pile {
  pub readonly pieces: List<Piece>,
  pub readonly stack: List<Garment>,
  pub readonly owners: List<Garment>,
  pub readonly holds: Map<HandId, Hold> = Map(),
}
  claim every piece in @pieces { piece.is_listed_in(@owners) }
  claim every index, piece in @pieces { Int(piece.garment) == index }
  claim every garment: Garment { @holds.values().count(hold => hold.garment == garment) <= 2 }

// Whether `owners` gives each of the piece's sites to it.
pub spec fn Piece.is_listed_in(self, owners: [Garment]) -> Bool {
  every site in @first_site..@first_site + @cloth.mesh.site_count { owners.get(site) == @garment }
}

// Whether a piece's mesh has a link from one site to another.
pub spec fn Pile.has_link(self, from: Int, to: Int) -> Bool {
  any piece in @pieces {
    any link in piece.cloth.mesh.links {
      from == piece.first_site + link.0 and to == piece.first_site + link.1
    }
  }
}

pub fn Pile.new() -> Pile {
  var pieces = List<Piece>(), owners = List<Garment>()
  for garment in Garment.all {
    flat = Cloth(garment.shape, vec2(garment.x, garment.y), garment.angle)
    pieces.push(Piece { garment, first_site: owners.size, cloth: flat })
    owners.grow_by(flat.mesh.site_count, garment)
  }

  Pile { stack: pieces.map(piece => piece.garment), pieces, owners }
}

pub fn Pile.piece(self, garment: Garment) -> read Piece { @pieces[Int(garment)] }

// The site that's nearest to a place on a piece, when it lies flat.
pub fn Pile.site_of(self, garment: Garment, flat: Vec2) -> Size {
  piece = @piece(garment)
  piece.first_site + piece.cloth.mesh.site_near(flat)
}

pub fn Pile.place_of(self, site: Size) -> Vec2 {
  owner = @piece(@owners[site])
  owner.cloth.places[site - owner.first_site]
}

// How far a site went in the last step.
pub fn Pile.move_of(self, site: Size) -> Vec2 {
  owner = @piece(@owners[site])
  owner.cloth.moves[site - owner.first_site]
}

pub fn Pile.held_by(self, id: HandId) -> Garment? { @holds.get(id)?.garment }

pub fn Pile.hands_on(self, garment: Garment) -> Int {
  @holds.values().count(hold => hold.garment == garment)
}

pub fn Pile.is_held(self, garment: Garment) -> Bool { @hands_on(garment) > 0 }

// Whether the same hands hold the same spots of the same pieces.
pub spec fn Pile.has_same_holds(self, earlier: Pile) -> Bool {
  every id: HandId {
    @held_by(id) == earlier.held_by(id)
      and @holds.get(id)?.grip.node == earlier.holds.get(id)?.grip.node
  }
}

pub fn Pile.grips_on(self, garment: Garment) -> List<Grip> {
  @holds.filter_map((_, hold) => if hold.garment == garment { hold.grip } else { none })
}

// How far a piece went in the last step, where a hand has it. Of two hands, the faster counts.
pub fn Pile.held_move(self, garment: Garment) -> Vec2 {
  moves = @grips_on(garment).map(grip => @piece(garment).cloth.moves[grip.node])
  moves.max_by(move => move.length()) else Vec2.zero()
}

// Gives a hand the piece that a site is on, and lifts it to the top, unless two hold it already.
pub fn Pile.pick_up(edit self, id: HandId, site: Size) {
  lifted = @owners[site]
  if @hands_on(lifted) >= most_hands_on_piece { return }
  grip = Grip { node: site - @piece(lifted).first_site, at: @place_of(site) }
  @holds[id] = Hold { garment: lifted, grip }
  @raise(lifted)
}

fn Pile.raise(edit self, lifted: Garment) {
  @stack.retain(garment => garment != lifted)
  @stack.push(lifted)
}

// Lays a piece on top, just as it lay at the start. It doesn't travel there, so it rubs nothing.
pub fn Pile.put_back(edit self, garment: Garment, start: Pile) {
  proved require start.owners == @owners

  @pieces[Int(garment)] = start.piece(garment)
  @raise(garment)
}

pub fn Pile.pull_toward(edit self, hands: Map<HandId, Hand>) {
  goals = @within_spans(Map.of(@holds.keys(), id => (id, bench.keep_on(hands[id].at))))
  steps = @within_spans(Map.of(@holds.keys(), id => (id, toward(@holds[id].grip.at, goals[id]))))
  for id, edit hold in @holds { hold.grip.at = steps[id] }
}

fn toward(from: Vec2, goal: Vec2) -> Vec2 {
  pull = (goal - from) * 0.5
  from + pull.normalize_or_zero() * min(pull.length(), top_speed)
}

// The nearest that each hand's spot can come to its place, since another may hold the piece back.
fn Pile.within_spans(self, places: Map<HandId, Vec2>) -> Map<HandId, Vec2> {
  var nearest = copy places
  for id, hold in @holds {
    for other_id, other in @holds {
      if other_id == id or other.garment != hold.garment { continue }
      nearest[id] = @piece(hold.garment).cloth.within_span(
        Grip { ..hold.grip, at: places[id] },
        Grip { ..other.grip, at: places[other_id] },
      )
    }
  }

  nearest
}

// A piece that was still in the hand may not be at rest without it.
pub fn Pile.let_go(edit self, id: HandId) {
  if @holds.swap_remove(id) is some(hold) { @pieces[Int(hold.garment)].cloth.wake() }
}

// Adds to the speed of one site.
pub fn Pile.nudge(edit self, site: Size, by: Vec2) {
  edit owner = @pieces[Int(@owners[site])]
  owner.cloth.nudge(site - owner.first_site, by)
}

// Adds to the speed of a whole piece.
pub fn Pile.push(edit self, garment: Garment, by: Vec2) {
  edit cloth = @pieces[Int(garment)].cloth
  for node in 0..cloth.places.size { cloth.nudge(node, by) }
}

pub fn Pile.step(edit self) {
  for garment in Garment.all {
    grips = @grips_on(garment)
    @pieces[Int(garment)].cloth.step(grips)
  }
}

pub fn Pile.is_still(self) -> Bool { @pieces.all(piece => piece.cloth.is_still) }
