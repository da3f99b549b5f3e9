// Metal thread, along which charge races.
import shading { Vec2, vec2 }
import /site/src/dice { Dice }
import /site/src/laundry/garments { Garment }
import /site/src/laundry/lattice { spacing }
import /site/src/laundry/pile { Piece, Pile }
import /site/src/rules/ledger { Ledger }
import /site/src/rules/sites { Site }

const round_trips = 4

// A lone unit would be swept to the end of the thread on each trip, unless it sometimes stayed put.
const wandering_chance: F32 = 0.6

// The share of a stitch's `current` that's left after a step.
const afterglow: F32 = 0.88

// A stitch joins two neighboring sites. `current` is how much charge it has lately carried from `a`
// to `b`.
pub data Stitch { a: Size, b: Size, current: F32 = 0 }

// `needle` is the site that the needle last went through.
pub type Embroidery { pub readonly stitches: List<Stitch> = [], needle: Size? = none }

pub fn Embroidery.new() -> Embroidery { Embroidery {} }

// Whether each stitch stays on one piece.
pub spec fn Embroidery.joins_no_pieces(self, owners: [Garment]) -> Bool {
  every stitch in @stitches { owners.get(stitch.a) == owners.get(stitch.b) }
}

spec fn is_on(piece: Piece, site: Int) -> Bool {
  piece.first_site <= site < piece.first_site + piece.cloth.mesh.site_count
}

// Whether the only change is that some of a piece's sites have gained thread.
spec fn is_sewing(before: Ledger, after: Ledger, piece: Piece) -> Bool {
  after.charges == before.charges and every site in 0..before.sites.size {
    after.sites[site] == before.sites[site]
      or (is_on(piece, site)
        and after.sites[site] == Site { ..before.sites[site], has_thread: true })
  }
}

// Sews on to a site, or cuts the thread if there's none. A needle would burst the balloon.
pub fn Embroidery.move_needle(edit self, edit ledger: Ledger, pile: Pile, site: Size?) {
  (some(from), some(to)) = (replace(edit @needle, site), site) else return
  piece = pile.piece(pile.owners[to])
  if pile.owners[from] != piece.garment or piece.garment == :balloon { return }
  flat = piece.cloth.mesh.rest
  @sew(edit ledger, piece, flat[from - piece.first_site], flat[to - piece.first_site])
}

// Sews a line of stitches between two places on the flat piece.
fn Embroidery.sew(edit self, edit ledger: Ledger, piece: Piece, from: Vec2, to: Vec2) {
  claim is_sewing(old ledger, ledger, piece)
  claim every stitch in @stitches {
    (is_on(piece, stitch.a) and is_on(piece, stitch.b))
      or any earlier in old @stitches { identical(stitch, earlier) }
  }

  steps = ((to - from).length() * 2).to_int_clamped(1, 1000)
  var last = piece.cloth.mesh.site_near(from)
  for step in 1..=steps {
    next = piece.cloth.mesh.site_near(from.mix(to, F32(step) / F32(steps)))

    // A line that leaves the piece and comes back mustn't be stitched across the air.
    if 0 < (piece.cloth.mesh.rest[next] - piece.cloth.mesh.rest[last]).length() < spacing * 1.5 {
      @add(edit ledger, piece.first_site + min(last, next), piece.first_site + max(last, next))
    }

    last = next
  }
}

fn Embroidery.add(edit self, edit ledger: Ledger, a: Size, b: Size) {
  if @stitches.any(stitch => stitch.a == a and stitch.b == b) { return }
  @stitches.push(Stitch { a, b })
  ledger.add_thread(a)
  ledger.add_thread(b)
}

// Sews a zigzag from one end of a scarf to the other.
pub fn Embroidery.sew_zigzag(edit self, edit ledger: Ledger, scarf: Piece) {
  for turn in -4..4 {
    side: F32 = if turn % 2 == 0 { 4 } else { -4 }
    @sew(edit ledger, scarf, vec2(F32(turn) * 8, side), vec2(F32(turn + 1) * 8, -side))
  }
}

pub fn Embroidery.step(edit self, edit ledger: Ledger, edit dice: Dice) {
  claim ledger.sites == old ledger.sites and ledger.ground == old ledger.ground
  claim ledger.keeps_dry_cloth(old ledger)
  claim every Ledger.flow(_, a, b) returned _ {
    any stitch in old @stitches { stitch.a == a and stitch.b == b }
  }

  for edit stitch in @stitches { stitch.current *= afterglow }

  // Going there and back lets charge run equally fast both ways.
  for _ in 0..round_trips {
    for index in 0..@stitches.size { @stitches[index].conduct(edit ledger, edit dice) }
    for index in reverse 0..@stitches.size { @stitches[index].conduct(edit ledger, edit dice) }
  }
}

fn Stitch.conduct(edit self, edit ledger: Ledger, edit dice: Dice) {
  (on_a, on_b) = (ledger.charges[@a], ledger.charges[@b])
  if on_a == on_b or ((on_a - on_b).abs() == 1 and not dice.chance(wandering_chance)) { return }
  @current += F32(ledger.flow(@a, @b))
}
