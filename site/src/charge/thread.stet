// Metal thread, along which charge races.
import shading { Vec2, vec2 }
import /site/src/dice { Dice }
import /site/src/laundry/garments { Garment }
import /site/src/laundry/lattice { spacing }
import /site/src/laundry/overlaps { Contact, Overlaps }
import /site/src/laundry/pile { Piece, Pile }
import /site/src/rules/ledger { Ledger }
import /site/src/rules/sites { Site }

// A needle looks at the cloth this often along its path, and sews no site that's out of its reach.
const looks_per_centimeter: F32 = 4
const needle_reach: F32 = 3

const round_trips = 4

// A lone unit would be swept to the end of the thread on each trip, unless it sometimes stayed put.
const wandering_chance: F32 = 0.6

// The share of a stitch's `current` that's left after a step.
const afterglow: F32 = 0.88

// A stitch joins two neighboring sites. `current` is how much charge it has lately carried from `a`
// to `b`.
pub data Stitch { a: Size, b: Size, current: F32 = 0 }

pub type Embroidery { pub readonly stitches: List<Stitch> = [] }

pub fn Embroidery.new() -> Embroidery { Embroidery {} }

// Whether each stitch stays on one piece.
pub spec fn Embroidery.joins_no_pieces(self, owners: [Garment]) -> Bool {
  every stitch in @stitches { owners.get(stitch.a) == owners.get(stitch.b) }
}

pub spec fn Embroidery.joins(self, a: Int, b: Int) -> Bool {
  any stitch in @stitches { stitch.a == a and stitch.b == b }
}

// Whether a site lies within 3 centimeters of a needle.
spec fn is_by_needle(pile: Pile, site: Size, needle: Vec2) -> Bool {
  opaque
  pile.place_of(site) returns _ and (pile.place_of(site) - needle).length() < 3
}

// Whether both of a stitch's ends are by some one place on a needle's straight path.
pub spec fn is_by_path(pile: Pile, a: Size, b: Size, from: Vec2, to: Vec2) -> Bool {
  any share: F32 {
    0 <= share <= 1
      and is_by_needle(pile, a, from.mix(to, share))
      and is_by_needle(pile, b, from.mix(to, share))
  }
}

spec fn is_on(piece: Piece, site: Int) -> Bool {
  piece.first_site <= site < piece.first_site + piece.cloth.mesh.site_count
}

// Whether the only change is that some of a piece's sites have gained thread.
spec fn is_sewing(before: Ledger, after: Ledger, piece: Piece) -> Bool {
  after.charges == before.charges and every site in 0..before.sites.size {
    after.sites[site] == before.sites[site]
      or (is_on(piece, site)
        and after.sites[site] == Site { ..before.sites[site], has_thread: true })
  }
}

// Whether every new stitch is one of a line's.
spec fn are_added_from(line: [Stitch], before: [Stitch], after: [Stitch]) -> Bool {
  every stitch in after {
    (any wanted in line { identical(stitch, wanted) })
      or any earlier in before { identical(stitch, earlier) }
  }
}

// Sews the cloth that a needle finds on its way from one place to another. `threaded` is the site
// that it last went through, and the result is that for its next move.
pub fn Embroidery.move_needle(
  edit self,
  edit ledger: Ledger,
  pile: Pile,
  threaded: Size?,
  from: Vec2,
  to: Vec2,
) -> Size? {
  claim every stitch in @stitches {
    (old self).joins(stitch.a, stitch.b) or is_by_path(pile, stitch.a, stitch.b, from, to)
  }

  steps = ((to - from).length() * looks_per_centimeter).to_int_clamped(1, 1_000_000)
  var last = threaded
  for step in 0..=steps {
    invariant every stitch in @stitches {
      (old self).joins(stitch.a, stitch.b) or is_by_path(pile, stitch.a, stitch.b, from, to)
    }

    share = F32(step) / F32(steps)
    prove 0 <= share <= 1
    needle = from.mix(to, share)
    next = pile.spot_at(needle).map(spot => pile.site_of(spot))
    if last is some(start) and next is some(end) and start != end {
      @join(edit ledger, pile, start, end, needle)
    }

    last = next
  }

  last
}

// Sews from one site to another, if they're on the same piece. A needle would burst the balloon.
fn Embroidery.join(edit self, edit ledger: Ledger, pile: Pile, from: Size, to: Size, needle: Vec2) {
  claim every stitch in @stitches {
    (old self).joins(stitch.a, stitch.b)
      or (is_by_needle(pile, stitch.a, needle) and is_by_needle(pile, stitch.b, needle))
  }

  piece = pile.piece(pile.owners[to])
  if pile.owners[from] != piece.garment or piece.garment == :balloon { return }
  flat = piece.cloth.mesh.rest
  line = @line_between(piece, flat[from - piece.first_site], flat[to - piece.first_site])

  // The thread is cut if the cloth between the two isn't all by the needle. That's so when it goes
  // from one fold to another, or another hand has pulled the cloth from under it.
  if line.all(
    stitch => is_in_reach(pile, stitch.a, needle) and is_in_reach(pile, stitch.b, needle)
  ) {
    @sew(edit ledger, piece, line)
  }
}

fn Embroidery.sew(edit self, edit ledger: Ledger, piece: Piece, line: [Stitch]) {
  proved require every stitch in line { is_on(piece, stitch.a) and is_on(piece, stitch.b) }
  claim is_sewing(old ledger, ledger, piece)
  claim are_added_from(line, old @stitches, @stitches)

  for stitch in line { @add(edit ledger, stitch) }
}

fn is_in_reach(pile: Pile, site: Size, needle: Vec2) -> Bool {
  claim result == is_by_needle(pile, site, needle)

  (pile.place_of(site) - needle).length() < needle_reach
}

// The stitches that would join two places on the flat piece.
fn Embroidery.line_between(self, piece: Piece, from: Vec2, to: Vec2) -> List<Stitch> {
  claim every stitch in result { is_on(piece, stitch.a) and is_on(piece, stitch.b) }

  steps = ((to - from).length() * 2).to_int_clamped(1, 1000)
  var line = List<Stitch>(), last = piece.cloth.mesh.site_near(from)
  for step in 1..=steps {
    invariant last < piece.site_count()

    next = piece.cloth.mesh.site_near(from.mix(to, F32(step) / F32(steps)))

    // A line that leaves the piece and comes back mustn't be stitched across the air.
    if 0 < (piece.cloth.mesh.rest[next] - piece.cloth.mesh.rest[last]).length() < spacing * 1.5 {
      line.push(stitch_on(piece, last, next))
      if @crossed_by(piece, last, next) is some(other) { line.push(stitch_on(piece, last, other)) }
    }

    last = next
  }

  line
}

// Two slanting stitches can cross without sharing a site, and then have to be tied together. This
// finds an end of the one that lies across the way between two of a piece's nodes.
fn Embroidery.crossed_by(self, piece: Piece, from: Size, to: Size) -> Size? {
  claim if result is some(node) { node < piece.site_count() }

  mesh = piece.cloth.mesh
  (start, end) = (mesh.rest[from], mesh.rest[to])
  if start.x == end.x or start.y == end.y { return none }
  corners = [vec2(start.x, end.y), vec2(end.x, start.y)]
  [a, b] = [mesh.site_near(corners[0]), mesh.site_near(corners[1])]
  if [mesh.rest[a], mesh.rest[b]] == corners and @has(stitch_on(piece, a, b)) { a } else { none }
}

fn stitch_on(piece: Piece, from: Size, to: Size) -> Stitch {
  Stitch { a: piece.first_site + min(from, to), b: piece.first_site + max(from, to) }
}

fn Embroidery.has(self, wanted: Stitch) -> Bool {
  @stitches.any(stitch => stitch.a == wanted.a and stitch.b == wanted.b)
}

fn Embroidery.add(edit self, edit ledger: Ledger, stitch: Stitch) {
  if @has(stitch) { return }
  @stitches.push(stitch)
  ledger.add_thread(stitch.a)
  ledger.add_thread(stitch.b)
}

// Sews a zigzag from one end of a scarf to the other.
pub fn Embroidery.sew_zigzag(edit self, edit ledger: Ledger, scarf: Piece) {
  for turn in -4..4 {
    side: F32 = if turn % 2 == 0 { 4 } else { -4 }
    (from, to) = (vec2(F32(turn) * 8, side), vec2(F32(turn + 1) * 8, -side))
    @sew(edit ledger, scarf, @line_between(scarf, from, to))
  }
}

// Takes out a piece's stitches, and gives it those that it had at the start.
pub fn Embroidery.restore(edit self, garment: Garment, owners: [Garment], start: Embroidery) {
  claim every a, owner in owners {
    source = if owner == garment { start } else { old self }
    every b: Int { @joins(a, b) == source.joins(a, b) }
  }

  @stitches.retain(stitch => owners[stitch.a] != garment)
  @stitches.append(start.stitches.filter(stitch => owners[stitch.a] == garment))
}

pub fn Embroidery.step(edit self, edit ledger: Ledger, overlaps: Overlaps, edit dice: Dice) {
  claim ledger.sites == old ledger.sites and ledger.ground == old ledger.ground
  claim ledger.keeps_dry_cloth(old ledger)
  claim every Ledger.flow(_, a, b) returned _ {
    contact = Contact { upper: a, lower: b }
    overlaps.contacts.has(contact) or overlaps.crossings.has(contact) or (old self).joins(a, b)
  }

  for edit stitch in @stitches { stitch.current *= afterglow }

  // Thread that crosses any other, or lies on another piece's, is as good as sewn to it.
  junctions = overlaps.crossings + overlaps.contacts.filter(
    contact => ledger.sites[contact.upper].has_thread and ledger.sites[contact.lower].has_thread
  )

  // Going there and back lets charge run equally fast both ways.
  for _ in 0..round_trips {
    for index in 0..@stitches.size { @stitches[index].conduct(edit ledger, edit dice) }
    conduct_across(edit ledger, junctions, edit dice)
    for index in reverse 0..@stitches.size { @stitches[index].conduct(edit ledger, edit dice) }
    conduct_across(edit ledger, junctions, edit dice)
  }
}

fn Stitch.conduct(edit self, edit ledger: Ledger, edit dice: Dice) {
  @current += F32(race(edit ledger, @a, @b, edit dice))
}

fn conduct_across(edit ledger: Ledger, junctions: [Contact], edit dice: Dice) {
  for junction in junctions {
    _ = race(edit ledger, junction.upper, junction.lower, edit dice)
  }
}

// Returns the charge that `b` gained from `a`.
fn race(edit ledger: Ledger, a: Size, b: Size, edit dice: Dice) -> Int {
  difference = (ledger.charges[a] - ledger.charges[b]).abs()
  if difference == 0 or (difference == 1 and not dice.chance(wandering_chance)) { return 0 }
  ledger.flow(a, b)
}
