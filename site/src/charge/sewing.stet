// Works out where a needle's stitches go. thread.stet keeps them, and carries charge along them.
import shading { Vec2, vec2 }
import /site/src/laundry/aiming
import /site/src/laundry/lattice { spacing }
import /site/src/laundry/pile { Piece, Pile }
import /site/src/laundry/stitch { Stitch }
import /site/src/rules/ledger { Ledger }
import ./thread { Embroidery }

// A needle looks at the cloth this often along its path, and sews no site that's out of its reach.
const looks_per_centimeter: F32 = 4
const needle_reach: F32 = 3

// Whether a site lies within 3 centimeters of a needle's tip.
spec fn is_by_needle(pile: Pile, site: Size, tip: Vec2) -> Bool {
  opaque
  pile.place_of(site) returns _ and (pile.place_of(site) - tip).length() < 3
}

// Whether both of a stitch's ends are by some one place on a needle's straight path.
pub spec fn is_by_path(pile: Pile, a: Size, b: Size, from: Vec2, to: Vec2) -> Bool {
  any share: F32 {
    0 <= share <= 1
      and is_by_needle(pile, a, from.mix(to, share))
      and is_by_needle(pile, b, from.mix(to, share))
  }
}

// Sews the cloth that a needle finds on its way from one place to another. It last went through
// `last_site`, and the result is that site for its next move.
pub fn sew_along(
  edit embroidery: Embroidery,
  edit ledger: Ledger,
  pile: Pile,
  last_site: Size?,
  from: Vec2,
  to: Vec2,
) -> Size? {
  claim every stitch in embroidery.stitches {
    (old embroidery).has_stitch(stitch.a, stitch.b)
      or is_by_path(pile, stitch.a, stitch.b, from, to)
  }

  steps = ((to - from).length() * looks_per_centimeter).to_int_clamped(1, 1_000_000)
  var last = last_site
  for step in 0..=steps {
    invariant every stitch in embroidery.stitches {
      (old embroidery).has_stitch(stitch.a, stitch.b)
        or is_by_path(pile, stitch.a, stitch.b, from, to)
    }

    share = F32(step) / F32(steps)
    prove 0 <= share <= 1
    tip = from.mix(to, share)
    next = aiming.spot_at(pile, tip).map(spot => spot.site_to_sew(pile))
    if last is some(start) and next is some(end) and start != end {
      sew_between(edit embroidery, edit ledger, pile, start, end, tip)
    }

    last = next
  }

  last
}

// Sews from one site to another, if they're on the same piece. A needle would burst the balloon.
fn sew_between(
  edit embroidery: Embroidery,
  edit ledger: Ledger,
  pile: Pile,
  from: Size,
  to: Size,
  tip: Vec2,
) {
  claim every stitch in embroidery.stitches {
    (old embroidery).has_stitch(stitch.a, stitch.b)
      or (is_by_needle(pile, stitch.a, tip) and is_by_needle(pile, stitch.b, tip))
  }

  piece = pile.piece(pile.owners[to])
  if pile.owners[from] != piece.garment or piece.garment == :balloon { return }
  flat = piece.cloth.mesh.rest
  seam = plan_seam(embroidery, piece, flat[from - piece.first_site], flat[to - piece.first_site])

  // The thread is cut if the cloth between the two isn't all by the needle. That's so when it goes
  // from one fold to another, or another hand has pulled the cloth from under it.
  if seam.all(stitch => is_in_reach(pile, stitch.a, tip) and is_in_reach(pile, stitch.b, tip)) {
    embroidery.add(edit ledger, piece, seam)
  }
}

fn is_in_reach(pile: Pile, site: Size, tip: Vec2) -> Bool {
  claim result == is_by_needle(pile, site, tip)

  (pile.place_of(site) - tip).length() < needle_reach
}

// The stitches that would join two places on the flat piece.
fn plan_seam(embroidery: Embroidery, piece: Piece, from: Vec2, to: Vec2) -> List<Stitch> {
  claim every stitch in result { piece.has_site(stitch.a) and piece.has_site(stitch.b) }

  steps = ((to - from).length() * 2).to_int_clamped(1, 1000)
  var seam = List<Stitch>(), last = piece.cloth.mesh.site_near(from)
  for step in 1..=steps {
    invariant last < piece.site_count()

    next = piece.cloth.mesh.site_near(from.mix(to, F32(step) / F32(steps)))

    // A line that leaves the piece and comes back mustn't be stitched across the air.
    if 0 < (piece.cloth.mesh.rest[next] - piece.cloth.mesh.rest[last]).length() < spacing * 1.5 {
      seam.push(stitch_on(piece, last, next))
      if node_to_tie(embroidery, piece, last, next) is some(other) {
        seam.push(stitch_on(piece, last, other))
      }
    }

    last = next
  }

  seam
}

// Two slanting stitches can cross without sharing a site, and then have to be tied together. This
// finds an end of the one that lies across the way between two of a piece's nodes.
fn node_to_tie(embroidery: Embroidery, piece: Piece, from: Size, to: Size) -> Size? {
  claim if result is some(node) { node < piece.site_count() }

  mesh = piece.cloth.mesh
  (start, end) = (mesh.rest[from], mesh.rest[to])
  if start.x == end.x or start.y == end.y { return none }
  corners = [vec2(start.x, end.y), vec2(end.x, start.y)]
  [a, b] = [mesh.site_near(corners[0]), mesh.site_near(corners[1])]
  if [mesh.rest[a], mesh.rest[b]] == corners and embroidery.has(stitch_on(piece, a, b)) {
    a
  } else {
    none
  }
}

fn stitch_on(piece: Piece, from: Size, to: Size) -> Stitch {
  Stitch { a: piece.first_site + min(from, to), b: piece.first_site + max(from, to) }
}

// Sews a zigzag from one end of a scarf to the other.
pub fn sew_zigzag(edit embroidery: Embroidery, edit ledger: Ledger, scarf: Piece) {
  for turn in -4..4 {
    side: F32 = if turn % 2 == 0 { 4 } else { -4 }
    (from, to) = (vec2(F32(turn) * 8, side), vec2(F32(turn + 1) * 8, -side))
    seam = plan_seam(embroidery, scarf, from, to)
    embroidery.add(edit ledger, scarf, seam)
  }
}
