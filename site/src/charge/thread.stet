// The metal thread that's in the laundry, and the charge that races along it.
import /site/src/dice { Dice }
import /site/src/laundry/contact { Contact }
import /site/src/laundry/garments { Garment }
import /site/src/laundry/overlaps { Overlaps }
import /site/src/laundry/pile { Piece }
import /site/src/laundry/stitch { Stitch }
import /site/src/rules/ledger { Ledger }
import /site/src/rules/sites { Site }

const round_trips = 4

// A lone unit would be swept to the end of the thread on each trip, unless it sometimes stayed put.
const wandering_chance: F32 = 0.6

// The share of a stitch's `current` that's left after a step.
const afterglow: F32 = 0.88

pub type Embroidery { pub readonly stitches: List<Stitch> = [] }

pub fn Embroidery.new() -> Embroidery { Embroidery {} }

// Whether each stitch stays on one piece.
pub spec fn Embroidery.keeps_within_pieces(self, owners: [Garment]) -> Bool {
  every stitch in @stitches { owners.get(stitch.a) == owners.get(stitch.b) }
}

pub spec fn Embroidery.has_stitch(self, a: Int, b: Int) -> Bool {
  any stitch in @stitches { stitch.a == a and stitch.b == b }
}

// Whether the only change is that some of a piece's sites have gained thread.
spec fn only_gains_thread(before: Ledger, after: Ledger, piece: Piece) -> Bool {
  after.charges == before.charges and every site in 0..before.sites.size {
    after.sites[site] == before.sites[site]
      or (piece.has_site(site)
        and after.sites[site] == Site { ..before.sites[site], has_thread: true })
  }
}

// Whether every new stitch is one of a seam's.
spec fn are_added_from(seam: [Stitch], before: [Stitch], after: [Stitch]) -> Bool {
  every stitch in after {
    (any wanted in seam { identical(stitch, wanted) })
      or any earlier in before { identical(stitch, earlier) }
  }
}

pub fn Embroidery.has(self, wanted: Stitch) -> Bool {
  @stitches.any(stitch => stitch.a == wanted.a and stitch.b == wanted.b)
}

// Gives a piece those of a seam's stitches that it lacks.
pub fn Embroidery.add(edit self, edit ledger: Ledger, piece: Piece, seam: [Stitch]) {
  proved require every stitch in seam { piece.has_site(stitch.a) and piece.has_site(stitch.b) }
  claim only_gains_thread(old ledger, ledger, piece)
  claim are_added_from(seam, old @stitches, @stitches)

  for stitch in seam {
    if @has(stitch) { continue }
    @stitches.push(stitch)
    ledger.add_thread(stitch.a)
    ledger.add_thread(stitch.b)
  }
}

// Takes out a piece's stitches, and gives it those that it had at the start.
pub fn Embroidery.restore(edit self, garment: Garment, owners: [Garment], start: Embroidery) {
  claim every a, owner in owners {
    source = if owner == garment { start } else { old self }
    every b: Int { @has_stitch(a, b) == source.has_stitch(a, b) }
  }

  @stitches.retain(stitch => owners[stitch.a] != garment)
  @stitches.append(start.stitches.filter(stitch => owners[stitch.a] == garment))
}

pub fn Embroidery.step(edit self, edit ledger: Ledger, overlaps: Overlaps, edit dice: Dice) {
  claim ledger.sites == old ledger.sites and ledger.ground == old ledger.ground
  claim ledger.keeps_dry_cloth(old ledger)
  claim every Ledger.flow(_, a, b) returned _ {
    contact = Contact { upper: a, lower: b }
    overlaps.contacts.has(contact) or overlaps.crossings.has(contact) or (old self).has_stitch(a, b)
  }

  for edit stitch in @stitches { stitch.current *= afterglow }

  // Thread that crosses any other, or lies on another piece's, is as good as sewn to it.
  junctions = overlaps.crossings + overlaps.contacts.filter(
    contact => ledger.sites[contact.upper].has_thread and ledger.sites[contact.lower].has_thread
  )

  // Going there and back lets charge run equally fast both ways.
  for _ in 0..round_trips {
    for index in 0..@stitches.size { conduct_along(edit ledger, edit @stitches[index], edit dice) }
    conduct_across(edit ledger, junctions, edit dice)
    for index in reverse 0..@stitches.size {
      conduct_along(edit ledger, edit @stitches[index], edit dice)
    }

    conduct_across(edit ledger, junctions, edit dice)
  }
}

fn conduct_along(edit ledger: Ledger, edit stitch: Stitch, edit dice: Dice) {
  stitch.current += F32(race(edit ledger, stitch.a, stitch.b, edit dice))
}

fn conduct_across(edit ledger: Ledger, junctions: [Contact], edit dice: Dice) {
  for junction in junctions {
    _ = race(edit ledger, junction.upper, junction.lower, edit dice)
  }
}

// Returns the charge that `b` gained from `a`.
fn race(edit ledger: Ledger, a: Size, b: Size, edit dice: Dice) -> Int {
  difference = (ledger.charges[a] - ledger.charges[b]).abs()
  if difference == 0 or (difference == 1 and not dice.chance(wandering_chance)) { return 0 }
  ledger.flow(a, b)
}
