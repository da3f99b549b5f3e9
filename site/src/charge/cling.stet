// The pull of charge on the laundry itself.
import shading { Vec2 }
import /site/src/laundry/garments { Garment }
import /site/src/laundry/overlaps { Overlaps }
import /site/src/laundry/pile { Pile }
import /site/src/rules/ledger { Ledger, capacity }

// How hard a fully charged site is tugged, for each centimeter that the held piece moves. The table
// takes most of that, so the pieces can still be rubbed, and always peeled apart.
const strongest_cling: F32 = 0.75

// A held piece with this much charge clings as hard as any can.
const clingiest_charge: F32 = 600

// A hand keeps the cloth within this many centimeters of it from being tugged away.
const hand_radius: F32 = 8

// These turn a force into centimeters a step. A weaker pull than the least wouldn't beat friction.
const pull_per_force: F32 = 0.0003
const least_pull: F32 = 0.04
const most_pull: F32 = 0.07

pub fn step(edit pile: Pile, ledger: Ledger, overlaps: Overlaps) {
  for held in Garment.all {
    if not pile.is_held(held) { continue }
    for other in Garment.all {
      if other != held and overlaps.are_touching(held, other) {
        tug(edit pile, ledger, held, other)
      }
    }
  }

  if pile.stack.all(other => other == :balloon or not overlaps.are_touching(:balloon, other)) {
    drift_balloon(edit pile, ledger)
  }
}

// The held piece draws the other's opposite charges along with it.
fn tug(edit pile: Pile, ledger: Ledger, held: Garment, other: Garment) {
  // Two pieces in still hands would otherwise keep each other moving for ever.
  if pile.is_held(other) and not pile.piece(held).cloth.is_carried { return }
  grasp = (F32(pile.piece(held).charges(ledger).sum()) / clingiest_charge).clamp(-1, 1)

  // A piece that glides keeps its speed for longer, so it needs less of a tug or it would outrun
  // the hand.
  pull = pile.held_move(held) * (strongest_cling * (1 - other.shape.glide) / other.shape.glide)
  grips = pile.grips_on(other)
  for site in pile.piece(other).first_site..pile.piece(other).end_site() {
    if grips.any(grip => (pile.place_of(site) - grip.at).length() < hand_radius) { continue }
    attraction = -grasp * F32(ledger.charges[site]) / capacity
    if attraction > 0 { pile.nudge(site, pull * attraction) }
  }
}

// Only the balloon is light enough to be moved from a distance.
fn drift_balloon(edit pile: Pile, ledger: Ledger) {
  center = pile.piece(:balloon).cloth.center()
  var own = 0, field = Vec2.zero()
  for site, charge in ledger.charges {
    if pile.owners[site] == :balloon {
      own += charge
    } else if charge != 0 {
      offset = center - pile.place_of(site)
      field += offset * (F32(charge) / max(offset.length(), 10).powi(3))
    }
  }

  pull = field * (F32(own) * pull_per_force)
  if pull.length() > least_pull {
    pile.push(:balloon, pull.normalize_or_zero() * min(pull.length(), most_pull))
  }
}
