// Where every unit of charge is. Other modules can only change a Ledger through these methods, so
// the rules here hold whatever they do.
import ./materials { Material }

// The most units of either sign that one site can hold.
pub const capacity = 12

pub type Charge = Int where -capacity <= it <= capacity

// A spot on a piece of laundry, about as large as a thumbprint.
pub data Site { material: Material }

pub type Ledger {
  pub readonly sites: List<Site>,
  pub readonly charges: List<Charge>,
  pub readonly ground: Int = 0,
} where charges.size == sites.size
  // Charge is never made or lost.
  claim @charges.sum() + @ground == 0

pub fn Ledger.new(take sites: List<Site>) -> Ledger {
  claim every charge in result.charges { charge == 0 }

  Ledger { charges: List.filled(sites.size, 0), sites }
}

// Whether the only change is that `units` went from one site to another.
spec fn is_transfer(before: Ledger, after: Ledger, from: Int, to: Int, units: Int) -> Bool {
  after.sites == before.sites
    and after.ground == before.ground
    and every site in 0..before.charges.size {
      after.charges[site]
        == before.charges[site]
          + (if site == to { units } else { 0 })
          - (if site == from { units } else { 0 })
    }
}

// Rubs two sites together, and returns the charge that `a` gained from `b`. The materials decide
// which way the unit goes, and nothing crosses if either site has no room for it.
pub fn Ledger.rub(edit self, a: Size, b: Size) -> Int {
  require a < @sites.size and b < @sites.size
  spec due = old @sites[a].material.gain_against(old @sites[b].material)
  spec has_room =
    (old @charges[a] + due).abs() <= capacity and (old @charges[b] - due).abs() <= capacity
  claim result == (if has_room { due } else { 0 })
  claim is_transfer(old self, self, b, a, result)

  gain = @sites[a].material.gain_against(@sites[b].material)
  on_a = Charge.of(@charges[a] + gain) else return 0
  on_b = Charge.of(@charges[b] - gain) else return 0
  @charges[a] = on_a
  @charges[b] = on_b
  gain
}

// The totals that the visitor is shown.
pub data Tally { positive: Int = 0, negative: Int = 0, ground: Int = 0 }

pub fn Ledger.tally(self) -> Tally {
  claim result.positive == @charges.sum(charge => max(charge, 0))
  claim result.negative == @charges.sum(charge => min(charge, 0))
  claim result.positive + result.negative + result.ground == 0

  var positive = 0, negative = 0
  for charge in @charges {
    positive += max(charge, 0)
    negative += min(charge, 0)
  }

  Tally { positive, negative, ground: @ground }
}
