// Where every unit of charge is. Other modules can only change a Ledger through these methods, so
// the rules here hold whatever they do.
import ./air { Gap, Spark, spark_across, threshold }
import ./sites { Moisture, Site, passage_between }

// The most units of either sign that one site can hold.
pub const capacity = 12

pub type Charge = Int where -capacity <= it <= capacity

pub type Ledger {
  pub readonly sites: List<Site>,
  pub readonly charges: List<Charge>,
  pub readonly ground: Int = 0,
} where charges.size == sites.size
  // Charge is never made or lost.
  claim @charges.sum() + @ground == 0

pub fn Ledger.new(take sites: List<Site>) -> Ledger {
  claim result.sites == sites
  claim every charge in result.charges { charge == 0 }

  Ledger { charges: List.filled(sites.size, 0), sites }
}

// Whether the only change is that `units` went from one site to another.
spec fn is_transfer(before: Ledger, after: Ledger, from: Int, to: Int, units: Int) -> Bool {
  after.sites == before.sites
    and after.ground == before.ground
    and every site in 0..before.charges.size {
      after.charges[site]
        == before.charges[site]
          + (if site == to { units } else { 0 })
          - (if site == from { units } else { 0 })
    }
}

// Rubs two sites together, and returns the charge that `a` gained from `b`. The materials decide
// which way the unit goes, and nothing crosses if either site has no room for it.
pub fn Ledger.rub(edit self, a: Size, b: Size) -> Int {
  require a < @sites.size and b < @sites.size
  spec due = old @sites[a].material.gain_against(old @sites[b].material)
  spec has_room =
    (old @charges[a] + due).abs() <= capacity and (old @charges[b] - due).abs() <= capacity
  claim result == (if has_room { due } else { 0 })
  claim is_transfer(old self, self, b, a, result)

  gain = @sites[a].material.gain_against(@sites[b].material)
  on_a = Charge.of(@charges[a] + gain) else return 0
  on_b = Charge.of(@charges[b] - gain) else return 0
  @charges[a] = on_a
  @charges[b] = on_b
  gain
}

// Lets charge run from the more positive of two touching sites to the other, and returns the charge
// that `b` gained from `a`. Metal levels them at once, and damp cloth passes a single unit.
pub fn Ledger.flow(edit self, a: Size, b: Size) -> Int {
  require a < @sites.size and b < @sites.size
  spec passage = passage_between(old @sites[a], old @sites[b])
  spec before = old @charges[a] - old @charges[b]
  claim is_transfer(old self, self, a, b, result)
  claim if @sites[a].is_dry_cloth() or @sites[b].is_dry_cloth() { result == 0 }
  claim if passage == :damp { result == before.clamp(-1, 1) }
  claim if passage == :metal { (@charges[a] - @charges[b]).abs() <= 1 }

  // Charge never runs uphill, and never piles up by flowing.
  claim min(before, 0) <= result <= max(before, 0)

  difference = @charges[a] - @charges[b]
  units = match passage_between(@sites[a], @sites[b]) {
    :blocked => 0
    :damp => difference.clamp(-1, 1)
    :metal => difference - difference / 2
  }

  @charges[a] -= units
  @charges[b] += units
  units
}

// Whether the only change is that `units` went from a site to the ground.
spec fn is_grounding(before: Ledger, after: Ledger, from: Int, units: Int) -> Bool {
  after.sites == before.sites
    and after.ground == before.ground + units
    and every site in 0..before.charges.size {
      after.charges[site] == before.charges[site] - (if site == from { units } else { 0 })
    }
}

// Lets one unit seep from a damp site into the table, and returns what the ground gained.
pub fn Ledger.leak(edit self, site: Size) -> Int {
  require site < @sites.size
  claim result == (if @sites[site].moisture > 0 { (old @charges[site]).clamp(-1, 1) } else { 0 })
  claim is_grounding(old self, self, site, result)

  if not @sites[site].is_damp() { return 0 }
  units = @charges[site].clamp(-1, 1)
  @charges[site] -= units
  @ground += units
  units
}

// The spark that would cross a gap between two sites. It takes opposite charges to draw one.
pub fn Ledger.spark_between(self, a: Size, b: Size, gap: Gap) -> Spark? {
  require a < @sites.size and b < @sites.size

  (low, high) = (min(@charges[a], @charges[b]), max(@charges[a], @charges[b]))
  if low < 0 < high { spark_across(gap, high - low) } else { none }
}

// Sends a spark between two sites if one can cross, which leaves them level.
pub fn Ledger.discharge(edit self, a: Size, b: Size, gap: Gap) -> Spark? {
  require a < @sites.size and b < @sites.size
  spec before = old @charges[a] - old @charges[b]
  spec are_opposite = old @charges[a] * old @charges[b] < 0
  claim (result is not none) == (are_opposite and before.abs() > threshold(gap))
  claim if result is some(spark) { spark.gap == gap and spark.difference == before.abs() }
  claim is_transfer(old self, self, a, b, if result is none { 0 } else { before / 2 })

  // Every spark uses up some of the charge that was separated, so sparks can't go on by themselves.
  claim if result is not none { @charges[a].abs() + @charges[b].abs() < before.abs() }

  crossing = try @spark_between(a, b, gap)
  units = (@charges[a] - @charges[b]) / 2
  @charges[a] -= units
  @charges[b] += units
  crossing
}

// Sends a spark from a site to something that's earthed if one can cross, which empties the site.
// The earth is so large that it stays neutral, however much it has taken.
pub fn Ledger.discharge_to_ground(edit self, site: Size, gap: Gap) -> Spark? {
  require site < @sites.size
  spec before = old @charges[site]
  claim (result is not none) == (before.abs() > threshold(gap))
  claim if result is some(spark) { spark.gap == gap and spark.difference == before.abs() }
  claim is_grounding(old self, self, site, if result is none { 0 } else { before })

  crossing = try spark_across(gap, @charges[site].abs())
  @ground += @charges[site]
  @charges[site] = 0
  crossing
}

// Whether the only change to the sites is that one of them has become `changed`.
spec fn is_treatment(before: Ledger, after: Ledger, treated: Int, changed: Site) -> Bool {
  after.sites.size == before.sites.size and every site in 0..before.sites.size {
    after.sites[site] == (if site == treated { changed } else { before.sites[site] })
  }
}

pub fn Ledger.set_moisture(edit self, site: Size, moisture: Moisture) {
  require site < @sites.size
  claim @charges == old @charges
  claim is_treatment(old self, self, site, Site { ..old @sites[site], moisture })

  @sites[site].moisture = moisture
}

pub fn Ledger.add_thread(edit self, site: Size) {
  require site < @sites.size
  claim @charges == old @charges
  claim is_treatment(old self, self, site, Site { ..old @sites[site], has_thread: true })

  @sites[site].has_thread = true
}

// Drains all of a site's charge to the ground, and leaves it with this much damp and thread.
pub fn Ledger.wash(edit self, site: Size, moisture: Moisture, has_thread: Bool) {
  require site < @sites.size
  claim is_treatment(old self, self, site, Site { ..old @sites[site], moisture, has_thread })
  claim @ground == old @ground + old @charges[site]
  claim every other in 0..@charges.size {
    @charges[other] == (if other == site { 0 } else { old @charges[other] })
  }

  @ground += @charges[site]
  @charges[site] = 0
  @sites[site] = Site { ..@sites[site], moisture, has_thread }
}

// Whether a site is as it was, in its charge too.
pub spec fn Ledger.keeps(self, earlier: Ledger, site: Int) -> Bool {
  @sites.get(site) == earlier.sites.get(site) and @charges.get(site) == earlier.charges.get(site)
}

pub spec fn Ledger.keeps_dry_cloth(self, earlier: Ledger) -> Bool {
  every site in 0..earlier.sites.size {
    if earlier.sites[site].is_dry_cloth() { @keeps(earlier, site) }
  }
}

// Whether the sites differ at most in how wet they are.
pub spec fn Ledger.has_same_weave(self, earlier: Ledger) -> Bool {
  @sites.size == earlier.sites.size and every site in 0..@sites.size {
    @sites[site].material == earlier.sites[site].material
      and @sites[site].has_thread == earlier.sites[site].has_thread
  }
}

pub spec fn Ledger.is_damp_at(self, site: Int) -> Bool {
  @sites.get(site) is some(found) and found.moisture > 0
}

pub spec fn Ledger.has_damp(self) -> Bool {
  any site in @sites { site.moisture > 0 }
}

// The totals that the visitor is shown.
pub data Tally { positive: Int = 0, negative: Int = 0, ground: Int = 0 }

pub fn Ledger.tally(self) -> Tally {
  claim result.positive == @charges.sum(charge => max(charge, 0))
  claim result.negative == @charges.sum(charge => min(charge, 0))
  claim result.positive + result.negative + result.ground == 0

  var positive = 0, negative = 0
  for charge in @charges {
    positive += max(charge, 0)
    negative += min(charge, 0)
  }

  Tally { positive, negative, ground: @ground }
}
