// Looks for gaps that a spark might cross. It only proposes them, and the Ledger decides.
import shading { Vec2 }
import /site/src/dice { Dice }
import /site/src/laundry/bench { ball, ball_radius }
import /site/src/laundry/overlaps { Overlaps }
import /site/src/laundry/pile { Pile }
import /site/src/rules/air { Gap, Spark }
import /site/src/rules/ledger { Ledger }

const gaps_tried = 200
const gaps_tried_to_ball = 20

// A strike draws on the sites within this many centimeters of its ends.
const branch_reach: F32 = 8
const most_branches = 7

// One spark, and the places that it joined.
pub type Channel { pub readonly from: Vec2, pub readonly to: Vec2, pub readonly spark: Spark }
  // The gap whose threshold the spark passed is the distance that it crossed.
  claim @spark.gap == gap_between(@from, @to)

// Sparks that go off together. The trunk opens a way through the air, and the branches share it.
pub data Strike { trunk: Channel, branches: List<Channel> }

pub spec fn Strike.channels(self) -> [Channel] { [@trunk] + @branches }

// Whether a site lies at a place.
pub spec fn is_at(pile: Pile, site: Size, place: Vec2) -> Bool {
  opaque
  pile.place_of(site) returns _ and identical(pile.place_of(site), place)
}

// Whether one of a strike's sparks starts or ends where a site lies.
pub spec fn Strike.touches(self, pile: Pile, site: Size) -> Bool {
  any channel in @channels() {
    is_at(pile, site, channel.from) or is_at(pile, site, channel.to)
  }
}

// Whether a strike has this spark, from where site `a` lies, and to site `b` if there is one.
pub spec fn Strike.shows(self, pile: Pile, spark: Spark, a: Size, b: Size?) -> Bool {
  any channel in @channels() {
    channel.spark == spark
      and is_at(pile, a, channel.from)
      and if b is some(far) { is_at(pile, far, channel.to) }
  }
}

// Whether a strike has every spark that the Ledger has let cross so far.
pub spec fn has_every_spark(found: Strike?, pile: Pile) -> Bool {
  (every Ledger.discharge(_, a, b, _) returned crossing {
    if crossing is some(spark) { found is some(whole) and whole.shows(pile, spark, a, b) }
  })
    and (every Ledger.discharge_to_ground(_, site, _) returned crossing {
      if crossing is some(spark) {
        found is some(whole) and whole.shows(pile, spark, site, none)
      }
    })
}

// How many sparks the Ledger has let cross so far.
pub spec fn spark_count() -> Int {
  Ledger.discharge.calls.count(call => call.result is some(some(_)))
    + Ledger.discharge_to_ground.calls.count(call => call.result is some(some(_)))
}

pub fn step(edit ledger: Ledger, pile: Pile, overlaps: Overlaps, edit dice: Dice) -> Strike? {
  // The strike has every spark that crossed, and only the sites at its ends change.
  claim if succeeds { has_every_spark(result, pile) }
  claim if succeeds {
    spark_count() == (if result is some(found) { found.channels().size } else { 0 })
  }

  claim ledger.sites == old ledger.sites
  claim ledger.ground == old ledger.ground or Ledger.discharge_to_ground returned some(_)
  claim every site in 0..ledger.sites.size {
    ledger.keeps(old ledger, site) or (result is some(found) and found.touches(pile, site))
  }

  // No spark starts or ends under another piece, or joins two pieces that touch.
  claim before Ledger.discharge(_, a, b, _) {
    overlaps.is_on_top(pile, a)
      and overlaps.is_on_top(pile, b)
      and not overlaps.are_touching(pile.owners[a], pile.owners[b])
  }

  claim before Ledger.discharge_to_ground(_, site, _) { overlaps.is_on_top(pile, site) }

  // A trunk between two pieces has bare table halfway along it.
  claim before strike(_, _, _, a, b, _) {
    if b is some(far) {
      overlaps.is_bare(pile.place_of(a).mix(pile.place_of(far), 0.5))
    }
  }

  if not dice.chance(breakdown_chance(pile)) { return none }

  var charged = List<Size>()
  for site, charge in ledger.charges {
    invariant every found in charged { overlaps.is_on_top(pile, found) }

    if charge != 0 and overlaps.is_exposed(pile, site) { charged.push(site) }
  }

  if charged.is_empty() { return none }
  for _ in 0..gaps_tried {
    (a, b) = (dice.pick(charged), dice.pick(charged))
    if is_air_between(pile, overlaps, a, b)
        and strike(edit ledger, pile, charged, a, b, edit dice) is some(found) {
      return found
    }
  }

  for _ in 0..gaps_tried_to_ball {
    site = dice.pick(charged)
    if strike(edit ledger, pile, charged, site, none, edit dice) is some(found) { return found }
  }

  none
}

// Air takes a moment to break down, which spreads a discharge into a volley. It keeps pace with the
// hand, so that a slow peel ticks and a sharp tug crackles.
fn breakdown_chance(pile: Pile) -> F32 {
  speeds = pile.stack.map(garment => pile.held_move(garment).length())
  0.16 + (speeds.max() else 0) * 0.35
}

// Pieces that still touch have no gap between them, so they only spark once they've been parted.
fn is_air_between(pile: Pile, overlaps: Overlaps, a: Size, b: Size) -> Bool {
  overlaps.is_bare(pile.place_of(a).mix(pile.place_of(b), 0.5))
    and not overlaps.are_touching(pile.owners[a], pile.owners[b])
}

// Tries for a strike from site `a` to site `b`, or to the earthed ball if `b` is none.
fn strike(
  edit ledger: Ledger,
  pile: Pile,
  charged: [Size],
  a: Size,
  b: Size?,
  edit dice: Dice,
) -> Strike? {
  claim if succeeds { has_every_spark(result, pile) }
  claim if succeeds {
    spark_count() == (if result is some(found) { found.channels().size } else { 0 })
  }

  claim ledger.sites == old ledger.sites
  claim ledger.ground == old ledger.ground or Ledger.discharge_to_ground returned some(_)
  claim every site in 0..ledger.sites.size {
    ledger.keeps(old ledger, site) or (result is some(found) and found.touches(pile, site))
  }

  trunk = try cross(edit ledger, pile, a, b)
  (near_a, near_b) = (around(pile, charged, a), b.map(site => around(pile, charged, site)))
  var branches = List<Channel>()
  for _ in 0..most_branches {
    invariant has_every_spark(Strike { trunk, branches }, pile)
    invariant spark_count() == 1 + branches.size

    far_end = if near_b is some(sites) { dice.pick(sites) } else { none }
    if cross(edit ledger, pile, dice.pick(near_a), far_end) is some(branch) {
      branches.push(branch)
    }
  }

  Strike { trunk, branches }
}

// Those of the sites that are near `center`, on the same piece.
fn around(pile: Pile, sites: [Size], center: Size) -> List<Size> {
  claim every site in result {
    sites.has(site) and pile.owners.get(site) == pile.owners.get(center)
  }

  sites.filter(
    site => pile.owners[site] == pile.owners[center]
      and (pile.place_of(site) - pile.place_of(center)).length() < branch_reach
  )
}

fn cross(edit ledger: Ledger, pile: Pile, a: Size, b: Size?) -> Channel? {
  from = pile.place_of(a)
  if b is some(site) {
    to = pile.place_of(site)
    Channel { from, to, spark: try ledger.discharge(a, site, gap_between(from, to)) }
  } else {
    to = ball + (from - ball).normalize_or_zero() * ball_radius
    Channel { from, to, spark: try ledger.discharge_to_ground(a, gap_between(from, to)) }
  }
}

// This rounds up, so that no gap is taken for narrower than it is.
fn gap_between(a: Vec2, b: Vec2) -> Gap {
  spec millimeters = (a - b).length() * 10
  claim if 0 <= millimeters <= 65_535 { millimeters <= F32(result) <= millimeters + 1.01 }

  u16(((a - b).length() * 10).ceil().to_int_clamped(0, 65_535))
}

expect gap_between(shading.vec2(1, 1), shading.vec2(4, 5)) == 50
expect gap_between(shading.vec2(0, 0), shading.vec2(0, 0.01)) == 1
