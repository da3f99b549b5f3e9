// Looks for gaps that a spark might cross. It only proposes them, and the Ledger decides.
import shading { Vec2 }
import /site/src/dice { Dice }
import /site/src/laundry/bench { ball, ball_radius }
import /site/src/laundry/garments { Garment }
import /site/src/laundry/overlaps { Overlaps }
import /site/src/laundry/pile { Pile }
import /site/src/rules/air { Gap, Spark }
import /site/src/rules/ledger { Ledger }

// For each pair of pieces, and for each piece and the ball.
const gaps_tried = 100
const gaps_tried_to_ball = 10

// A strike draws on the sites within this many centimeters of its ends.
const branch_reach: F32 = 8
const most_branches = 7

// One spark, and the places that it joined.
pub type Channel { pub readonly from: Vec2, pub readonly to: Vec2, pub readonly spark: Spark }
  // The gap whose threshold the spark passed is the distance that it crossed.
  claim @spark.gap == gap_between(@from, @to)

// Sparks that go off together. The trunk opens a way through the air, and the branches share it.
pub data Strike { trunk: Channel, branches: List<Channel> }

pub spec fn Strike.channels(self) -> [Channel] { [@trunk] + @branches }

// Whether a site lies at a place.
pub spec fn is_at(pile: Pile, site: Size, place: Vec2) -> Bool {
  opaque
  pile.place_of(site) returns _ and identical(pile.place_of(site), place)
}

// Whether one of a strike's sparks starts or ends where a site lies.
pub spec fn Strike.touches(self, pile: Pile, site: Size) -> Bool {
  any channel in @channels() {
    is_at(pile, site, channel.from) or is_at(pile, site, channel.to)
  }
}

// Whether a strike has this spark, from where site `a` lies, and to site `b` if there is one.
pub spec fn Strike.shows(self, pile: Pile, spark: Spark, a: Size, b: Size?) -> Bool {
  any channel in @channels() {
    channel.spark == spark
      and is_at(pile, a, channel.from)
      and if b is some(far) { is_at(pile, far, channel.to) }
  }
}

// Whether these strikes have every spark that the Ledger has let cross so far.
pub spec fn has_every_spark(strikes: [Strike], pile: Pile) -> Bool {
  (every Ledger.discharge(_, a, b, _) returned crossing {
    if crossing is some(spark) {
      any whole in strikes { whole.shows(pile, spark, a, b) }
    }
  })
    and (every Ledger.discharge_to_ground(_, site, _) returned crossing {
      if crossing is some(spark) {
        any whole in strikes { whole.shows(pile, spark, site, none) }
      }
    })
}

pub spec fn channel_count(strikes: [Strike]) -> Int {
  strikes.sum(whole => 1 + whole.branches.size)
}

spec fn listed(found: Strike?) -> [Strike] {
  if found is some(whole) { [whole] } else { [] }
}

// Whether all that has changed is the charge at the ends of these strikes.
spec fn changes_only_ends(before: Ledger, after: Ledger, pile: Pile, strikes: [Strike]) -> Bool {
  after.sites == before.sites and every site in 0..after.sites.size {
    after.keeps(before, site) or any whole in strikes { whole.touches(pile, site) }
  }
}

// How many sparks the Ledger has let cross so far.
pub spec fn spark_count() -> Int {
  Ledger.discharge.calls.count(call => call.result is some(some(_)))
    + Ledger.discharge_to_ground.calls.count(call => call.result is some(some(_)))
}

// Each pair of pieces has a turn of its own, so that one's volley doesn't hold up another's.
pub fn step(edit ledger: Ledger, pile: Pile, overlaps: Overlaps, edit dice: Dice) -> List<Strike> {
  // The strikes have every spark that crossed, and only the sites at their ends change.
  claim if succeeds { has_every_spark(result, pile) }
  claim if succeeds { spark_count() == channel_count(result) }
  claim changes_only_ends(old ledger, ledger, pile, result)
  claim ledger.ground == old ledger.ground or Ledger.discharge_to_ground returned some(_)

  // No spark starts or ends under another piece, or joins two pieces that touch.
  claim before Ledger.discharge(_, a, b, _) {
    overlaps.is_on_top(pile, a)
      and overlaps.is_on_top(pile, b)
      and not overlaps.are_touching(pile.owners[a], pile.owners[b])
  }

  claim before Ledger.discharge_to_ground(_, site, _) { overlaps.is_on_top(pile, site) }

  // A trunk between two pieces has bare table halfway along it.
  claim before strike(_, _, _, a, b, _) {
    if b is some(far) {
      overlaps.is_bare(pile.place_of(a).mix(pile.place_of(far), 0.5))
    }
  }

  luck = dice.roll()
  ready = Garment.all.filter(garment => luck < breakdown_chance(pile, garment))
  if ready.is_empty() { return [] }

  charged = Garment.all.map(garment => charged_on(ledger, pile, overlaps, garment))
  var strikes = List<Strike>(), struck = Set<Garment>()
  for one in ready {
    invariant has_every_spark(strikes, pile) and spark_count() == channel_count(strikes)
    invariant changes_only_ends(old ledger, ledger, pile, strikes)

    for other in Garment.all {
      invariant has_every_spark(strikes, pile) and spark_count() == channel_count(strikes)
      invariant changes_only_ends(old ledger, ledger, pile, strikes)

      has_had_turn = Int(other) < Int(one) and ready.has(other)
      if has_had_turn or overlaps.are_touching(one, other) { continue }
      (near, far) = (charged[Int(one)], charged[Int(other)])
      found = strike_between(edit ledger, pile, overlaps, near, far, edit dice) else continue
      strikes.push(found)
      struck.add(one)
      struck.add(other)
    }
  }

  // A piece only turns to the ball when no other will take its charge.
  for one in ready {
    invariant has_every_spark(strikes, pile) and spark_count() == channel_count(strikes)
    invariant changes_only_ends(old ledger, ledger, pile, strikes)

    if struck.has(one) { continue }
    found = strike_ball(edit ledger, pile, charged[Int(one)], edit dice) else continue
    strikes.push(found)
  }

  strikes
}

// Air takes a moment to break down, which spreads a discharge into a volley. It keeps pace with the
// hand that has the piece, so that a slow peel ticks and a sharp tug crackles.
fn breakdown_chance(pile: Pile, garment: Garment) -> F32 {
  0.16 + pile.held_move(garment).length() * 0.35
}

// The sites of a piece that have charge, and nothing over them.
fn charged_on(ledger: Ledger, pile: Pile, overlaps: Overlaps, garment: Garment) -> List<Size> {
  claim every site in result { overlaps.is_on_top(pile, site) }

  var charged = List<Size>()
  for site in pile.piece(garment).first_site..pile.piece(garment).end_site() {
    if ledger.charges[site] != 0 and overlaps.is_exposed(pile, site) { charged.push(site) }
  }

  charged
}

fn strike_between(
  edit ledger: Ledger,
  pile: Pile,
  overlaps: Overlaps,
  near: [Size],
  far: [Size],
  edit dice: Dice,
) -> Strike? {
  claim if succeeds { has_every_spark(listed(result), pile) }
  claim if succeeds { spark_count() == channel_count(listed(result)) }
  claim changes_only_ends(old ledger, ledger, pile, listed(result))
  claim ledger.ground == old ledger.ground or Ledger.discharge_to_ground returned some(_)

  if near.is_empty() or far.is_empty() { return none }
  charged = near + far
  for _ in 0..gaps_tried {
    (a, b) = (dice.pick(near), dice.pick(far))
    if could_spark(ledger, pile, a, b)
        and is_air_between(pile, overlaps, a, b)
        and strike(edit ledger, pile, charged, a, b, edit dice) is some(found) {
      return found
    }
  }

  none
}

fn strike_ball(edit ledger: Ledger, pile: Pile, charged: [Size], edit dice: Dice) -> Strike? {
  claim if succeeds { has_every_spark(listed(result), pile) }
  claim if succeeds { spark_count() == channel_count(listed(result)) }
  claim changes_only_ends(old ledger, ledger, pile, listed(result))
  claim ledger.ground == old ledger.ground or Ledger.discharge_to_ground returned some(_)

  if charged.is_empty() { return none }
  for _ in 0..gaps_tried_to_ball {
    site = dice.pick(charged)
    if strike(edit ledger, pile, charged, site, none, edit dice) is some(found) { return found }
  }

  none
}

// Most gaps are far too wide, or have too little across them, and this is the quickest way to tell.
fn could_spark(ledger: Ledger, pile: Pile, a: Size, b: Size) -> Bool {
  ledger.spark_between(a, b, 0) is not none
    and ledger.spark_between(a, b, gap_between(pile.place_of(a), pile.place_of(b))) is not none
}

// Pieces that still touch have no gap between them, so they only spark once they've been parted.
fn is_air_between(pile: Pile, overlaps: Overlaps, a: Size, b: Size) -> Bool {
  overlaps.is_bare(pile.place_of(a).mix(pile.place_of(b), 0.5))
    and not overlaps.are_touching(pile.owners[a], pile.owners[b])
}

// Tries for a strike from site `a` to site `b`, or to the earthed ball if `b` is none.
fn strike(
  edit ledger: Ledger,
  pile: Pile,
  charged: [Size],
  a: Size,
  b: Size?,
  edit dice: Dice,
) -> Strike? {
  claim if succeeds { has_every_spark(listed(result), pile) }
  claim if succeeds { spark_count() == channel_count(listed(result)) }
  claim changes_only_ends(old ledger, ledger, pile, listed(result))
  claim ledger.ground == old ledger.ground or Ledger.discharge_to_ground returned some(_)

  trunk = try cross(edit ledger, pile, a, b)
  (near_a, near_b) = (around(pile, charged, a), b.map(site => around(pile, charged, site)))
  var branches = List<Channel>()
  for _ in 0..most_branches {
    invariant has_every_spark([Strike { trunk, branches }], pile)
    invariant spark_count() == 1 + branches.size

    far_end = if near_b is some(sites) { dice.pick(sites) } else { none }
    if cross(edit ledger, pile, dice.pick(near_a), far_end) is some(branch) {
      branches.push(branch)
    }
  }

  Strike { trunk, branches }
}

// Those of the sites that are near `center`, on the same piece.
fn around(pile: Pile, sites: [Size], center: Size) -> List<Size> {
  claim every site in result {
    sites.has(site) and pile.owners.get(site) == pile.owners.get(center)
  }

  sites.filter(
    site => pile.owners[site] == pile.owners[center]
      and (pile.place_of(site) - pile.place_of(center)).length() < branch_reach
  )
}

fn cross(edit ledger: Ledger, pile: Pile, a: Size, b: Size?) -> Channel? {
  from = pile.place_of(a)
  if b is some(site) {
    to = pile.place_of(site)
    Channel { from, to, spark: try ledger.discharge(a, site, gap_between(from, to)) }
  } else {
    to = ball + (from - ball).normalize_or_zero() * ball_radius
    Channel { from, to, spark: try ledger.discharge_to_ground(a, gap_between(from, to)) }
  }
}

// This rounds up, so that no gap is taken for narrower than it is.
fn gap_between(a: Vec2, b: Vec2) -> Gap {
  spec millimeters = (a - b).length() * 10
  claim if 0 <= millimeters <= 65_535 { millimeters <= F32(result) <= millimeters + 1.01 }

  u16(((a - b).length() * 10).ceil().to_int_clamped(0, 65_535))
}

expect gap_between(shading.vec2(1, 1), shading.vec2(4, 5)) == 50
expect gap_between(shading.vec2(0, 0), shading.vec2(0, 0.01)) == 1
