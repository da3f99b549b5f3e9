import shading { vec2 }
import /site/src/testing/inspecting { site_by, sites_of }
import /site/src/testing/playing { give_charge, put_down }
import /site/src/world { World }

// A spark between two full sites, for the tests of other modules, which can't make one.
pub fn full_spark(from: Vec2, to: Vec2) -> Channel {
  spark = air.spark_across(gap_between(from, to), 24) else panic("that's too far for a spark")
  Channel { from, to, spark }
}

// The strikes that go off in two seconds, if nothing moves.
fn volley(edit ledger: Ledger, pile: Pile) -> List<Strike> {
  overlaps = Overlaps(pile)
  var dice = Dice(1), strikes = List<Strike>()
  for _ in 0..120 { strikes.append(step(edit ledger, pile, overlaps, edit dice)) }

  strikes
}

test "a site sparks to the ball's rim from as far away as its charge allows, and no farther" {
  (units, reach) = each((-12, F32(14.9)), (9, F32(7.4)))
  var world = World(1), sparked = 0
  put_down(edit world, :balloon, vec2(2, -16))
  for site in sites_of(world.pile, :balloon) {
    var ledger = copy world.ledger
    give_charge(edit ledger, site, units)
    strikes = volley(edit ledger, world.pile)
    distance = (world.pile.place_of(site) - vec2(2, -33)).length() - 3.6
    expect strikes.size == (if distance <= reach { 1 } else { 0 })
    for found in strikes {
      expect found.trunk.from == world.pile.place_of(site)
      expect (found.trunk.to - vec2(2, -33)).length().is_near(3.6, 0.001)
      expect -0.01 < F32(found.trunk.spark.gap) - distance * 10 < 1.01
      sparked += 1
    }
  }

  expect 10 < sparked < sites_of(world.pile, :balloon).size - 10
}

test "a difference of 16 sparks between pieces across 24.9 centimeters, and no farther" {
  // The balloon is far enough off that there's bare table halfway to each site in reach.
  var world = World(1)
  put_down(edit world, :balloon, vec2(-8, -7))
  wool = site_by(world.pile, :wool_scarf, vec2(-10, 24))
  var sparked = 0
  for rubber in sites_of(world.pile, :balloon) {
    var ledger = copy world.ledger
    give_charge(edit ledger, wool, 10)
    give_charge(edit ledger, rubber, -6)
    ends = [wool, rubber].map(site => world.pile.place_of(site))
    strikes = volley(edit ledger, world.pile)
    expect strikes.size == (if (ends[0] - ends[1]).length() <= 24.9 { 1 } else { 0 })
    for found in strikes {
      expect ends.all(end => [found.trunk.from, found.trunk.to].has(end))
      sparked += 1
    }
  }

  expect 10 < sparked < sites_of(world.pile, :balloon).size - 10
}

// Fills a site on the leg of the wool sock and one on the polyester sock, 39 centimeters away.
fn strikes_between_socks(pile: Pile) -> Int {
  var ledger = World(1).ledger
  give_charge(edit ledger, site_by(pile, :wool_sock, vec2(-78, -26)), 12)
  give_charge(edit ledger, site_by(pile, :polyester_sock, vec2(-39, -26)), -12)
  volley(edit ledger, pile).size
}

test "a third piece stops a spark if it lies over either end, or halfway between them" {
  x: F32 = each(-78, -39, -58.5)
  var world = World(1)
  expect strikes_between_socks(world.pile) == 1
  put_down(edit world, :balloon, vec2(x, -26))
  expect Overlaps(world.pile).is_bare(vec2(-58.5, -26)) == (x != -58.5)
  expect strikes_between_socks(world.pile) == 0
}

test "a site that lies under another piece doesn't spark to the ball" {
  is_covered = each(false, true)
  var world = World(1)
  put_down(edit world, :nylon_sock, vec2(2, -24))
  if is_covered { put_down(edit world, :balloon, vec2(2, -24)) }
  var ledger = World(1).ledger
  give_charge(edit ledger, site_by(world.pile, :nylon_sock, vec2(2, -24)), 12)
  expect volley(edit ledger, world.pile).is_empty() == is_covered
}
