import shading { vec2 }
import /site/src/film { Track }
import /site/src/testing/inspecting { site_by, sites_of }
import /site/src/testing/playing {
  first_finger, give_charge, hand_at, pass_time, put_down, rub_all, rub_at, rub_two_pairs,
  second_finger, slide, slide_all,
}
import /site/src/world { World }

// A spark between two full sites, for the tests of other modules, which can't make one.
pub fn full_spark(from: Vec2, to: Vec2) -> Channel {
  spark = air.spark_across(gap_between(from, to), 24) else panic("that's too far for a spark")
  Channel { from, to, spark }
}

// The strikes that go off in two seconds, if nothing moves.
fn volley(edit ledger: Ledger, pile: Pile) -> List<Strike> {
  overlaps = Overlaps(pile)
  var dice = Dice(1), strikes = List<Strike>()
  for _ in 0..120 { strikes.append(step(edit ledger, pile, overlaps, edit dice)) }

  strikes
}

test "a site sparks to the ball's rim from as far away as its charge allows, and no farther" {
  (units, reach) = each((-12, F32(14.9)), (9, F32(7.4)))
  var world = World(1), sparked = 0
  put_down(edit world, :balloon, vec2(2, -16))
  for site in sites_of(world.pile, :balloon) {
    var ledger = copy world.ledger
    give_charge(edit ledger, site, units)
    strikes = volley(edit ledger, world.pile)
    distance = (world.pile.place_of(site) - vec2(2, -33)).length() - 3.6
    expect strikes.size == (if distance <= reach { 1 } else { 0 })
    for found in strikes {
      expect found.trunk.from == world.pile.place_of(site)
      expect (found.trunk.to - vec2(2, -33)).length().is_near(3.6, 0.001)
      expect -0.01 < F32(found.trunk.spark.gap) - distance * 10 < 1.01
      sparked += 1
    }
  }

  expect 10 < sparked < sites_of(world.pile, :balloon).size - 10
}

test "a difference of 16 sparks between pieces across 24.9 centimeters, and no farther" {
  // The balloon is far enough off that there's bare table halfway to each site in reach.
  var world = World(1)
  put_down(edit world, :balloon, vec2(-8, -7))
  wool = site_by(world.pile, :wool_scarf, vec2(-10, 24))
  var sparked = 0
  for rubber in sites_of(world.pile, :balloon) {
    var ledger = copy world.ledger
    give_charge(edit ledger, wool, 10)
    give_charge(edit ledger, rubber, -6)
    ends = [wool, rubber].map(site => world.pile.place_of(site))
    strikes = volley(edit ledger, world.pile)
    expect strikes.size == (if (ends[0] - ends[1]).length() <= 24.9 { 1 } else { 0 })
    for found in strikes {
      expect ends.all(end => [found.trunk.from, found.trunk.to].has(end))
      sparked += 1
    }
  }

  expect 10 < sparked < sites_of(world.pile, :balloon).size - 10
}

// Fills a site on the leg of the wool sock and one on the polyester sock, 39 centimeters away.
fn strikes_between_socks(pile: Pile) -> Int {
  var ledger = World(1).ledger
  give_charge(edit ledger, site_by(pile, :wool_sock, vec2(-78, -26)), 12)
  give_charge(edit ledger, site_by(pile, :polyester_sock, vec2(-39, -26)), -12)
  volley(edit ledger, pile).size
}

test "a third piece stops a spark if it lies over either end, or halfway between them" {
  x: F32 = each(-78, -39, -58.5)
  var world = World(1)
  expect strikes_between_socks(world.pile) == 1
  put_down(edit world, :balloon, vec2(x, -26))
  expect Overlaps(world.pile).is_bare(vec2(-58.5, -26)) == (x != -58.5)
  expect strikes_between_socks(world.pile) == 0
}

test "a site that lies under another piece doesn't spark to the ball" {
  is_covered = each(false, true)
  var world = World(1)
  put_down(edit world, :nylon_sock, vec2(2, -24))
  if is_covered { put_down(edit world, :balloon, vec2(2, -24)) }
  var ledger = World(1).ledger
  give_charge(edit ledger, site_by(world.pile, :nylon_sock, vec2(2, -24)), 12)
  expect volley(edit ledger, world.pile).is_empty() == is_covered
}

test "sparks wait until the pieces are parted, and then use up most of the charge" {
  var world = World(u32(each(1..=5)))
  rub_at(edit world, :balloon, vec2(-22, 30))
  pass_time(edit world, 60)
  rubbed = world.charge_on(:wool_scarf)
  expect world.camera.photograph.count == 0

  slide(edit world, vec2(-8, 3), 60)
  pass_time(edit world, 240)
  expect world.camera.photograph.count >= 8
  expect world.charge_on(:wool_scarf) < rubbed / 2
  expect 100 < world.camera.photograph.longest < 450
}

test "every spark and branch on the photograph had the difference that its length calls for" {
  var world = World(u32(each(1..=5)))
  rub_at(edit world, :balloon, vec2(-22, 30))
  slide(edit world, vec2(-5, -8), 90)
  expect world.camera.photograph.tracks.any(track => track.strike.branches.size >= 4)
  for track in world.camera.photograph.tracks {
    for channel in track.strike.branches + [track.strike.trunk] {
      expect F32(channel.spark.difference) > 6 + (channel.to - channel.from).length() / 2.5
    }
  }
}

test "a strike's branches start and end within 8 centimeters of its trunk's ends" {
  var world = World(1)
  rub_at(edit world, :balloon, vec2(-22, 30))
  slide(edit world, vec2(-5, -8), 90)
  expect world.camera.photograph.tracks.sum(track => track.strike.branches.size) > 20
  for track in world.camera.photograph.tracks {
    for branch in track.strike.branches {
      expect (branch.from - track.strike.trunk.from).length() < 8
      expect (branch.to - track.strike.trunk.to).length() < 8
    }
  }
}

test "even a sharp tug gives a volley" {
  var world = World(u32(each(1..=5)))
  rub_at(edit world, :balloon, vec2(-22, 30))
  slide(edit world, vec2(5, -12), 10)
  expect world.camera.photograph.count >= 3
}

test "a charged balloon sparks to the earthed ball, and the ground takes its charge" {
  var world = World(1)
  rub_at(edit world, :balloon, vec2(-22, 30))
  slide(edit world, vec2(14, -22), 10)
  pass_time(edit world, 120)
  expect world.ledger.ground < -50
  expect world.camera.photograph.tracks.any(
    track => (track.strike.trunk.to - vec2(2, -33)).length().is_near(3.6, 0.01)
  )
}

// Whether a strike had one end on each of two pieces, as they lie now.
fn joins(world: World, track: Track, pair: [Garment]) -> Bool {
  ends = [track.strike.trunk.from, track.strike.trunk.to]
  pair.all(
    garment => sites_of(world.pile, garment).any(site => ends.has(world.pile.place_of(site)))
  )
}

// Pulls both pairs apart in half a second, and counts each one's strikes until a second later.
fn peel_two_pairs(edit world: World) -> List<Int> {
  var counts: List<Int> = [0, 0]
  (left, right) = (hand_at(world, id: first_finger), hand_at(world, id: second_finger))
  for step in 1..=90 {
    share = min(F32(step) / 30, 1)
    goals = [
      (first_finger, left.mix(vec2(-2, -2), share)),
      (second_finger, right.mix(vec2(42, -10), share)),
    ]
    slide_all(edit world, goals, 1)
    counts[0] += world.new_tracks().count(track => joins(world, track, [:balloon, :wool_scarf]))
    counts[1] += world.new_tracks().count(track => joins(world, track, [:nylon_sock, :silk_scarf]))
  }

  counts
}

test "two pairs that are rubbed at once charge as each does alone, and then both strike" {
  var world = rub_two_pairs(u32(each(1..=5)))
  expect -1000 < world.charge_on(:balloon) < -860 and 590 < world.charge_on(:nylon_sock) < 710
  expect peel_two_pairs(edit world).all(count => count >= 5)
  expect world.ledger.charges.sum() + world.ledger.ground == 0
}

test "one pair's volley doesn't hold up another's" {
  set_time_limit(2m)
  pair = each(0, 1)
  var together = 0, alone = 0
  for seed in 0..20 {
    var both = rub_two_pairs(u32(seed)), one = World(u32(seed))
    together += peel_two_pairs(edit both)[pair]

    // The other hand makes the same moves, but empty.
    one.press(first_finger, if pair == 0 { vec2(-2, 0) } else { vec2(20, -40) }, :drag)
    one.press(second_finger, if pair == 1 { vec2(33, -8) } else { vec2(20, -40) }, :drag)
    rub_all(edit one, [(first_finger, vec2(-22, 30)), (second_finger, vec2(60, 27))])
    alone += peel_two_pairs(edit one)[pair]
  }

  expect alone * 85 < together * 100 < alone * 115
}
