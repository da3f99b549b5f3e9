import shading { Vec2, vec2 }
import /site/src/laundry/pile { Pile }
import /site/src/testing/geometry { expect_true_map }
import /site/src/testing/inspecting { charge_at, places_of, seams_on, sites_of, thread_on }
import /site/src/testing/playing {
  bend_scarf, draw_with, let_go, pass_time, put_down, rub_at, sew_everything, slide, spread_scarf,
  wash,
}
import /site/src/world { World, charge_sites, neutralize, take_hold }

// Draws the needle from site to site, along a line on the flat piece, which may be curved on the
// table.
fn sew_on(edit world: World, garment: Garment, from: Vec2, to: Vec2) {
  cloth = world.pile.piece(garment).cloth
  [first, last] = [from, to].map(flat => cloth.mesh.rest[cloth.mesh.site_near(flat)])
    else panic("a line has two ends")
  steps = ((last - first).length() * 2).to_int_clamped(1, 1000)
  sites = List.filled_by(
    steps + 1,
    step => world.pile.site_of(garment, first.mix(last, F32(step) / F32(steps))),
  )
  places = places_of(world, sites)
  world.press(:mouse, places[0], :sew)
  for place in places { world.move_hand(:mouse, place) }
  let_go(edit world)
}

test "charge races to the far end of the silk scarf, along its thread and nowhere else" {
  var world = World(1)
  rub_at(edit world, :balloon, vec2(16, 30))
  far_end = List
    .filled_by(world.ledger.sites.size, site => site)
    .filter(site => world.pile.owners[site] == :silk_scarf and world.pile.place_of(site).x > 60)
  expect far_end.count(site => world.ledger.charges[site] > 0) >= 6
  for site in far_end {
    expect world.ledger.sites[site].has_thread or world.ledger.charges[site] == 0
  }
}

test "charge races from one thread into another that crosses it between two sites" {
  var world = World(1)
  sew_on(edit world, :wool_scarf, vec2(-30, -6), vec2(-18, 6))
  first = thread_on(world, :wool_scarf)
  sew_on(edit world, :wool_scarf, vec2(-28, 6), vec2(-16, -6))
  charge_sites(edit world, first, 6)
  expect charge_at(world, first) == 42
  pass_time(edit world, 5)
  expect 18 <= charge_at(world, first) <= 24
}

test "charge races from a scarf's thread into the thread of a sock that lies across it" {
  var world = World(1)
  sew_on(edit world, :wool_scarf, vec2(-30, 0), vec2(0, 0))
  sew_on(edit world, :wool_sock, vec2(-6, -18), vec2(-6, 6))
  put_down(edit world, :wool_sock, vec2(-62, 30))
  charge_sites(edit world, thread_on(world, :wool_scarf), 6)
  pass_time(edit world, 30)

  // The sock has 13 of the 29 sites that share the 96 units.
  expect 13 * 3 <= world.charge_on(:wool_sock) <= 13 * 4
}

test "charge races into the thread of a sock that crosses the scarf's between two sites" {
  var world = World(1)
  sew_on(edit world, :wool_scarf, vec2(-30, 0), vec2(0, 0))
  sew_on(edit world, :wool_sock, vec2(-2, -12), vec2(-10, -4))
  put_down(edit world, :wool_sock, vec2(-64, each(31, 30)))
  expect (thread_on(world, :wool_scarf).size, thread_on(world, :wool_sock).size) == (16, 5)
  charge_sites(edit world, thread_on(world, :wool_scarf), 6)
  pass_time(edit world, 60)
  expect 18 <= charge_at(world, thread_on(world, :wool_sock)) <= 28
}

test "a thread that's sewn across another piece's shares its charge, though nothing moves" {
  var world = World(1)
  sew_on(edit world, :wool_scarf, vec2(-30, 0), vec2(0, 0))
  put_down(edit world, :wool_sock, vec2(-64, 31))
  sew_on(edit world, :wool_sock, vec2(-2, -12), vec2(-10, -4))
  charge_sites(edit world, thread_on(world, :wool_scarf), 6)
  pass_time(edit world, 60)
  expect 18 <= charge_at(world, thread_on(world, :wool_sock)) <= 28
}

// Sews 12 centimeters through a place on the flat piece, turned by some eighths of a half turn.
// Returns the stitches that this takes on bare cloth.
fn sew_seam(edit world: World, garment: Garment, middle: Vec2, eighths: Int) -> List<Stitch> {
  half = shading.direction(F32(eighths) * 0.3927) * 6
  var alone = World(1)
  sew_on(edit alone, garment, middle - half, middle + half)
  sew_on(edit world, garment, middle - half, middle + half)
  alone.embroidery.stitches.filter(stitch => alone.pile.owners[stitch.a] == garment)
}

fn ends_of(seam: [Stitch]) -> List<Size> {
  Set.of(seam.flat_map(stitch => [stitch.a, stitch.b])).keys()
}

// Whether two stitches share an end, cross, or lie one on the other.
fn do_meet(pile: Pile, contacts: [Contact], upper: Stitch, lower: Stitch) -> Bool {
  middles = [upper, lower].map(stitch => pile.place_of(stitch.a).mix(pile.place_of(stitch.b), 0.5))
  if pile.owners[upper.a] == pile.owners[lower.a] {
    return ends_of([upper, lower]).size < 4 or (middles[0] - middles[1]).length() < 0.5
  }

  place_of_crossing(pile, upper, lower) is not none
    or contacts.any(at => [upper.a, upper.b].has(at.upper) and [lower.a, lower.b].has(at.lower))
}

test "two threads at any angle are level in a sixth of a second if they meet, or else share nothing" {
  set_time_limit(2m)
  var world = World(1)
  first = sew_seam(edit world, :wool_scarf, vec2(-22, 0), each(0..8))
  (garment, middle) = each((Garment.wool_scarf, vec2(-22, 0)), (Garment.wool_sock, vec2(-6, -8)))
  second = sew_seam(edit world, garment, middle + vec2(0, each(0, 2, 4)), each(0..8))
  if garment == :wool_sock { put_down(edit world, garment, vec2(-62, 30)) }

  contacts = Overlaps(world.pile).contacts
  are_met = first.any(lower => second.any(upper => do_meet(world.pile, contacts, upper, lower)))
  charge_sites(edit world, ends_of(first), 12)
  pass_time(edit world, 10)
  if are_met {
    levels = ends_of(first + second).map(site => world.ledger.charges[site]).sorted()
    expect levels[levels.size - 1] - levels[0] <= 2
  } else {
    expect charge_at(world, ends_of(first)) == 12 * ends_of(first).size
  }
}

// Where two stitches cross, by solving for the point that's on both of their lines.
fn place_of_crossing(pile: Pile, first: Stitch, second: Stitch) -> Vec2? {
  [a, b, c, d] = [first.a, first.b, second.a, second.b].map(site => pile.place_of(site))
    else panic("there are four ends")
  slant = (b - a).cross(d - c)
  if slant == 0 { return none }
  (along_first, along_second) = ((c - a).cross(d - c) / slant, (c - a).cross(b - a) / slant)
  if 0 < along_first < 1 and 0 < along_second < 1 { a.mix(b, along_first) } else { none }
}

// How far a place is outside the balloon, which keeps its shape.
fn distance_from_balloon(pile: Pile, place: Vec2) -> F32 {
  cloth = pile.piece(:balloon).cloth
  [middle, side] = [cloth.mesh.site_near(vec2(0, 0)), cloth.mesh.site_near(vec2(10, 0))]
  (right, offset) = ((cloth.places[side] - cloth.places[middle]) / 10, place - cloth.places[middle])
  Garment.balloon.shape.distance(vec2(right.dot(offset), right.cross(offset)))
}

// Two threads either cross with nothing between them, are kept apart by the balloon or by some
// 3 centimeters of cloth, or narrowly miss.
type Meeting = crossed | shielded | far_apart | near_miss

fn meeting_of(pile: Pile, upper: [Stitch], lower: [Stitch]) -> Meeting {
  crossings = upper.flat_map(top => lower.filter_map(below => place_of_crossing(pile, top, below)))
  if crossings.any(place => distance_from_balloon(pile, place) > 0.2) { return :crossed }

  below = ends_of(lower).map(site => pile.place_of(site))
  close = ends_of(upper)
    .map(site => pile.place_of(site))
    .filter(place => below.any(other => (other - place).length() < 2.9))
  if close.is_empty() { return :far_apart }
  if close.all(place => distance_from_balloon(pile, place) < -3) { :shielded } else { :near_miss }
}

// Lays a piece down with a place of its flat shape at about a place on the table.
fn lay(edit world: World, garment: Garment, flat: Vec2, place: Vec2) {
  take_hold(edit world, world.pile.site_of(garment, flat))
  slide(edit world, place, 30)
  pass_time(edit world, 15)
  let_go(edit world)
  while not world.pile.is_still() { world.step() }
}

fn middle_of_seam(garment: Garment) -> Vec2 {
  if garment == :wool_scarf { vec2(0, 0) } else { vec2(-6, -6) }
}

test "threads on two pieces are level at once wherever they cross, unless a third is between" {
  set_time_limit(5m)
  (lower, upper) = each(
    (Garment.wool_scarf, Garment.wool_sock),
    (Garment.wool_sock, Garment.wool_scarf),
    (Garment.nylon_sock, Garment.wool_sock),
  )
  var dice = Dice(1), meetings = List<Meeting>()
  for angles in 0..64 {
    var world = World(1)
    below = sew_seam(edit world, lower, middle_of_seam(lower), angles / 8)
    above = sew_seam(edit world, upper, middle_of_seam(upper), angles % 8)
    lay(edit world, lower, middle_of_seam(lower), vec2(-45, 12))

    // The balloon's rim often passes close to the crossing.
    lay(edit world, :balloon, vec2(0, -2), vec2(-45, 12) + dice.heading() * dice.between(4, 24))
    for trial in 0..8 {
      aside = dice.heading() * (F32(trial * trial) / 4)
      lay(edit world, upper, middle_of_seam(upper), vec2(-45, 12) + aside)
      neutralize(edit world)
      charged = ends_of(if trial % 2 == 0 { below } else { above })
      charge_sites(edit world, charged, 12)
      pass_time(edit world, 10)
      meeting = meeting_of(world.pile, above, below)
      levels = ends_of(below + above).map(site => world.ledger.charges[site]).sorted()
      if meeting == :crossed { expect levels[levels.size - 1] - levels[0] <= 2 }
      if meeting is :shielded | :far_apart { expect charge_at(world, charged) == 12 * charged.size }

      meetings.push(meeting)
    }
  }

  for kind in Meeting.all { expect meetings.count(meeting => meeting == kind) >= 10 }
}

test "a thread keeps its charge from another that runs beside it, across dry cloth" {
  var world = World(1)
  sew_on(edit world, :wool_scarf, vec2(-30, 0), vec2(0, 0))
  first = thread_on(world, :wool_scarf)
  sew_on(edit world, :wool_scarf, vec2(-30, 2), vec2(0, 2))
  charge_sites(edit world, first, 6)
  pass_time(edit world, 300)
  expect charge_at(world, first) == 96

  // Water between them lets it over.
  draw_with(edit world, :spray, vec2(-60, 24), vec2(-60, 24), 60)
  expect world.charge_on(:wool_scarf) - charge_at(world, first) > 10
}

test "two seams on a folded scarf share their charge where they cross, until it's spread out" {
  var world = World(u32(each(1..=3)))
  draw_with(edit world, :sew, vec2(-76, 24), vec2(-56, 24), 60)
  draw_with(edit world, :sew, vec2(-12, 30), vec2(-32, 30), 60)
  [left, right] = seams_on(world, :wool_scarf) else panic("there should be two seams")
  rub_at(edit world, :balloon, vec2(-22, 30))
  wash(edit world, :balloon)
  (total, ground) = (charge_at(world, right), world.ledger.ground)
  expect 100 <= total <= 145 and charge_at(world, left) == 0

  bend_scarf(edit world, vec2(-40, 15), vec2(-48, 15))
  spread_scarf(edit world)
  shared = charge_at(world, left)
  expect 50 <= shared <= 75 and 50 <= charge_at(world, right) <= 75
  expect world.ledger.ground == ground

  rub_at(edit world, :balloon, vec2(-22, 30))
  wash(edit world, :balloon)
  expect charge_at(world, left) == shared and charge_at(world, right) > 100
}

test "threads on one scarf are level at once wherever its folds cross them, and only then" {
  set_time_limit(5m)
  is_on_top = each(true, false)
  var dice = Dice(1), meetings = List<Meeting>()
  for angles in 0..16 {
    var world = World(1)
    left = sew_seam(edit world, :wool_scarf, vec2(-24, 0), angles / 4 * 2)
    right = sew_seam(edit world, :wool_scarf, vec2(24, 0), angles % 4 * 2 + 1)

    // Each fold follows from the last, so threads that have met must part again.
    for trial in 0..8 {
      aside = dice.heading() * F32(trial * trial) / 4
      bend_scarf(edit world, vec2(-40, 15) + dice.heading() * 2, vec2(-48, 15) + aside)
      if not is_on_top { draw_with(edit world, :drag, vec2(45, 29), vec2(45, 29), 1) }

      neutralize(edit world)
      charged = ends_of(if trial % 2 == 0 { left } else { right })
      charge_sites(edit world, charged, 12)
      pass_time(edit world, 10)
      meeting = meeting_of(world.pile, left, right)
      levels = ends_of(left + right).map(site => world.ledger.charges[site]).sorted()
      if meeting == :crossed { expect levels[levels.size - 1] - levels[0] <= 2 }
      if meeting == :far_apart { expect charge_at(world, charged) == 12 * charged.size }

      meetings.push(meeting)
    }
  }

  for kind in [Meeting.crossed, :far_apart] {
    expect meetings.count(meeting => meeting == kind) >= 10
  }
}

test "a heap that's sewn all over is one conductor, and the world knows what touches in it" {
  set_time_limit(2m)
  var world = World(1)
  sew_everything(edit world)
  sewn = Garment.all.filter(garment => garment != :balloon)
  for garment in sewn { put_down(edit world, garment, vec2(-20, 0)) }
  expect world.embroidery.stitches.size > 3000 and world.overlaps.crossings.size > 1000
  expect_true_map(world.overlaps, world.pile)

  neutralize(edit world)
  charge_sites(edit world, sites_of(world.pile, :wool_scarf), 6)
  pass_time(edit world, 60)
  expect sewn.all(garment => world.charge_on(garment) > sites_of(world.pile, garment).size)
}
