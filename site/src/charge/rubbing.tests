import shading { vec2 }
import /site/src/testing/inspecting { middle_of }
import /site/src/testing/playing { grab, hand_at, let_go, pass_time, put_down, rub_at, slide }
import /site/src/world { World, neutralize }

test "wool turns positive and rubber negative, whichever is in the hand" {
  (held, other) = each((Garment.balloon, Garment.wool_scarf), (Garment.wool_scarf, Garment.balloon))
  var world = World(1)
  rub_at(edit world, held, middle_of(world, other))
  expect world.charge_on(:wool_scarf) > 300
  expect world.charge_on(:balloon) < -300
  expect world.news.latest?.sentence() == "The balloon takes electrons from the wool scarf."
}

test "the same balloon turns positive against polyester" {
  var world = World(1)
  rub_at(edit world, :balloon, vec2(-35, -22))
  expect world.charge_on(:balloon) > 300
  expect world.charge_on(:polyester_sock) == -world.charge_on(:balloon)
}

test "sliding on the bare table makes no charge" {
  var world = World(1)
  rub_at(edit world, :balloon, vec2(0, -15))
  expect world.ledger.charges.all(charge => charge == 0)
}

test "charge stays where it was rubbed on dry cloth, however long the pieces lie together" {
  var world = World(1)
  rub_at(edit world, :balloon, vec2(-35, 30))
  let_go(edit world)
  pass_time(edit world, 120)
  rubbed = world.ledger.charges
  pass_time(edit world, 600)
  expect world.ledger.charges == rubbed
  expect world.charge_on(:wool_scarf) > 300
  for site, charge in rubbed { expect charge == 0 or world.pile.place_of(site).x > -64 }
}

test "a piece that's pressed on another makes no charge until it slides" {
  var world = World(1)
  put_down(edit world, :polyester_sock, vec2(-44, 27))
  grab(edit world, :polyester_sock)
  pass_time(edit world, 120)
  before = world.ledger.charges
  pass_time(edit world, 600)
  expect world.ledger.charges == before
  slide(edit world, hand_at(world) + vec2(3, 0), 10)
  expect world.ledger.charges != before
}

test "each touching site trades about one unit for every 9 centimeters that it slides" {
  steps = each(15, 60)
  var world = World(1)
  grab(edit world, :balloon)
  slide(edit world, vec2(-55, 27), 30)
  pass_time(edit world, 60)
  neutralize(edit world)
  touching = world.overlaps.contacts.size
  slide(edit world, vec2(-28, 29), steps)
  pass_time(edit world, 10)
  expect touching * 5 / 2 < world.charge_on(:wool_scarf) < touching * 7 / 2
}
