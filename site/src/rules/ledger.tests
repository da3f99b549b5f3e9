import ./materials { Material }

const cloth = Site { material: :wool }
const damp = Site { material: :wool, moisture: 1 }
const thread = Site { material: :wool, has_thread: true }

fn dry(materials: [Material]) -> Ledger { Ledger(materials.map(material => Site { material })) }

test "wool turns positive against rubber, whichever is rubbed on the other" {
  var ledger = dry([:wool, :rubber])
  expect ledger.rub(0, 1) == 1
  expect ledger.rub(1, 0) == -1
  expect ledger.charges == [2, -2]
  expect ledger.tally() == Tally { positive: 2, negative: -2, ground: 0 }
}

test "a material trades nothing with its own kind" {
  var ledger = dry([:wool, :wool])
  expect ledger.rub(0, 1) == 0
  expect ledger.charges == [0, 0]
}

test "a full site takes no more, even from a fresh partner" {
  var ledger = dry([:wool, :rubber, :rubber])
  for _ in 0..20 { _ = ledger.rub(0, 1) }
  expect ledger.rub(0, 2) == 0
  expect ledger.charges == [12, -12, 0]
}

// Two sites, the first of which has been rubbed to nine units against a third.
fn charged_pair(first: Site, second: Site) -> Ledger {
  var ledger = Ledger([first, second, Site { material: :rubber }])
  for _ in 0..9 { _ = ledger.rub(0, 2) }
  ledger
}

fn after_flow(first: Site, second: Site) -> List<Charge> {
  var ledger = charged_pair(first, second)
  _ = ledger.flow(0, 1)
  ledger.charges
}

test "charge stays on dry cloth, creeps through damp and is leveled by metal" {
  expect after_flow(cloth, cloth) == [9, 0, -9]
  expect after_flow(cloth, thread) == [9, 0, -9]
  expect after_flow(damp, cloth) == [9, 0, -9]
  expect after_flow(damp, damp) == [8, 1, -9]
  expect after_flow(thread, damp) == [8, 1, -9]
  expect after_flow(thread, thread) == [4, 5, -9]
}

test "only a damp site leaks, and the ground keeps the count" {
  var ledger = charged_pair(thread, cloth)
  expect ledger.leak(0) == 0
  ledger.set_moisture(0, 1)
  for _ in 0..20 { _ = ledger.leak(0) }
  expect ledger.tally() == Tally { positive: 0, negative: -9, ground: 9 }
}

test "a difference of 18 crosses 299 millimeters, but not 300" {
  var ledger = charged_pair(cloth, cloth)
  expect ledger.discharge(0, 2, 300) is none
  expect ledger.charges == [9, 0, -9]
  expect ledger.discharge(2, 0, 299)?.difference == 18
  expect ledger.charges == [0, 0, 0]
}

test "no spark leaps to neutral cloth" {
  var ledger = charged_pair(cloth, cloth)
  expect ledger.discharge(0, 1, 1) is none
}

test "a spark to the ground takes all of a site's charge, of either sign" {
  var ledger = charged_pair(cloth, cloth)
  expect ledger.discharge_to_ground(2, 75) is none
  expect ledger.discharge_to_ground(2, 74) is not none
  expect ledger.tally() == Tally { positive: 9, negative: 0, ground: -9 }
  expect ledger.discharge_to_ground(0, 74) is not none
  expect ledger.tally() == Tally {}
}

test "a wash drains one site of either sign, even a dry one, and sets its damp and thread" {
  var ledger = charged_pair(thread, thread)
  ledger.wash(0, 1, false)
  expect ledger.sites[..2] == [damp, thread]
  expect ledger.tally() == Tally { positive: 0, negative: -9, ground: 9 }
  ledger.wash(2, 0, false)
  expect ledger.tally() == Tally {}
}
