fn dry(materials: [Material]) -> Ledger { Ledger(materials.map(material => Site { material })) }

test "wool turns positive against rubber, whichever is rubbed on the other" {
  var ledger = dry([:wool, :rubber])
  expect ledger.rub(0, 1) == 1
  expect ledger.rub(1, 0) == -1
  expect ledger.charges == [2, -2]
  expect ledger.tally() == Tally { positive: 2, negative: -2, ground: 0 }
}

test "a material trades nothing with its own kind" {
  var ledger = dry([:wool, :wool])
  expect ledger.rub(0, 1) == 0
  expect ledger.charges == [0, 0]
}

test "a full site takes no more, even from a fresh partner" {
  var ledger = dry([:wool, :rubber, :rubber])
  for _ in 0..20 { _ = ledger.rub(0, 1) }
  expect ledger.rub(0, 2) == 0
  expect ledger.charges == [12, -12, 0]
}
