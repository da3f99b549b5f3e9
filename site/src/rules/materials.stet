// The triboelectric series. When two materials rub, the one that grips electrons harder takes them
// from the other, and so turns negative.

pub table Material | grip: Int {
  nylon            | 1
  wool             | 2
  silk             | 3
  cotton           | 4
  rubber           | 5
  polyester        | 6
}

// The charge that one rub against `other` leaves on this material.
pub fn Material.gain_against(self, other: Material) -> Int {
  claim (result == 1) == (@grip < other.grip)
  claim (result == -1) == (@grip > other.grip)
  claim (result == 0) == (self == other)

  (other.grip - @grip).clamp(-1, 1)
}

// It makes no difference which of the two is on top, or which one is moved.
claim every a: Material {
  every b: Material { a.gain_against(b) == -b.gain_against(a) }
}

// The page shows the materials in this order, and calls it the series.
claim Material.all == [:nylon, :wool, :silk, :cotton, :rubber, :polyester]

claim every a: Material {
  every b: Material { (a.gain_against(b) == 1) == (Int(a) < Int(b)) }
}

expect Material.all.map(material => material.grip) == [1, 2, 3, 4, 5, 6]

expect Material.wool.gain_against(:rubber) == 1
expect Material.wool.gain_against(:nylon) == -1
expect Material.wool.gain_against(:wool) == 0
