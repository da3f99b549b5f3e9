// When the air between two charges breaks down.

// A width in millimeters.
pub type Gap = u16

const least_threshold = 6
const millimeters_per_unit = 25

// The greatest difference in charge that a gap can hold off.
pub fn threshold(gap: Gap) -> Int {
  // It's 6 units, and one more for each whole 2.5 centimeters.
  claim (result - 6) * 25 <= gap < (result - 5) * 25

  least_threshold + Int(gap) / millimeters_per_unit
}

pub proof fn a_wider_gap_is_never_easier(narrow: Gap, wide: Gap) {
  claim if narrow <= wide { 0 < threshold(narrow) <= threshold(wide) }
}

// A spark that crosses a gap. `difference` is how far apart its ends' charges were. No other module
// can make one, so whoever holds a Spark knows that the threshold was passed.
pub type Spark { pub readonly gap: Gap, pub readonly difference: Int }
  claim @difference > threshold(@gap)

pub fn spark_across(gap: Gap, difference: Int) -> Spark? {
  if difference > threshold(gap) { Spark { gap, difference } } else { none }
}

expect threshold(0) == 6
expect threshold(100) == 10
expect spark_across(100, 10) is none
expect spark_across(100, 11) is not none
