// Repeatable random numbers. The world rolls thousands in each step, so these keep to 32 bits,
// which a browser works out far more quickly than std's 64.
import math { tau }
import shading { Vec2, direction }

pub type Dice { state: u32 }

pub fn Dice.new(seed: u32) -> Dice { Dice { state: seed } }

// A number that's at least 0 and less than 1. This is the Mulberry32 generator.
pub fn Dice.roll(edit self) -> F32 {
  claim 0 <= result < 1

  @state = @state +% 0x6d2b79f5
  var bits = (@state ^ (@state >> 15)) *% (@state | 1)
  bits = bits ^ (bits +% ((bits ^ (bits >> 7)) *% (bits | 61)))
  F32((bits ^ (bits >> 14)) >> 8) / 16_777_216
}

pub fn Dice.chance(edit self, probability: F32) -> Bool { @roll() < probability }
pub fn Dice.between(edit self, low: F32, high: F32) -> F32 { low + (high - low) * @roll() }
pub fn Dice.heading(edit self) -> Vec2 { direction(@roll() * tau) }

pub fn Dice.pick<T: Copy>(edit self, choices: [T]) -> T {
  require choices.size > 0
  claim any choice in choices { identical(choice, result) }

  choices[(@roll() * F32(choices.size)).to_int_clamped(0, choices.size - 1)]
}

test "each choice is picked about as often as the others" {
  var dice = Dice(1), counts = [0; 4]
  for _ in 0..4000 { counts[dice.pick([0, 1, 2, 3])] += 1 }
  expect counts.all(count => 900 < count < 1100)
}
