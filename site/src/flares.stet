// When the sparks' light flares. Strikes can come in every step, but a passer-by may be shown only
// three flares in a second, so those that come too soon wait and share the next.
import shading { exp }
import ./film { Track }

// Three of these gaps are a fifth over a second, since a frame may show a step a little late.
const least_gap_ticks = 24
const lasting_ticks = 30

// `lit` has the strikes that share the latest flare, until it has faded. That flare is `age` steps
// old, and there have been `count` in all.
pub type Flares {
  pub readonly lit: List<Track> = [],
  pub readonly count: Int = 0,
  age: Int = lasting_ticks,
  waiting: List<Track> = [],
}
  // No strike waits as long as half a second for its light.
  claim @waiting.is_empty() or @age < 29

pub fn Flares.new() -> Flares { Flares {} }

// This goes with each step of the world, and is given that step's strikes.
pub fn Flares.step(edit self, struck: [Track]) {
  spec due = old @waiting + struck
  spec earlier = old @count

  // Four flares span more than a second, even if the first is drawn five steps late.
  claim if @count != earlier { 3 * (old @age + 1) > 60 + 5 and @age == 0 }
  claim if @count == earlier { @age == old @age + 1 }

  // A flare lights just the strikes since the last one, and between flares no more is lit.
  claim if @count != earlier {
    identical(@lit, due) and not due.is_empty() and @waiting.is_empty()
  }

  claim if @count == earlier {
    identical(@waiting, due) and (identical(@lit, old @lit) or @lit.is_empty())
  }

  // After half a second without a flare, a strike flares at once.
  claim if not struck.is_empty() and old @age >= 30 { @count != earlier }

  @age += 1
  @waiting.extend(struck)
  if @age >= lasting_ticks { @lit.clear() }
  if @age >= least_gap_ticks and not @waiting.is_empty() {
    self = Flares { lit: @waiting, count: @count + 1, age: 0 }
  }
}

// Drops the light of the strikes so far, which brings the next flare no sooner.
pub fn Flares.put_out(edit self) {
  claim identical(self, Flares { ..old self, lit: [], waiting: [] })

  @lit.clear()
  @waiting.clear()
}

// How much of the latest flare is left, from 1 down to 0.
pub fn Flares.brightness(self) -> F32 {
  if @lit.is_empty() { 0 } else { exp(F32(@age) * -0.19) }
}
