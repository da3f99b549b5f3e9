// The record of the strikes since the film was loaded.
import shading
import ./charge/sparking { Strike }
import ./rules/air

// A track dims a little with each later strike, and is too faint to see after this many.
const most_kept = 800

// `number` counts the strikes on this film from 1, and `tick` is the step in which this one went
// off.
pub data Track { strike: Strike, number: Int, tick: Int }

// `longest` is the widest gap that any of the sparks crossed, in millimeters.
pub type Photograph {
  pub readonly tracks: List<Track> = [],
  pub readonly count: Int = 0,
  pub readonly longest: Int = 0,
}

pub fn Photograph.new() -> Photograph { Photograph {} }

pub fn Photograph.add(edit self, take strike: Strike, tick: Int) {
  @count += 1
  @longest = max(@longest, strike.trunk.spark.gap)
  for branch in strike.branches { @longest = max(@longest, branch.spark.gap) }
  @tracks.push(Track { strike, number: @count, tick })
  if @tracks.size > most_kept { _ = @tracks.remove(0) }
}

pub fn Photograph.title(self) -> Text {
  if @count == 0 { return "The film is blank. Make some sparks." }
  "A long exposure of {@count.with_noun("strike", "strikes")}. The longest crossed {@longest / 10} cm."
}

test "a long exposure keeps its latest tracks, and the count and the record of them all" {
  var photograph = Photograph()
  for tick in 0..1000 {
    spark =
      air.spark_across(if tick == 5 { 312 } else { 100 }, 24) else panic("24 units should cross")
    trunk = sparking.Channel { from: shading.Vec2.zero(), to: shading.vec2(10, 0), spark }
    photograph.add(Strike { trunk, branches: [] }, tick)
  }

  expect photograph.tracks.size == 800 and photograph.tracks[0].number == 201
  expect photograph.title() == "A long exposure of 1,000 strikes. The longest crossed 31 cm."
}
