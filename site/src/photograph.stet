// The record of the strikes since the film was loaded.
import ./charge/sparking { Strike }

// A track dims a little with each later strike, and is too faint to see after this many.
const most_kept = 800

// `number` counts the strikes on this film from 1, and `tick` is the step in which this one went
// off.
pub data Track { strike: Strike, number: Int, tick: Int }

// `longest` is the widest gap that any of the sparks crossed, in millimeters.
pub type Photograph {
  pub readonly tracks: List<Track> = [],
  pub readonly count: Int = 0,
  pub readonly longest: Int = 0,
}

pub fn Photograph.new() -> Photograph { Photograph {} }

// Whether it has one more strike, after the earlier tracks as they were. Only the oldest of 800
// makes way for it.
pub spec fn Photograph.is_one_later_than(self, earlier: Photograph) -> Bool {
  kept = earlier.tracks[(if earlier.tracks.size < 800 { 0 } else { 1 })..]
  @count == earlier.count + 1
    and @tracks.size == kept.size + 1
    and identical(@tracks[..kept.size], kept)
}

// The latest strike, if there has been one since `earlier`.
pub spec fn Photograph.strike_since(self, earlier: Photograph) -> Strike? {
  if @count > earlier.count and @tracks.last() is some(track) { track.strike } else { none }
}

pub fn Photograph.add(edit self, take strike: Strike, tick: Int) {
  claim @is_one_later_than(old self)
  claim identical(@tracks.last(), Track { strike, number: @count, tick })
  claim @longest >= old @longest
    and every channel in strike.channels() { @longest >= channel.spark.gap }
  claim @longest == old @longest
    or any channel in strike.channels() { @longest == channel.spark.gap }

  @count += 1
  @longest = max(@longest, strike.trunk.spark.gap)
  for branch in strike.branches { @longest = max(@longest, branch.spark.gap) }
  @tracks.push(Track { strike, number: @count, tick })
  if @tracks.size > most_kept { _ = @tracks.remove(0) }
}

pub fn Photograph.title(self) -> Text {
  if @count == 0 { return "The film is blank. Make some sparks." }
  "A long exposure of {@count.with_noun("strike", "strikes")}. The longest crossed {@longest / 10} cm."
}
