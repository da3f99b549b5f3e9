// The record of the strikes since the film was loaded.
import ./charge/sparking { Strike }

// A track dims a little with each later strike, and is too faint to see after this many.
const most_kept = 800

// `number` counts the strikes on this film from 1, and `tick` is the step in which this one went
// off.
pub data Track { strike: Strike, number: Int, tick: Int }

// `serial` tells it from the films before and after it. `longest` is the widest gap that any of the
// sparks crossed, in millimeters.
pub type Film {
  pub readonly serial: Int,
  pub readonly tracks: List<Track> = [],
  pub readonly count: Int = 0,
  pub readonly longest: Int = 0,
}
  claim @tracks.size <= 800

pub fn Film.new(serial: Int) -> Film { Film { serial } }

pub spec fn Film.is_blank(self) -> Bool { @tracks.is_empty() and @count == 0 and @longest == 0 }

// Whether its new tracks, if it has any, come after the earlier ones as they were. Only the oldest
// make way for them, and only to keep it to 800.
pub spec fn Film.carries_on(self, earlier: Film) -> Bool {
  total = earlier.tracks.size + @count - earlier.count
  dropped = max(total - 800, 0)
  @serial == earlier.serial
    and @count >= earlier.count
    and dropped <= earlier.tracks.size
    and @tracks.size == total - dropped
    and identical(@tracks[..earlier.tracks.size - dropped], earlier.tracks[dropped..])
}

pub spec fn Film.strikes_since(self, earlier: Film) -> [Strike] {
  @tracks[(@tracks.size - (@count - earlier.count)).clamp(0, @tracks.size)..].map(
    track => track.strike
  )
}

// Adds the strikes of one step.
pub fn Film.add(edit self, strikes: [Strike], tick: Int) {
  require strikes.size <= most_kept
  claim @carries_on(old self) and @count == old @count + strikes.size
  claim identical(@strikes_since(old self), strikes)
  claim if strikes.is_empty() { identical(self, old self) }
  claim every index, strike in strikes {
    track = Track { strike, number: old @count + index + 1, tick }
    identical(@tracks.get(@tracks.size - strikes.size + index), track)
  }

  claim @longest >= old @longest and every strike in strikes { @longest >= widest_gap(strike) }
  claim @longest == old @longest or any strike in strikes { @longest == widest_gap(strike) }

  for strike in strikes {
    @count += 1
    @longest = max(@longest, widest_gap(strike))
    @tracks.push(Track { strike, number: @count, tick })
  }

  if @tracks.size > most_kept { @tracks.remove_range(0, @tracks.size - most_kept) }
}

fn widest_gap(strike: Strike) -> Int {
  claim every channel in strike.channels() { result >= channel.spark.gap }
  claim any channel in strike.channels() { result == channel.spark.gap }

  var widest = Int(strike.trunk.spark.gap)
  for branch in strike.branches { widest = max(widest, branch.spark.gap) }
  widest
}

pub fn Film.title(self) -> Text {
  if @count == 0 { return "The film is blank. Make some sparks." }
  "A long exposure of {@count.with_noun("strike", "strikes")}. The longest crossed {@longest / 10} cm."
}
