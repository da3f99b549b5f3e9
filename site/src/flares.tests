import shading { vec2 }
import ./charge/sparking { Strike, full_spark }
import ./demonstrator { Demonstrator }
import ./testing/playing { first_finger, hand_at, rub_at, rub_two_pairs, second_finger, slide_all }
import ./world { World }

// The steps in which a strike went off, and those in which the light grew or spread.
data Watcher { flares: Flares = Flares(), strikes: List<Int> = [], rises: List<Int> = [] }

fn Watcher.see(edit self, struck: [Track], tick: Int) {
  before = copy @flares
  @flares.step(struck)
  for _ in struck { @strikes.push(tick) }
  if @flares.brightness() > before.brightness()
      or @flares.lit.any(track => not before.lit.has(track)) {
    @rises.push(tick)
  }
}

// The most of these steps that fall in any second, counting both of its ends.
fn most_in_a_second(ticks: [Int]) -> Int {
  ticks.map(first => ticks.count(tick => first <= tick <= first + 60)).max() else 0
}

fn Watcher.expect_calm_lightning(self) {
  expect most_in_a_second(@rises) <= 3
  for index, tick in @strikes {
    is_after_quiet = index == 0 or tick - @strikes[index - 1] >= 60
    expect @rises.any(rise => tick <= rise <= tick + (if is_after_quiet { 0 } else { 24 }))
  }
}

test "a volley flares at once, and then three times a second, while every strike goes on the film" {
  var world = World(1), watcher = Watcher {}
  rub_at(edit world, :balloon, vec2(-22, 30))
  from = hand_at(world)
  for step in 1..=300 {
    world.move_hand(:mouse, from.mix(vec2(-2, -2), min(F32(step) / 30, 1)))
    world.step()
    watcher.see(world.new_tracks(), world.ticks)
  }

  expect watcher.strikes == world.camera.photograph.tracks.map(track => track.tick)
  expect watcher.strikes.size > 30 and most_in_a_second(watcher.strikes) > 12
  expect most_in_a_second(watcher.rises) == 3
  watcher.expect_calm_lightning()
}

test "two volleys at once flare no more than three times a second, and both go on the film" {
  var world = rub_two_pairs(1), watcher = Watcher {}
  for step in 1..=300 {
    share = min(F32(step) / 30, 1)
    slide_all(
      edit world,
      [
        (first_finger, vec2(-30, 30).mix(vec2(-2, -2), share)),
        (second_finger, vec2(52, 27).mix(vec2(42, -10), share)),
      ],
      1,
    )
    watcher.see(world.new_tracks(), world.ticks)
  }

  expect watcher.strikes == world.camera.photograph.tracks.map(track => track.tick)
  expect Set.of(watcher.strikes).size < watcher.strikes.size
  expect most_in_a_second(watcher.rises) == 3
  watcher.expect_calm_lightning()
}

test "no second of five minutes' demonstration has more than three flares" {
  set_time_limit(5m)
  var world = World(1), ghost = Demonstrator(1), watcher = Watcher {}
  for _ in 0..5 * 60 * 60 {
    ghost.step(edit world)
    world.step()
    watcher.see(world.new_tracks(), world.ticks)
  }

  // The last strikes are still waiting for their light.
  for step in 1..=24 { watcher.see([], world.ticks + step) }
  expect most_in_a_second(watcher.strikes) > 15
  watcher.expect_calm_lightning()
}

type Pause = Int where 0 <= it <= 70

test "however strikes are spaced, the light keeps to its limit, and is gone soon after the last" (
  pauses: List<Pause>,
) {
  strike = Strike { trunk: full_spark(vec2(0, 0), vec2(10, 0)), branches: [] }
  var watcher = Watcher {}, tick = 0
  for number, pause in pauses + [54] {
    for step in 0..=pause {
      tick += 1
      watcher.see(if step == 0 { [Track { strike, number, tick }] } else { [] }, tick)
    }
  }

  watcher.expect_calm_lightning()
  expect watcher.flares.brightness() == 0
}
