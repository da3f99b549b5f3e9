import shading { vec2 }
import ./testing/inspecting { site_by }
import ./testing/playing { pass_time, rub_at, slide }
import ./world { World, charge_sites }

test "a report stays long enough to be read, and then gives way or fades" {
  spark = air.spark_across(283, 21) else panic("21 units should cross 28 centimeters")
  var news = News()
  news.report(:traded(Trade { positive: :wool_sock, negative: :balloon }))
  news.report(:sparked(spark))
  expect news.latest?.sentence() == "The balloon takes electrons from the wool sock."

  for _ in 0..70 { news.step() }
  news.report(:sparked(spark))
  expect news.latest?.sentence()
    == "A difference of 21 leaps 28.3 cm of air, which can hold off only 17."

  for _ in 0..300 { news.step() }
  expect news.latest is none
}

test "a spark replaces news of rubbing as soon as that has been read, though the rubbing goes on" {
  spark = air.spark_across(283, 21) else panic("21 units should cross 28 centimeters")
  struck_at = each(1..400)
  var news = News()
  for tick in 0..=max(struck_at, 70) {
    expect news.latest != :sparked(spark)
    news.step()
    if tick == struck_at { news.report(:sparked(spark)) }
    news.report(:traded(Trade { positive: :wool_sock, negative: :balloon }))
  }

  expect news.latest == :sparked(spark)
}

test "a strike flashes and makes the news in its own step, and its track outlasts the news" {
  var world = World(1)
  charge_sites(edit world, [site_by(world.pile, :wool_scarf, vec2(-10, 24))], 12)
  charge_sites(edit world, [site_by(world.pile, :balloon, vec2(-10, 24))], -12)
  for _ in 0..100 {
    if world.camera.photograph.count == 0 { world.step() }
  }

  tracks = world.camera.photograph.tracks
  expect tracks.size == 1 and tracks[0].tick == world.ticks
  expect world.news.latest == :sparked(tracks[0].strike.trunk.spark)
  pass_time(edit world, 5 * 60)
  expect world.news.latest is none and world.camera.photograph.tracks == tracks
}

test "the news tells of a peel's first spark as soon as it strikes" {
  var world = World(u32(each(1..=10)))
  rub_at(edit world, :balloon, vec2(-22, 30))
  for step in 1..=60 {
    slide(edit world, vec2(-30, 30).mix(vec2(-2, -2), min(F32(step) / 30, 1)), 1)
    expect (world.news.latest is some(:sparked(_))) == (world.camera.photograph.count > 0)
  }

  expect world.camera.photograph.count > 0
}
