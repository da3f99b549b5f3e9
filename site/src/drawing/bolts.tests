import shading { vec2 }
import /site/src/charge/sparking { Channel, Strike }
import /site/src/rules/air

test "a bolt is all in one piece, and reaches both ends of every spark" (tick: u16) {
  spark = air.spark_across(300, 24) else panic("24 units should cross 30 centimeters")
  trunk = Channel { from: vec2(0, 0), to: vec2(20, 5), spark }
  branch = Channel { from: vec2(-3, 4), to: vec2(24, 1), spark }
  strokes = strokes_of(Track { strike: Strike { trunk, branches: [branch] }, number: 1, tick })

  var reached: List<Vec2> = [trunk.from]
  for stroke in strokes {
    expect reached.has(stroke.from)
    reached.push(stroke.to)
  }

  expect [trunk.to, branch.from, branch.to].all(end => reached.has(end))
}
