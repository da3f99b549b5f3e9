import shading { vec2 }
import /site/src/charge/sparking { Strike, full_spark }

test "a bolt is all in one piece, and reaches both ends of every spark" (tick: u16) {
  trunk = full_spark(vec2(0, 0), vec2(20, 5))
  branch = full_spark(vec2(-3, 4), vec2(24, 1))
  strokes = strokes_of(Track { strike: Strike { trunk, branches: [branch] }, number: 1, tick })

  var reached: List<Vec2> = [trunk.from]
  for stroke in strokes {
    expect reached.has(stroke.from)
    reached.push(stroke.to)
  }

  expect [trunk.to, branch.from, branch.to].all(end => reached.has(end))
}
