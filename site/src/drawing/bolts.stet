// The crooked, branching shape of a strike. A track's shape is always the same, so the flash and
// its mark on the film agree.
import shading { Vec2, direction }
import /site/src/dice { Dice }
import /site/src/film { Track }

// A crooked line is broken up until its parts are this many centimeters long.
const finest: F32 = 0.9

// A straight part of a bolt. `weight` is 1 on the strongest trunk, and falls toward the tips.
pub data Stroke { from: Vec2, to: Vec2, weight: F32 }

pub fn strokes_of(track: Track) -> List<Stroke> {
  var dice = Dice(u32.wrap(track.tick)), strokes = List<Stroke>()
  (from, to) = (track.strike.trunk.from, track.strike.trunk.to)
  weight = 0.55 + 0.06 * F32(track.strike.branches.size)
  trunk = crooked_line(from, to, edit dice)
  add_line(edit strokes, trunk, weight, weight)

  // Each branch leaves its own site, runs along the trunk for a way, and leaves it for the other.
  third = trunk.size / 3 + 1
  for branch in track.strike.branches {
    add_fork(edit strokes, dice.pick(trunk[..third]), branch.from, edit dice)
    add_fork(edit strokes, dice.pick(trunk[trunk.size - third..]), branch.to, edit dice)
  }

  // Streamers set out from the trunk toward its nearer end, and die away in the air.
  for index, point in trunk {
    if dice.chance(0.16) {
      onward = (if index < trunk.size / 2 { from - to } else { to - from }).normalize_or_zero()
      add_streamer(
        edit strokes,
        point,
        onward.rotate(direction(dice.between(-1, 1))),
        0.16 + weight * 0.3,
        edit dice,
      )
    }
  }

  strokes
}

// A branch ends in a little star, where it gathers the charge from the cloth.
fn add_fork(edit strokes: List<Stroke>, root: Vec2, tip: Vec2, edit dice: Dice) {
  add_line(edit strokes, crooked_line(root, tip, edit dice), 0.42, 0.24)
  outward = (tip - root).normalize_or_zero()
  for _ in 0..2 {
    add_streamer(
      edit strokes,
      tip,
      outward.rotate(direction(dice.between(-1.2, 1.2))),
      0.2,
      edit dice,
    )
  }
}

fn add_streamer(
  edit strokes: List<Stroke>,
  from: Vec2,
  heading: Vec2,
  weight: F32,
  edit dice: Dice,
) {
  if weight < 0.1 { return }
  to = from + heading.rotate(direction(dice.between(-0.7, 0.7))) * dice.between(0.4, finest)
  strokes.push(Stroke { from, to, weight })
  add_streamer(edit strokes, to, heading, weight - 0.025, edit dice)
  if dice.chance(0.2) {
    add_streamer(
      edit strokes,
      to,
      heading.rotate(direction(dice.between(-1.1, 1.1))),
      weight * 0.7,
      edit dice,
    )
  }
}

// The points of a line whose middle is knocked aside, and then the middle of each half, and so on.
fn crooked_line(from: Vec2, to: Vec2, edit dice: Dice) -> List<Vec2> {
  if (to - from).length() < finest { return [from, to] }
  middle =
    from.mix(to, dice.between(0.4, 0.6)) + (to - from).perpendicular() * dice.between(-0.2, 0.2)
  var points = crooked_line(from, middle, edit dice)
  points.extend(crooked_line(middle, to, edit dice)[1..])
  points
}

fn add_line(edit strokes: List<Stroke>, points: [Vec2], first_weight: F32, last_weight: F32) {
  for index in 1..points.size {
    weight = shading.mix(first_weight, last_weight, F32(index) / F32(points.size))
    strokes.push(Stroke { from: points[index - 1], to: points[index], weight })
  }
}
