// The arrow keys, which move the hand for a visitor who has no pointer.
import shading { Vec2, vec2 }

// In centimeters a step.
const speed: F32 = 0.75

pub table Arrow | key: Str     | x: F32 | y: F32 {
  left          | "ArrowLeft"  | -1     | 0
  right         | "ArrowRight" | 1      | 0
  up            | "ArrowUp"    | 0      | -1
  down          | "ArrowDown"  | 0      | 1
}

pub fn arrow_for(key: Str) -> Arrow? { Arrow.all.first_where(arrow => arrow.key == key) }

// How far the hand goes across the screen in a step, while these keys are held.
pub fn stride(held: Set<Arrow>) -> Vec2 {
  var heading = Vec2.zero()
  for arrow in held { heading += vec2(arrow.x, arrow.y) }
  heading.normalize_or_zero() * speed
}

expect stride(Set.of([Arrow.left, Arrow.right])) == Vec2.zero()
expect stride(Set.of([Arrow.left, Arrow.down])).length().is_near(0.75, 0.001)
