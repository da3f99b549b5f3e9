// The fingers and the mouse, each of which is a hand.
import shading { Vec2, vec2 }
import /site/src/hand { HandId }
import ./demo
import ./exhibit
import ./screen

// Those that are down on the table, even if their presses have been ended.
pub var down = Set<HandId>()

pub live is_any_down = not @down.is_empty()

tested claim not (demo.is_playing and @is_any_down)

pub fn press(event: PointerEvent) {
  if event.button != 0 { return }
  joins_pointer = @is_any_down
  @down.add(hand_of(event))
  exhibit.stop_demo()
  exhibit.press(hand_of(event), place_of(event), joins_pointer)
}

// A pointer that's only passing keeps the demonstration away, but doesn't stop it.
pub fn move(event: PointerEvent) {
  if demo.is_playing { return }
  demo.restart_wait()
  exhibit.move_hand(hand_of(event), place_of(event))
}

pub fn lift(event: PointerEvent) {
  // No pointer is down while the demonstration plays. This is then the end of a right click, or of
  // a press that began off the table, and there's no hand to lift.
  if demo.is_playing { return }
  demo.restart_wait()
  _ = @down.swap_remove(hand_of(event))
  exhibit.lift(hand_of(event))
}

fn hand_of(event: PointerEvent) -> HandId {
  if event.touch or event.pen { :finger(event.id) } else { :mouse }
}

fn place_of(event: PointerEvent) -> Vec2 {
  size = vec2(F32(event.width), F32(event.height)).max(vec2(1, 1))
  screen.framing.to_table(vec2(F32(event.x), F32(event.y)) / size)
}
