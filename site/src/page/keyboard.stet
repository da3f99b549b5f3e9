// The keyboard's hand.
import shading { Vec2 }
import /site/src/laundry/bench
import ./arrows { Arrow, arrow_for, stride }
import ./demo
import ./exhibit
import ./photograph
import ./pointers
import ./screen

// The hand shows from the first key until it's put away.
pub var is_in_use = false
pub var at = Vec2.zero()
var arrows_down = Set<Arrow>()

// Space or Enter presses the hand until it's hit again, so that nobody has to hold two keys at
// once.
pub fn press_key(event: KeyEvent) {
  (arrow, is_button) = (arrow_for(event.key), event.key == " " or event.key == "Enter")
  if (arrow is none and not is_button) or event.ctrl or event.alt or event.meta { return }
  event.prevent_default()
  if event.repeat { return }

  @is_in_use = true
  exhibit.stop_demo()
  if arrow is some(pressed) {
    photograph.close()
    @arrows_down.add(pressed)
  } else if exhibit.world.hands.has(:keyboard) {
    exhibit.lift(:keyboard)
  } else {
    exhibit.press(:keyboard, @at, pointers.is_any_down)
  }
}

pub fn release_key(event: KeyEvent) {
  arrow = arrow_for(event.key) else return
  _ = @arrows_down.swap_remove(arrow)
}

// This forgets the arrows, since one that's let go after the table loses the focus isn't reported.
pub fn put_away() {
  @is_in_use = false
  @arrows_down.clear()
  exhibit.lift(:keyboard)
}

pub fn start_over() {
  put_away()
  @at = Vec2.zero()
}

pub fn step() {
  if @arrows_down.is_empty() { return }
  @at = bench.keep_on(@at + stride(@arrows_down).rotate(screen.framing.right()))
  demo.restart_wait()
  exhibit.move_hand(:keyboard, @at)
}
