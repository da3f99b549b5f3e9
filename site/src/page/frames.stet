// The frame loop, which steps the exhibit 60 times a second and has it drawn.
import browser
import /site/src/drawing/scene { Scene }
import ./demo
import ./exhibit
import ./keyboard
import ./pointers
import ./screen

const step_seconds = 1.0 / 60.0

pub fn play(canvas: HTMLCanvasElement) {
  // A new scene begins dark, or an old flare would be seen to come up again.
  exhibit.put_out_flares()
  var scene = Scene(exhibit.world.camera)
  var last_frame = await Window.next_frame(), unspent = step_seconds / 4.0
  loop {
    now = await Window.next_frame()

    // Steps are all the same length. A hidden tab gets no frames, so the gap is limited.
    unspent = min(unspent + (now - last_frame) / 1000.0, 4.25 * step_seconds)
    last_frame = now
    while unspent >= step_seconds {
      step()
      unspent -= step_seconds
    }

    screen.draw(canvas, edit scene, exhibit.world, exhibit.flares)
  }
}

fn step() {
  keyboard.step()

  // Even the demonstration's wait stands still while a pointer is down.
  if not pointers.is_any_down { exhibit.step_demo() }
  if demo.is_playing { keyboard.put_away() }
  exhibit.step()
}
