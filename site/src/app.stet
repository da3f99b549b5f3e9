// The page: it passes input to the world, steps it 60 times a second, and draws it on each frame.
import browser
import gpu
import graphics
import shading { vec2 }
import ./drawing/framing { Framing }
import ./drawing/scene { Scene }
import ./hand { Hand }
import ./world { World }

const step_seconds = 1.0 / 60.0

var screen: HTMLCanvasElement? = none
var has_gpu: Bool? = none
var laundry = World(u32(Random.below(1_000_000)))
var pointer_id = 0

// The table has one hand, so a second finger is ignored.
fn follow(event: PointerEvent, is_pressed: Bool) {
  if @laundry.hand.is_pressed and event.id != @pointer_id { return }
  @pointer_id = event.id
  size = vec2(F32(event.width), F32(event.height)).max(vec2(1, 1))
  at = Framing(size.x, size.y).to_table(vec2(F32(event.x), F32(event.y)) / size)
  @laundry.move_hand(Hand { at, is_pressed })
}

// A browser may take its GPU away, as after a long sleep, and then have none for a while.
task find_gpu {
  loop {
    @has_gpu = await gpu.start()
    if @has_gpu == true {
      await gpu.lost()
      @has_gpu = none
    }

    await sleep(2s)
  }
}

task play {
  run while @has_gpu == true and @screen is some(canvas)

  var scene = Scene()
  var last_frame = await Window.next_frame(), unspent = step_seconds / 4.0
  loop {
    now = await Window.next_frame()

    // Steps are all the same length. A hidden tab gets no frames, so the gap is limited.
    unspent = min(unspent + (now - last_frame) / 1000.0, 4.25 * step_seconds)
    last_frame = now
    while unspent >= step_seconds {
      @laundry.step()
      unspent -= step_seconds
    }

    graphics.resize_to_display(canvas)
    scene.draw(canvas, @laundry)
  }
}

view Page() {
  <main class="dark">
    <div class="stage">
      <canvas
        role="img"
        aria-label="Socks, scarves and a balloon on a dark table."
        on.mount={@screen = element}
        on.pointerdown={follow(event, event.button == 0)}
        on.pointermove={follow(event, @laundry.hand.is_pressed)}
        on.pointerup={follow(event, false)}
        on.pointercancel={follow(event, false)}
      ></canvas>
      if @has_gpu == false {
        <p class="alert">"This exhibit needs a browser with WebGPU."</p>
      }
    </div>
  </main>
}
