// The canvas, the GPU that draws on it, and what it shows.
import browser
import gpu
import graphics
import /site/src/drawing/framing { Framing }
import /site/src/drawing/scene { Scene }
import /site/src/flares { Flares }
import /site/src/world { World }
import ./photograph

pub var canvas: HTMLCanvasElement? = none

// This is none while the page is still asking for one.
pub var has_gpu: Bool? = none

// The picture, the tags and the pointer all go by this one, so they agree on which way the table
// lies.
pub var framing = Framing(1, 1)

// Whether the latest frame is of the photograph. That's a frame behind its opening and closing.
pub var shows_photograph = false

pub fn show_on(element: HTMLCanvasElement) { @canvas = element }

pub fn has_focus() -> Bool {
  @canvas is some(canvas) and canvas.is_same_node(document.active_element)
}

pub fn prefers_less_motion() -> Bool { Window.matches_media("(prefers-reduced-motion: reduce)") }

pub fn draw(target: HTMLCanvasElement, edit scene: Scene, world: World, flares: Flares) {
  graphics.resize_to_display(target)
  @framing = Framing(F32(target.width), F32(target.height))
  scene.draw(target, @framing, world, flares, photograph.is_open)
  @shows_photograph = photograph.is_open
}

// This copies the canvas, so it gives the photograph only once that has been drawn.
pub fn save_picture() {
  shown = @canvas else return
  picture = await shown.blob("image/png") else return
  Files.download(File([picture], "static-in-the-laundry.png", type: "image/png"))
}

// A browser may take its GPU away, as after a long sleep, and then have none for a while.
task find_gpu {
  loop {
    @has_gpu = await gpu.start()
    if @has_gpu == true {
      await gpu.lost()
      @has_gpu = none
      @shows_photograph = false
    }

    await sleep(2s)
  }
}
