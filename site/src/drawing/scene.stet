// Draws the world, from the table upward.
import browser
import graphics { Frame }
import shading { black }
import /site/src/laundry/garments { Garment }
import /site/src/world { World }
import ./framing { Framing }
import ./pieces { Swatch }
import ./tabletop

// All that's kept on the GPU from one frame to the next.
pub type Scene { swatches: List<Swatch> }

pub fn Scene.new() -> Scene {
  Scene { swatches: Garment.all.map(garment => Swatch(garment)) }
}

pub fn Scene.draw(self, canvas: HTMLCanvasElement, world: World) {
  var frame = Frame.new(canvas)
  fitted = Framing(F32(frame.width), F32(frame.height))
  (long, short) = (max(frame.width, frame.height), min(frame.width, frame.height))

  picture = frame.render_to_texture(long, short, black.opaque(), (edit pass) => {
    pass.camera = fitted.camera()
    pass.fill(pixel => tabletop.color_at(pixel.position_2d()))
    for garment in world.pile.stack {
      pieces.draw(edit pass, world.pile.piece(garment), @swatches[Int(garment)])
    }
  })

  frame.render_to_screen(black, (edit pass) => {
    pass.fill(pixel => picture.sample(fitted.unturn(pixel.uv)).rgb())
  })
}
