// Draws the world, from the table upward.
import browser
import graphics { Frame, Mesh, RenderPass }
import shading { black }
import /site/src/laundry/garments { Garment }
import /site/src/world { World }
import ./framing { Framing }
import ./lens { Halo }
import ./pieces { Swatch }
import ./specks
import ./tabletop

// All that's kept on the GPU from one frame to the next.
pub type Scene { swatches: List<Swatch>, speck_squares: Mesh<specks.Corner> }

pub fn Scene.new() -> Scene {
  Scene { swatches: Garment.all.map(garment => Swatch(garment)), speck_squares: specks.squares() }
}

pub fn Scene.draw(self, canvas: HTMLCanvasElement, world: World) {
  var frame = Frame.new(canvas)
  framing = Framing(F32(frame.width), F32(frame.height))
  (long, short) = (max(frame.width, frame.height), min(frame.width, frame.height))

  picture = frame.render_to_texture(long, short, black.opaque(), (edit pass) => {
    pass.camera = framing.camera()
    pass.fill(pixel => tabletop.color_at(pixel.position_2d()))
    @draw_laundry(edit pass, world, framing)
  })

  halo = Halo(edit frame, picture)
  frame.render_to_screen(black, (edit pass) => {
    pass.fill(pixel => lens.develop(picture, halo, framing.unturn(pixel.uv)))
  })
}

fn Scene.draw_laundry(self, edit pass: RenderPass, world: World, framing: Framing) {
  // The clock starts again every ten minutes, since an F32 would lose its precision over a day.
  time = F32(world.ticks % 36_000) / 60
  for garment in world.pile.stack {
    piece = world.pile.piece(garment)
    pieces.draw(edit pass, piece, @swatches[Int(garment)], world.ledger)
    specks.draw(edit pass, @speck_squares, piece, world.ledger, time, framing.right())
  }
}
