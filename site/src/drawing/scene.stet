// Draws the world, from the table upward.
import browser
import gpu
import graphics { Frame, Mesh, RenderPass }
import shading { Quad, Rgb, Vec2, black, gray, rgb }
import /site/src/camera { Camera }
import /site/src/flares { Flares }
import /site/src/laundry/bench
import /site/src/laundry/garments { Garment }
import /site/src/world { World }
import ./earthed_ball
import ./exposure { Exposure }
import ./field { Field }
import ./flash { Flash }
import ./framing { Framing }
import ./lens { Halo }
import ./lint
import ./mist
import ./motes
import ./pieces { Swatch }
import ./specks
import ./stitches
import ./tabletop

// How strongly the tracks show. On the table the old, blue ones are held back, or they would bury
// it.
const on_table = rgb(0.75, 0.75, 0.55)
const on_paper = gray(2.6)

// All that's kept on the GPU from one frame to the next, with an Exposure for each of the camera's
// films.
pub type Scene {
  swatches: List<Swatch>,
  speck_squares: Mesh<specks.Corner>,
  fibers: gpu.Buffer<lint.Fiber>,
  photograph: Exposure,
  demo_film: Exposure? = none,
  flash: Flash,
}

pub fn Scene.new(camera: Camera) -> Scene {
  Scene {
    swatches: Garment.all.map(garment => Swatch(garment)),
    speck_squares: specks.squares(),
    fibers: lint.scatter(),
    photograph: Exposure(camera.photograph),
    flash: Flash(Flares()),
  }
}

// With `is_photograph`, only the sparks and their tracks are shown.
pub fn Scene.draw(
  edit self,
  canvas: HTMLCanvasElement,
  framing: Framing,
  world: World,
  flares: Flares,
  is_photograph: Bool,
) {
  @expose_film(world.camera)
  @flash.catch_up(flares)

  var frame = Frame.new(canvas)
  (long, short) = (max(frame.width, frame.height), min(frame.width, frame.height))

  field = Field(edit frame, world, flares)
  picture = frame.render_to_texture(long, short, black.opaque(), (edit pass) => {
    pass.camera = framing.camera()
    if is_photograph {
      @draw_photograph(edit pass)
    } else {
      @draw_table(edit pass, world, framing, field)
    }

    @flash.draw(edit pass, flares)
  })

  halo = Halo(edit frame, picture)
  frame.render_to_screen(black, (edit pass) => {
    pass.fill(pixel => lens.develop(picture, halo, framing.unturn(pixel.uv)))
  })
}

// Only the film that's loaded is shown, so the photograph can wait while there's another.
fn Scene.expose_film(edit self, camera: Camera) {
  if camera.demo_film is some(film) {
    if @demo_film is none { @demo_film = Exposure(film) }
    if edit @demo_film is some(shown) { shown.catch_up(film) }
  } else {
    @demo_film = none
    @photograph.catch_up(camera.photograph)
  }
}

fn Scene.draw_table(self, edit pass: RenderPass, world: World, framing: Framing, field: Field) {
  pass.fill(pixel => tabletop.color_at(pixel.position_2d(), field))
  lint.draw(edit pass, @fibers, field)
  @draw_tracks(edit pass, on_table)
  @draw_laundry(edit pass, world, framing, field)

  // The tracks show only faintly over the cloth, or they would hide its charge.
  @draw_tracks(edit pass, on_table * 0.06)
  earthed_ball.draw(edit pass, field)
}

fn Scene.draw_photograph(self, edit pass: RenderPass) {
  pass.fill(pixel => tabletop.mount_at(pixel.position_2d()))
  @draw_tracks(edit pass, on_paper)
}

fn Scene.draw_tracks(self, edit pass: RenderPass, strength: Rgb) {
  tracks = if @demo_film is some(shown) { shown.texture } else { @photograph.texture }
  pass.draw_quads(
    gpu.Buffer.of([strength]),
    :add,
    _ => Quad.rectangle(Vec2.zero(), bench.size, 0),
    (pixel, tint) => {
      light = pixel.sample(tracks, pixel.uv) + tracks.sample(pixel.uv, mip_level: 4) * 0.12
      (light.rgb() * tint).opaque()
    },
  )
}

fn Scene.draw_laundry(self, edit pass: RenderPass, world: World, framing: Framing, field: Field) {
  // The clock starts again every ten minutes, since an F32 would lose its precision over a day.
  time = F32(world.ticks % 36_000) / 60
  for garment in world.pile.stack {
    piece = world.pile.piece(garment)
    pieces.draw(edit pass, piece, @swatches[Int(garment)], world.ledger, field)
    stitches.draw(edit pass, world.embroidery, world.ledger, world.pile, garment)
    specks.draw(edit pass, @speck_squares, piece, world.ledger, time, framing.right())
    motes.draw(edit pass, world.seepage, world.pile, garment)
  }

  for _, hand in world.hands {
    if hand.tool == :spray { mist.draw(edit pass, hand.at, time) }
  }
}
