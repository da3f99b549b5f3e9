// The dazzling bolts of the strikes that share a flare.
import gpu
import graphics { RenderPass }
import /site/src/flares { Flares }
import ./bolts { Stroke, strokes_of }
import ./exposure { light_of, quad_of }

// `strokes` are those of the flare that has this `number`.
pub type Flash { strokes: gpu.Buffer<Stroke>, number: Int }

pub fn Flash.new(flares: Flares) -> Flash {
  Flash { strokes: gpu.Buffer.of(flares.lit.flat_map(strokes_of)), number: flares.count }
}

pub fn Flash.catch_up(edit self, flares: Flares) {
  if flares.count != @number { self = Flash(flares) }
}

pub fn Flash.draw(self, edit pass: RenderPass, flares: Flares) {
  if flares.lit.is_empty() { return }
  brightness = 30 * flares.brightness()
  pass.draw_quads(
    @strokes,
    :max,
    stroke => quad_of(stroke),
    (pixel, stroke) => (light_of(stroke, pixel.position_2d(), 1) * brightness).opaque(),
  )
}
