// The flash of each strike, and the long exposure that keeps its track.
import gpu
import graphics { RenderPass, Sampler, Texture }
import shading { Camera2d, Quad, Rgb, Vec2, black, exp, rgb }
import /site/src/laundry/bench
import /site/src/laundry/shapes { line_distance }
import /site/src/photograph { Photograph }
import ./bolts { Stroke, strokes_of }

const texels_per_centimeter: F32 = 14
pub const flash_ticks = 30
const violet = rgb(0.4, 0.2, 1.1)

// The film sees a violet spark as gold. Each later strike leaves this share of it, so tracks cool
// through rose to indigo, the newest always stand out, and the film never turns white.
const sensitivity = rgb(2, 1.9, 0.36)
const aging = rgb(0.989, 0.98, 0.995)

type Flash { strokes: gpu.Buffer<Stroke>, tick: Int }

// `exposed` counts the tracks that are already on the texture.
pub type Film { pub readonly texture: Texture, exposed: Int = 0, flashes: List<Flash> = [] }

pub fn Film.new() -> Film {
  size = bench.size * texels_per_centimeter
  texture = graphics.create_texture_by_drawing(
    size.x.to_int_clamped(1, 4096),
    size.y.to_int_clamped(1, 4096),
    black.opaque(),
    (edit _) => {},
    sampler: Sampler { repeats: false, most_mipmaps: 5 },
  )
  Film { texture }
}

// A stroke as it's laid on the film.
data Mark { stroke: Stroke, tint: Rgb }

// Adds the tracks that are new since the last frame. After a GPU is lost, that's all of them.
pub fn Film.catch_up(edit self, photograph: Photograph, now: Int) {
  @flashes.retain(flash => now - flash.tick < flash_ticks)
  if photograph.count == @exposed { return }

  var marks = List<Mark>()
  for track in photograph.tracks {
    if track.number <= @exposed { continue }
    (strokes, tint) = (strokes_of(track), sensitivity * aged_by(photograph.count - track.number))
    for stroke in strokes { marks.push(Mark { stroke, tint }) }
    if now - track.tick < flash_ticks {
      @flashes.push(Flash { strokes: gpu.Buffer.of(strokes), tick: track.tick })
    }
  }

  @expose(marks, aged_by(photograph.count - @exposed))
  @exposed = photograph.count
}

fn aged_by(strikes: Int) -> Rgb { aging.map(share => share.pow(F32(strikes))) }

fn Film.expose(self, marks: [Mark], kept: Rgb) {
  @texture.redraw(none, (edit pass) => {
    pass.camera = Camera2d { top_left: bench.size * -0.5, size: bench.size }
    pass.fill_with_alpha(:multiply, _ => kept.opaque())
    pass.draw_quads(
      gpu.Buffer.of(marks),
      :max,
      mark => quad_of(mark.stroke),
      (pixel, mark) => (light_of(mark.stroke, pixel.position_2d(), 0.5) * mark.tint).opaque(),
    )
  })
}

pub fn Film.draw_flashes(self, edit pass: RenderPass, now: Int) {
  for flash in @flashes {
    brightness = 30 * fading(now - flash.tick)
    pass.draw_quads(
      flash.strokes,
      :max,
      stroke => quad_of(stroke),
      (pixel, stroke) => (light_of(stroke, pixel.position_2d(), 1) * brightness).opaque(),
    )
  }
}

// How much of a flash is left after some steps.
pub fn fading(ticks: Int) -> F32 { exp(F32(ticks) * -0.19) }

fn quad_of(stroke: Stroke) -> Quad {
  Quad.stroke(stroke.from, stroke.to, 0.4 + stroke.weight * 1.4)
}

// A hot thread in a violet sheath.
fn light_of(stroke: Stroke, at: Vec2, thickness: F32) -> Rgb {
  across = line_distance(at, stroke.from, stroke.to) / ((0.07 + stroke.weight * 0.14) * thickness)
  ((violet + 0.2) * exp(-across * across) + violet * (0.12 * exp(across * -0.9)))
    * stroke.weight.pow(1.6)
}
