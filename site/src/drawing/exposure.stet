// A film's tracks as a picture, which is kept on the GPU.
import gpu
import graphics { Sampler, Texture }
import shading { Camera2d, Quad, Rgb, Vec2, black, exp, rgb }
import /site/src/film { Film }
import /site/src/laundry/bench
import /site/src/laundry/shapes { line_distance }
import ./bolts { Stroke, strokes_of }

const texels_per_centimeter: F32 = 14
const violet = rgb(0.4, 0.2, 1.1)

// The film sees a violet spark as gold. Each later strike leaves this share of it, so tracks cool
// through rose to indigo, the newest always stand out, and the film never turns white.
const sensitivity = rgb(2, 1.9, 0.36)
const aging = rgb(0.989, 0.98, 0.995)

// It's of the film that has this `serial`, and `exposed` counts the tracks that are already on it.
pub type Exposure { pub readonly texture: Texture, serial: Int, exposed: Int = 0 }

pub fn Exposure.new(film: Film) -> Exposure {
  size = bench.size * texels_per_centimeter
  texture = graphics.create_texture_by_drawing(
    size.x.to_int_clamped(1, 4096),
    size.y.to_int_clamped(1, 4096),
    black.opaque(),
    (edit _) => {},
    sampler: Sampler { repeats: false, most_mipmaps: 5 },
  )
  Exposure { texture, serial: film.serial }
}

// A stroke as it's laid on the film.
data Mark { stroke: Stroke, tint: Rgb }

// Adds the tracks that are new since the last frame. For another film, or after a GPU is lost,
// that's all of them.
pub fn Exposure.catch_up(edit self, film: Film) {
  if film.serial != @serial { self = Exposure(film) }
  if film.count == @exposed { return }

  var marks = List<Mark>()
  for track in film.tracks {
    if track.number <= @exposed { continue }
    tint = sensitivity * aged_by(film.count - track.number)
    for stroke in strokes_of(track) { marks.push(Mark { stroke, tint }) }
  }

  @expose(marks, aged_by(film.count - @exposed))
  @exposed = film.count
}

fn aged_by(strikes: Int) -> Rgb { aging.map(share => share.pow(F32(strikes))) }

fn Exposure.expose(self, marks: [Mark], kept: Rgb) {
  @texture.redraw(none, (edit pass) => {
    pass.camera = Camera2d { top_left: bench.size * -0.5, size: bench.size }
    pass.fill_with_alpha(:multiply, _ => kept.opaque())
    pass.draw_quads(
      gpu.Buffer.of(marks),
      :max,
      mark => quad_of(mark.stroke),
      (pixel, mark) => (light_of(mark.stroke, pixel.position_2d(), 0.5) * mark.tint).opaque(),
    )
  })
}

pub fn quad_of(stroke: Stroke) -> Quad {
  Quad.stroke(stroke.from, stroke.to, 0.4 + stroke.weight * 1.4)
}

// A hot thread in a violet sheath.
pub fn light_of(stroke: Stroke, at: Vec2, thickness: F32) -> Rgb {
  across = line_distance(at, stroke.from, stroke.to) / ((0.07 + stroke.weight * 0.14) * thickness)
  ((violet + 0.2) * exp(-across * across) + violet * (0.12 * exp(across * -0.9)))
    * stroke.weight.pow(1.6)
}
