// Draws the units that are on the move in damp cloth. One that creeps is a bead of light, and one
// that leaks away sinks in a ripple.
import gpu
import graphics { Fragment, RenderPass }
import shading { Quad, Rgb, Rgba, Vec2, abs, sin, smoothstep }
import /site/src/charge/damp { Seepage }
import /site/src/laundry/garments { Garment }
import /site/src/laundry/pile { Pile }
import ./specks

// A bead is a ring whose radius is zero.
data Mote { at: Vec2, radius: F32, width: F32, color: Rgb }

pub fn draw(edit pass: RenderPass, seepage: Seepage, pile: Pile, garment: Garment) {
  var motes = List<Mote>()
  for hop in seepage.hops {
    if pile.owners[hop.from] != garment { continue }
    (start, progress) = (pile.place_of(hop.from), seepage.progress(hop))
    color = specks.color_of(F32(hop.sign)) + 0.06
    motes.push(
      if hop.to is some(site) {
        Mote {
          at: start.mix(pile.place_of(site), progress),
          radius: 0,
          width: 0.42,
          color: color * 2.5 * sin(progress * 3.14),
        }
      } else {
        Mote { at: start, radius: progress * 1.8, width: 0.18, color: color * (1 - progress) }
      }
    )
  }

  if motes.is_empty() { return }
  pass.draw_quads(
    gpu.Buffer.of(motes),
    :add,
    mote => Quad.square(mote.at, mote.radius + mote.width),
    (pixel, mote) => mote.color_at(pixel),
  )
}

fn Mote.color_at(self, pixel: Fragment) -> Rgba {
  @color.with_alpha(smoothstep(@width, 0, abs((pixel.position_2d() - @at).length() - @radius)))
}
