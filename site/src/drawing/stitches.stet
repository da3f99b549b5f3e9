// Draws metal thread, which blazes red or blue while charge runs along it.
import gpu
import graphics { RenderPass }
import shading { Quad, Rgba, Vec2, exp, rgb, sin, smoothstep }
import /site/src/charge/thread { Embroidery }
import /site/src/laundry/garments { Garment }
import /site/src/laundry/pile { Pile }
import /site/src/laundry/shapes { line_distance }
import /site/src/rules/ledger { Ledger }
import ./specks

const silver = rgb(0.42, 0.41, 0.38)

data Wire { from: Vec2, to: Vec2, charge: F32, current: F32 }

pub fn draw(
  edit pass: RenderPass,
  embroidery: Embroidery,
  ledger: Ledger,
  pile: Pile,
  garment: Garment,
) {
  var wires = List<Wire>()
  for stitch in embroidery.stitches {
    if pile.owners[stitch.a] == garment {
      wires.push(Wire {
        from: pile.place_of(stitch.a),
        to: pile.place_of(stitch.b),
        charge: F32(ledger.charges[stitch.a] + ledger.charges[stitch.b]),
        current: stitch.current,
      })
    }
  }

  if wires.is_empty() { return }
  pass.draw_quads(
    gpu.Buffer.of(wires),
    :premultiplied,
    wire => Quad.stroke(wire.from, wire.to, 1.2),
    (pixel, wire) => wire.color_at(pixel.position_2d()),
  )
}

fn Wire.color_at(self, at: Vec2) -> Rgba {
  distance = line_distance(at, @from, @to)
  coverage = smoothstep(0.28, 0.1, distance)
  twist = 0.75 + 0.35 * sin((at - @from).length() * 9)
  heat = specks.color_of(@charge) * (min(@charge.abs(), 1) * smoothstep(0, 9, @current.abs()) * 5)
  (silver * (twist * coverage) + heat * exp(distance * distance * -7)).with_alpha(coverage)
}
