// Draws the droplets that fly from the spray bottle.
import gpu
import graphics { RenderPass }
import shading { Quad, Vec2, direction, fract, rgb, smoothstep, sqrt }
import /site/src/charge/damp { spray_radius }

const water = rgb(0.45, 0.6, 0.62)

data Droplet { at: Vec2, brightness: F32 }

pub fn draw(edit pass: RenderPass, nozzle: Vec2, time: F32) {
  droplets = List.filled_by(160, index => {
    flight = fract(time * 2.5 + shading.random(index))
    Droplet {
      at: nozzle + direction(F32(index) * 2.4) * (sqrt(flight) * spray_radius * 1.2),
      brightness: 1 - flight,
    }
  })

  pass.draw_quads(
    gpu.Buffer.of(droplets),
    :add,
    droplet => Quad.square(droplet.at, 0.3),
    (pixel, droplet) => water.with_alpha(
      smoothstep(0.5, 0.1, (pixel.uv - 0.5).length()) * droplet.brightness
    ),
  )
}
