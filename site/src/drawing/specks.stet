// Draws each unit of charge as a speck of light, red for positive and blue for negative.
import gpu
import graphics { Fragment, Mesh, PipelineOptions, RenderPass }
import shading {
  Camera2d, Rgb, Rgba, Vec2, Vertex, abs, direction, fract, rgb, sin, smoothstep, sqrt, vec2, vec4,
}
import /site/src/laundry/pile { Piece }
import /site/src/laundry/shapes { box_distance }
import /site/src/rules/ledger { Ledger, capacity }

const red = rgb(1, 0.06, 0.035)
const blue = rgb(0.03, 0.22, 1.15)
const glowing = PipelineOptions { blend: :add, depth: :ignore, cull: :neither, smooth_edges: false }

pub fn color_of(charge: F32) -> Rgb {
  if charge > 0 { red } else { blue }
}

// A corner of the square in which a site's first, second or later unit is drawn.
pub data Corner { unit: F32, offset: Vec2 }

// A square for each unit that a site can hold.
pub fn squares() -> Mesh<Corner> {
  var corners = List<Corner>(), indices = List<u32>()
  for unit in 0..capacity {
    for index in [0, 1, 2, 2, 1, 3] { indices.push(u32(corners.size + index)) }
    for offset in [vec2(-1, -1), vec2(1, -1), vec2(-1, 1), vec2(1, 1)] {
      corners.push(Corner { unit: F32(unit), offset })
    }
  }

  Mesh { vertices: gpu.Buffer.of(corners), indices: gpu.Buffer.of(indices) }
}

// The charge at one site. `seed` runs from 0 to 1, and scatters each site's specks differently.
data Cluster { at: Vec2, charge: F32, seed: F32 }

// `right` is the direction on the table that runs across the screen, which keeps minus signs level.
pub fn draw(
  edit pass: RenderPass,
  mesh: Mesh<Corner>,
  piece: Piece,
  ledger: Ledger,
  time: F32,
  right: Vec2,
) {
  var clusters = List<Cluster>()
  for node, charge in piece.charges(ledger) {
    if charge == 0 { continue }
    seed = fract(piece.cloth.mesh.rest[node].dot(vec2(0.3774, 0.2849)))
    clusters.push(Cluster { at: piece.cloth.places[node], charge: F32(charge), seed })
  }

  camera = pass.camera
  pass.draw_triangles(
    mesh,
    gpu.Buffer.of(clusters),
    glowing,
    (corner, cluster) => cluster.vertex(corner, camera, time, right),
    (pixel, cluster) => cluster.color_at(pixel),
  )
}

// A few specks are drawn as plus or minus signs, for those who can't tell the colors apart.
fn Cluster.vertex(self, corner: Corner, camera: Camera2d, time: F32, right: Vec2) -> Vertex {
  is_sign = corner.unit == 2 and @seed < 0.17
  scatter = fract(@seed * 37 + corner.unit * 0.755)
  size = if is_sign { 0.8 } else { 0.16 + 0.14 * fract(scatter * 13).powi(3) }
  radius = if corner.unit < abs(@charge) { size } else { 0 }
  center = @at + direction(@seed * 90 + corner.unit * 2.4) * (sqrt(scatter) * 1.2)
  twinkle = 0.75 + 0.5 * sin(time * (2 + scatter * 3) + scatter * 50)
  Vertex {
    clip_position: camera.project(center + corner.offset.rotate(right) * radius),
    uv: corner.offset,
    extra: vec4(twinkle, if is_sign { 1 } else { 0 }, 0, 0),
  }
}

fn Cluster.color_at(self, pixel: Fragment) -> Rgba {
  color = color_of(@charge)
  if pixel.extra.y < 0.5 {
    return (color * 1.7 + 0.03).with_alpha(smoothstep(1, 0.1, pixel.uv.length()) * pixel.extra.x)
  }

  minus = box_distance(pixel.uv, vec2(0.8, 0.13))
  sign = if @charge > 0 { min(minus, box_distance(pixel.uv, vec2(0.13, 0.8))) } else { minus }
  (color * 1.6 + 0.45).with_alpha(smoothstep(0.1, -0.06, sign))
}
