// Draws a piece of laundry and its shadow.
import gpu
import graphics { Fragment, Mesh, PipelineOptions, RenderPass, Texture }
import shading { Camera2d, Vec2, Vec3, Vertex, black, vec2, vec4 }
import /site/src/laundry/garments { Garment }
import /site/src/laundry/lattice { Lattice }
import /site/src/laundry/pile { Piece }
import /site/src/laundry/shapes { Shape }
import /site/src/rules/ledger { Ledger, capacity }
import /site/src/rules/sites { soaked }
import ./fabrics
import ./field { Field }
import ./surfaces { Surface }

const texels_per_centimeter: F32 = 16

const layered = PipelineOptions {
  blend: :alpha,
  depth: :ignore,
  cull: :neither,
  smooth_edges: false,
}

// The parts of a piece's picture that never change.
pub type Swatch { fabric: Texture, triangles: gpu.Buffer<u32> }

pub fn Swatch.new(garment: Garment) -> Swatch {
  size = garment.shape.size()
  texels = size * texels_per_centimeter
  fabric = graphics.create_texture_by_drawing(
    texels.x.to_int_clamped(1, 4096),
    texels.y.to_int_clamped(1, 4096),
    shading.transparent,
    (edit pass) => {
      pass.fill_with_alpha(:replace, pixel => fabrics.color_at(garment, (pixel.uv - 0.5) * size))
    },
  )

  var corners = List<u32>()
  for square in Lattice(garment.shape).squares {
    for corner in [0, 1, 2, 2, 1, 3] { corners.push(u32(square[corner])) }
  }

  Swatch { fabric, triangles: gpu.Buffer.of(corners) }
}

data Node { at: Vec2, uv: Vec2, bunching: Vec2, charge: F32, wetness: F32 }

fn nodes_of(piece: Piece, ledger: Ledger) -> List<Node> {
  size = piece.garment.shape.size()
  glow = glow_of(piece, ledger)
  List.filled_by(piece.cloth.places.size, node => Node {
    at: piece.cloth.places[node],
    uv: piece.cloth.mesh.rest[node] / size + 0.5,
    bunching: piece.cloth.bunching[node],
    charge: glow[piece.cloth.mesh.nearest_sites[node]],
    wetness: F32(ledger.sites[piece.first_site + piece.cloth.mesh.nearest_sites[node]].moisture)
      / soaked,
  })
}

// Each site's charge as a share of its capacity, blurred as light is by the fibers around it.
fn glow_of(piece: Piece, ledger: Ledger) -> List<F32> {
  var glow = piece.charges(ledger).map(charge => F32(charge) / capacity)
  for _ in 0..4 {
    for (a, b) in piece.cloth.mesh.links {
      share = (glow[a] - glow[b]) * 0.25
      glow[a] -= share
      glow[b] += share
    }
  }

  glow
}

fn Node.vertex(self, camera: Camera2d, offset: Vec2) -> Vertex {
  Vertex {
    clip_position: camera.project(@at + offset),
    uv: @uv,
    position: Vec3.of(@at, 0),
    extra: vec4(@bunching.x, @bunching.y, @charge, @wetness),
  }
}

pub fn draw(edit pass: RenderPass, piece: Piece, swatch: Swatch, ledger: Ledger, field: Field) {
  (camera, shape, fabric) = (pass.camera, piece.garment.shape, swatch.fabric)
  mesh = Mesh { vertices: gpu.Buffer.of(nodes_of(piece, ledger)), indices: swatch.triangles }
  centers = gpu.Buffer.of([piece.cloth.center()])
  shadow_offset = if shape == :balloon { vec2(2, 2.8) } else { vec2(0.4, 0.6) }

  pass.draw_triangles(
    mesh,
    centers,
    layered,
    (node, _) => node.vertex(camera, shadow_offset),
    (pixel, _) => black.with_alpha(fabric.sample(pixel.uv, mip_level: 4).a * 0.7),
  )
  pass.draw_triangles(
    mesh,
    centers,
    layered,
    (node, _) => node.vertex(camera, Vec2.zero()),
    (pixel, center) => {
      dye = pixel.sample(fabric, pixel.uv)
      surface_at(pixel, shape).color(dye.rgb(), shape, center, field).with_alpha(dye.a)
    },
  )
}

fn surface_at(pixel: Fragment, shape: Shape) -> Surface {
  Surface {
    at: pixel.position.xy(),
    flat: (pixel.uv - 0.5) * shape.size(),
    bunching: pixel.extra.xy(),
    charge: pixel.extra.z,
    wetness: pixel.extra.w,
  }
}
