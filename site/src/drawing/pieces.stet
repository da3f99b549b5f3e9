// Draws a piece of laundry and its shadow.
import gpu
import graphics { Fragment, Mesh, PipelineOptions, RenderPass, Texture }
import shading {
  Camera2d, Rgb, Rgba, Vec2, Vec3, Vertex, black, gray, saturate, smoothstep, sqrt, vec2, vec3,
}
import /site/src/laundry/garments { Garment }
import /site/src/laundry/lattice { Lattice }
import /site/src/laundry/pile { Piece }
import /site/src/laundry/shapes { Shape, balloon_radius }
import ./fabrics
import ./tabletop { lamplight }

const texels_per_centimeter: F32 = 16
const toward_lamp = vec3(-0.42, -0.55, 0.72)

const layered = PipelineOptions {
  blend: :alpha,
  depth: :ignore,
  cull: :neither,
  smooth_edges: false,
}

// The parts of a piece's picture that never change.
pub type Swatch { fabric: Texture, triangles: gpu.Buffer<u32> }

pub fn Swatch.new(garment: Garment) -> Swatch {
  size = garment.shape.size()
  texels = size * texels_per_centimeter
  fabric = graphics.create_texture_by_drawing(
    texels.x.to_int_clamped(1, 4096),
    texels.y.to_int_clamped(1, 4096),
    shading.transparent,
    (edit pass) => {
      pass.fill_with_alpha(:replace, pixel => fabrics.color_at(garment, (pixel.uv - 0.5) * size))
    },
  )

  var corners = List<u32>()
  for square in Lattice(garment.shape).squares {
    for corner in [0, 1, 2, 2, 1, 3] { corners.push(u32(square[corner])) }
  }

  Swatch { fabric, triangles: gpu.Buffer.of(corners) }
}

data Node { at: Vec2, uv: Vec2 }

fn nodes_of(piece: Piece) -> List<Node> {
  size = piece.garment.shape.size()
  List.filled_by(piece.cloth.places.size, node => Node {
    at: piece.cloth.places[node],
    uv: piece.cloth.mesh.rest[node] / size + 0.5,
  })
}

fn Node.vertex(self, camera: Camera2d, offset: Vec2) -> Vertex {
  Vertex { clip_position: camera.project(@at + offset), uv: @uv, position: Vec3.of(@at, 0) }
}

pub fn draw(edit pass: RenderPass, piece: Piece, swatch: Swatch) {
  (camera, shape, fabric) = (pass.camera, piece.garment.shape, swatch.fabric)
  mesh = Mesh { vertices: gpu.Buffer.of(nodes_of(piece)), indices: swatch.triangles }
  centers = gpu.Buffer.of([piece.cloth.center()])
  shadow_offset = if shape == :balloon { vec2(2, 2.8) } else { vec2(0.4, 0.6) }

  pass.draw_triangles(
    mesh,
    centers,
    layered,
    (node, _) => node.vertex(camera, shadow_offset),
    (pixel, _) => black.with_alpha(fabric.sample(pixel.uv, mip_level: 4).a * 0.7),
  )
  pass.draw_triangles(
    mesh,
    centers,
    layered,
    (node, _) => node.vertex(camera, Vec2.zero()),
    (pixel, center) => color_at(pixel, pixel.sample(fabric, pixel.uv), shape, center),
  )
}

fn color_at(pixel: Fragment, dye: Rgba, shape: Shape, center: Vec2) -> Rgba {
  lit = if shape == :balloon { shade_balloon(pixel, dye.rgb(), center) } else { dye.rgb() }
  (lit * (lamplight(pixel.position.xy()) * 0.42)).with_alpha(dye.a)
}

fn shade_balloon(pixel: Fragment, dye: Rgb, center: Vec2) -> Rgb {
  flat = (pixel.uv - 0.5) * Shape.balloon.size()
  rim = saturate(1 + Shape.balloon.distance(flat) / balloon_radius)
  offset = (pixel.position.xy() - center) / balloon_radius
  slope = offset.mix(offset.normalize_or_zero() * rim, smoothstep(0.2, 0.9, rim))
  normal = Vec3.of(slope, sqrt(saturate(1 - slope.length_squared())))
  facing = saturate(normal.dot(toward_lamp))
  gleam = smoothstep(0.982, 0.992, facing) * 1.1 + facing.powi(14) * 0.22
  dye * (0.16 + facing * 0.75 + rim.powi(9) * 0.3) + gray(gleam)
}
