// Draws a piece of laundry and its shadow.
import gpu
import graphics { Fragment, Mesh, PipelineOptions, RenderPass, Texture }
import shading {
  Camera2d, Rgb, Rgba, Vec2, Vec3, Vertex, black, gray, noise, saturate, sin, smoothstep, sqrt,
  vec2, vec3, vec4,
}
import /site/src/laundry/garments { Garment }
import /site/src/laundry/lattice { Lattice }
import /site/src/laundry/pile { Piece }
import /site/src/laundry/shapes { Shape, balloon_radius }
import /site/src/rules/ledger { Ledger, capacity }
import ./fabrics
import ./field { Field }
import ./specks
import ./tabletop { lamplight }

const texels_per_centimeter: F32 = 16
const toward_lamp = vec3(-0.42, -0.55, 0.72)

const layered = PipelineOptions {
  blend: :alpha,
  depth: :ignore,
  cull: :neither,
  smooth_edges: false,
}

// The parts of a piece's picture that never change.
pub type Swatch { fabric: Texture, triangles: gpu.Buffer<u32> }

pub fn Swatch.new(garment: Garment) -> Swatch {
  size = garment.shape.size()
  texels = size * texels_per_centimeter
  fabric = graphics.create_texture_by_drawing(
    texels.x.to_int_clamped(1, 4096),
    texels.y.to_int_clamped(1, 4096),
    shading.transparent,
    (edit pass) => {
      pass.fill_with_alpha(:replace, pixel => fabrics.color_at(garment, (pixel.uv - 0.5) * size))
    },
  )

  var corners = List<u32>()
  for square in Lattice(garment.shape).squares {
    for corner in [0, 1, 2, 2, 1, 3] { corners.push(u32(square[corner])) }
  }

  Swatch { fabric, triangles: gpu.Buffer.of(corners) }
}

data Node { at: Vec2, uv: Vec2, bunching: Vec2, charge: F32 }

fn nodes_of(piece: Piece, ledger: Ledger) -> List<Node> {
  size = piece.garment.shape.size()
  glow = glow_of(piece, ledger)
  List.filled_by(piece.cloth.places.size, node => Node {
    at: piece.cloth.places[node],
    uv: piece.cloth.mesh.rest[node] / size + 0.5,
    bunching: piece.cloth.bunching[node],
    charge: glow[piece.cloth.mesh.nearest_sites[node]],
  })
}

// Each site's charge as a share of its capacity, blurred as light is by the fibers around it.
fn glow_of(piece: Piece, ledger: Ledger) -> List<F32> {
  var glow =
    ledger.charges[piece.first_site..piece.end_site()].map(charge => F32(charge) / capacity)
  for _ in 0..4 {
    for (a, b) in piece.cloth.mesh.links {
      share = (glow[a] - glow[b]) * 0.25
      glow[a] -= share
      glow[b] += share
    }
  }

  glow
}

fn Node.vertex(self, camera: Camera2d, offset: Vec2) -> Vertex {
  Vertex {
    clip_position: camera.project(@at + offset),
    uv: @uv,
    position: Vec3.of(@at, 0),
    extra: vec4(@bunching.x, @bunching.y, @charge, 0),
  }
}

pub fn draw(edit pass: RenderPass, piece: Piece, swatch: Swatch, ledger: Ledger, field: Field) {
  (camera, shape, fabric) = (pass.camera, piece.garment.shape, swatch.fabric)
  mesh = Mesh { vertices: gpu.Buffer.of(nodes_of(piece, ledger)), indices: swatch.triangles }
  centers = gpu.Buffer.of([piece.cloth.center()])
  shadow_offset = if shape == :balloon { vec2(2, 2.8) } else { vec2(0.4, 0.6) }

  pass.draw_triangles(
    mesh,
    centers,
    layered,
    (node, _) => node.vertex(camera, shadow_offset),
    (pixel, _) => black.with_alpha(fabric.sample(pixel.uv, mip_level: 4).a * 0.7),
  )
  pass.draw_triangles(
    mesh,
    centers,
    layered,
    (node, _) => node.vertex(camera, Vec2.zero()),
    (pixel, center) => color_at(pixel, pixel.sample(fabric, pixel.uv), shape, center, field),
  )
}

fn color_at(pixel: Fragment, dye: Rgba, shape: Shape, center: Vec2, field: Field) -> Rgba {
  lit = if shape == :balloon {
    shade_balloon(pixel, dye.rgb(), center)
  } else {
    shade_cloth(pixel, dye.rgb(), shape)
  }

  // The dye is dimmed where there's charge, so that the glow keeps its own color.
  charge = pixel.extra.z
  dimming = 1 - 0.94 * sqrt(saturate(charge.abs() * 4))
  glow = specks.color_of(charge) * (charge.abs() * (0.02 + lit.g * 0.65))
  light =
    field.flash_at(pixel.position.xy()) * 0.5 + lamplight(pixel.position.xy()) * 0.55 * dimming
  (lit * light + glow).with_alpha(dye.a)
}

// Cloth that's bunched up rises in folds across the direction of the squeeze. It also has a few
// soft creases, which shift as it slides, and darkens where it rolls over at the edge.
fn shade_cloth(pixel: Fragment, dye: Rgb, shape: Shape) -> Rgb {
  flat = (pixel.uv - 0.5) * shape.size()
  wander = noise(flat * 0.17 + pixel.position.xy() * 0.025) * 7
  depth = (pixel.extra.xy() * 3.5).map(saturate)
  folds = sin(flat.x * 1.3 + wander) * depth.x + sin(flat.y * 1.3 + wander) * depth.y
  creases = sin(flat.x * 0.45 + flat.y * 0.6 + wander) * 0.2
  roll = 0.45 + 0.55 * smoothstep(0.3, -2, shape.distance(flat))
  dye * (max(1 + folds * 0.7 + creases, 0.15) * roll)
}

fn shade_balloon(pixel: Fragment, dye: Rgb, center: Vec2) -> Rgb {
  flat = (pixel.uv - 0.5) * Shape.balloon.size()
  rim = saturate(1 + Shape.balloon.distance(flat) / balloon_radius)
  offset = (pixel.position.xy() - center) / balloon_radius
  slope = offset.mix(offset.normalize_or_zero() * rim, smoothstep(0.2, 0.9, rim))
  normal = Vec3.of(slope, sqrt(saturate(1 - slope.length_squared())))
  facing = saturate(normal.dot(toward_lamp))
  gleam = smoothstep(0.982, 0.992, facing) * 1.1 + facing.powi(14) * 0.22
  dye * (0.16 + facing * 0.75 + rim.powi(9) * 0.3) + gray(gleam)
}
