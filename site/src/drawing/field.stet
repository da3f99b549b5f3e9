// A coarse map of the electric field over the table, and of the light that charge and sparks cast.
import gpu
import graphics { Frame, Texture }
import shading { Rgb, Rgba, Vec2, rgb, rgba, sqrt, transparent }
import /site/src/flares { Flares }
import /site/src/laundry/bench
import /site/src/world { World }
import ./specks

const flash_color = rgb(0.55, 0.42, 1)

// A texel's red and green are the field, its blue is the signed glow, and its alpha is the flash.
pub type Field { map: Texture }

data Source { at: Vec2, charge: F32 = 0, flash: F32 = 0 }

pub fn Field.new(edit frame: Frame, world: World, flares: Flares) -> Field {
  sources = gpu.Buffer.of(sources_in(world, flares))
  map = frame.render_to_texture(90, 46, transparent, (edit pass) => {
    pass.fill_with_alpha(:replace, pixel => {
      var total = transparent
      for source in sources.items() { total += source.effect_at(bench.from_uv(pixel.uv)) }
      total
    })
  })

  Field { map }
}

fn sources_in(world: World, flares: Flares) -> List<Source> {
  var sources = List<Source>()
  for site, charge in world.ledger.charges {
    if charge != 0 {
      sources.push(Source { at: world.pile.place_of(site), charge: F32(charge) })
    }
  }

  // A shared flare is only a little brighter than a lone strike's.
  flash = flares.brightness() / sqrt(F32(max(flares.lit.size, 1)))
  for track in flares.lit {
    trunk = track.strike.trunk
    for quarter in 0..=4 {
      sources.push(Source { at: trunk.from.mix(trunk.to, F32(quarter) / 4), flash })
    }
  }

  sources
}

// This is Coulomb's law, softened within a few centimeters of the source.
fn Source.effect_at(self, place: Vec2) -> Rgba {
  offset = place - @at
  nearness = 1 / (offset.length_squared() + 16)
  push = offset * (@charge * nearness * sqrt(nearness))
  rgba(push.x, push.y, @charge * nearness, @flash * nearness * 16)
}

pub fn Field.push_at(self, place: Vec2) -> Vec2 { @map.sample(bench.to_uv(place)).rg() }

pub fn Field.glow_at(self, place: Vec2) -> Rgb {
  glow = @map.sample(bench.to_uv(place)).b
  specks.color_of(glow) * glow.abs()
}

pub fn Field.flash_at(self, place: Vec2) -> Rgb { flash_color * @map.sample(bench.to_uv(place)).a }
