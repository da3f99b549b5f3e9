// What a camera does to the light: bright things get a halo, and the brightest burn out to white.
import graphics { Frame, Texture }
import shading { Rgb, Vec2, black, exp, vec2 }

// Two blurred copies of a picture, for a halo's bright middle and its faint skirt.
pub data Halo { near: Texture, far: Texture }

pub fn Halo.new(edit frame: Frame, picture: Texture) -> Halo {
  near = blur(edit frame, blur(edit frame, picture, 512), 256)
  Halo { near, far: blur(edit frame, blur(edit frame, near, 128), 64) }
}

// A soft copy of a picture that's `width` pixels wide, so that halos are alike on every screen.
fn blur(edit frame: Frame, picture: Texture, width: graphics.Extent) -> Texture {
  height = (width * picture.height / picture.width).clamp(1, width)
  step = vec2(0.75 / F32(width), 0.75 / F32(height))
  frame.render_to_texture(width, height, black.opaque(), (edit pass) => {
    pass.fill(pixel => {
      var sum = black
      for down in -1..=1 {
        for right in -1..=1 {
          sum += picture.sample(pixel.uv + step * vec2(F32(right), F32(down))).rgb()
        }
      }

      sum / 9
    })
  })
}

pub fn develop(picture: Texture, halo: Halo, uv: Vec2) -> Rgb {
  haze = halo.near.sample(uv).rgb() + halo.far.sample(uv).rgb()

  // Dim things get little halo, which keeps the cloth crisp.
  light = picture.sample(uv).rgb() + haze * (haze / (haze + 1)) * 0.25
  light.map(level => 1 - exp(level * -1.15))
}
