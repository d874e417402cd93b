// The lake, which mirrors whatever has been painted above the horizon.
import shading { noise, vec2 }
import ./lens { Lens }
import ./pixel { Pixel, blend, share_of }

const deep_water: Pixel = 0xff0c_0602

// The ripples are worked out at points this many pixels apart, and blended between them.
const ripple_step = 32

pub fn paint(lens: Lens, seconds: F64, edit pixels: [Pixel]) {
  shore = lens.horizon() * lens.width
  for row in 0..lens.height - lens.horizon() {
    paint_row(
      row,
      lens,
      seconds,
      edit pixels[..shore],
      edit pixels[shore..][row * lens.width..][..lens.width],
    )
  }
}

// `row` counts down from the far shore.
fn paint_row(row: Int, lens: Lens, seconds: F64, edit above: [Pixel], edit water: [Pixel]) {
  nearness = (F64(row) + 0.5) / F64(lens.height - lens.horizon())

  // The lake has less room than the sky, so the nearer water takes in more of the sky than a true
  // mirror would. Water also reflects less when it's seen from above.
  mirrored = F64(lens.horizon() - 1) - F64(row) * (1.0 + 0.8 * nearness)
  reflectance = share_of(0.8 - 0.3 * nearness)
  swing = F64(lens.horizon()) * (0.004 + 0.075 * nearness)
  lowest = (lens.horizon() - 1) * 256 - 1

  // These are rows of the sky, in 256ths.
  sources = List.filled_by(lens.width / ripple_step + 2, i => {
    across = F64(i * ripple_step - lens.width / 2) / F64(lens.horizon())
    source = mirrored + swing * ripple(across, nearness, seconds)
    u32((source * 256.0).to_int_clamped(0, lowest))
  })

  mirror(above, sources, edit water)
  for edit pixel in water { pixel = blend(deep_water, pixel, reflectance) }
}

// Gives each pixel of a row of water the color that's straight above it, in its source row.
fn mirror(above: [Pixel], sources: [u32], edit water: [Pixel]) {
  for i in 0..water.size.ceil_div(ripple_step) {
    var source = Int(sources[i])
    slope = (Int(sources[i + 1]) - source) / ripple_step
    for x in i * ripple_step..min((i + 1) * ripple_step, water.size) {
      at = (source >> 8) * water.size + x
      water[x] = blend(above[at], above[at + water.size], u32(source & 255))
      source += slope
    }
  }
}

// The tilt of the water, from -0.5 to 0.5. Ripples are all of a size, so the far ones look smaller.
fn ripple(across: F64, nearness: F64, seconds: F64) -> F64 {
  distance = 1.0 / (nearness + 0.35)
  (x, y) = (F32(across * distance), F32(distance))
  swell = noise(vec2(x * 3.0 + F32(seconds * 0.1), y * 26.0 + F32(seconds * 0.5)))
  chop = noise(vec2(x * 9.0 - F32(seconds * 0.3), y * 85.0 - F32(seconds * 0.9)))
  F64(0.55 * swell + 0.45 * chop) - 0.5
}
