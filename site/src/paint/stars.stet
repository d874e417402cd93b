// The stars, which wheel slowly about the pole, and so leave trails in a long exposure.
import math { pi, tau }
import random
import vectors { Vec2, vec2 }
import ../rules/hem { sky_height }
import ./lens { Lens }
import ./pixel { Pixel, blend, pixels_between, share_of }

const pole: Vec2<F64> = vec2(-2500.0, 13_000.0)
const seconds_a_turn = 3600.0

// The area of sky for each star, in square sky units.
const room_per_star = 190_000.0

const tints: [Pixel] = [0xffff_f4ec, 0xffff_e0c8, 0xffd8_ecff, 0xffff_ffff]

// `offset` is from the pole. Most stars have a `brightness` well under 1.
pub data Star { offset: Vec2<F64>, brightness: F64, tint: Pixel }

// The stars are made from the pole outward, so a wider window only adds to them.
pub fn scatter(lens: Lens) -> List<Star> {
  reach = (lens.half_width() + pole.x.abs()).hypot(pole.y)
  var rng = random.new(66)
  List.filled_by((pi * reach * reach / room_per_star).to_int_clamped(0, 100_000), i => {
    angle = rng.float() * tau
    Star {
      offset: vec2(angle.cos(), angle.sin()) * (F64(i) * room_per_star / pi).sqrt(),
      brightness: 0.1 + 0.3 * rng.float().powi(3) + 1.5 * rng.float().powi(28),
      tint: tints[rng.below(tints.size)],
    }
  })
}

pub fn paint(stars: [Star], lens: Lens, seconds: F64, edit pixels: [Pixel]) {
  angle = tau * seconds / seconds_a_turn
  (across, up) = (vec2(angle.cos(), angle.sin()), vec2(-angle.sin(), angle.cos()))
  for i, star in stars {
    place = pole + across * star.offset.x + up * star.offset.y
    if not (0.0 < place.y < F64(sky_height)) or place.x.abs() > lens.half_width() { continue }

    // Near the horizon there's more air to shine through.
    clearness = min(0.15 + place.y / 3000.0, 1.0)
    twinkle = 1.0 + 0.16 * (seconds * (2.0 + F64(i % 7) * 0.6) + F64(i)).sin()
    sparkle(
      lens.pixel_of(place),
      star.brightness * clearness * twinkle,
      star.tint,
      lens,
      edit pixels,
    )
  }
}

// A soft dot, so that a star glides from one pixel to the next.
fn sparkle(center: Vec2<F64>, brightness: F64, tint: Pixel, lens: Lens, edit pixels: [Pixel]) {
  radius = (1.25 + 0.45 * brightness) * max(F64(lens.horizon()) / 600.0, 1.0).sqrt()
  (top, bottom) = pixels_between(center.y - radius, center.y + radius, lens.horizon())
  (left, right) = pixels_between(center.x - radius, center.x + radius, lens.width)
  for y in top..bottom {
    for x in left..right {
      offset = vec2(F64(x) + 0.5, F64(y) + 0.5) - center
      nearness = max(1.0 - offset.length_squared() / (radius * radius), 0.0)
      edit pixel = pixels[y * lens.width + x]
      pixel = blend(pixel, tint, share_of(brightness * nearness * nearness))
    }
  }
}
