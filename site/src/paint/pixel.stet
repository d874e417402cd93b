// Colors as the screen takes them.
import shading { Rgb }

// A byte each for red, green, blue and opacity, with red in the lowest.
pub type Pixel = u32

// How much of one color to take in a blend, out of 256.
pub type Share = u32 where it <= 256

const opaque: u32 = 0xff00_0000

// Red and blue have a spare byte above each, so one multiplication scales them both.
const red_and_blue: u32 = 0x00ff_00ff
const green: u32 = 0x0000_ff00

pub fn share_of(fraction: F64) -> Share { u32((fraction * 256.0).to_int_clamped(0, 256)) }

pub inline fn blend(from: Pixel, to: Pixel, share: Share) -> Pixel {
  rest = 256 - share
  outer = (from & red_and_blue) * rest + (to & red_and_blue) * share + 0x0080_0080
  inner = (from & green) * rest + (to & green) * share + 0x0000_8000
  ((outer >> 8) & red_and_blue) | ((inner >> 8) & green) | opaque
}

spec fn red_of(pixel: Pixel) -> Int { pixel & 255 }
spec fn green_of(pixel: Pixel) -> Int { (pixel >> 8) & 255 }
spec fn blue_of(pixel: Pixel) -> Int { (pixel >> 16) & 255 }

spec fn mixed(from: Int, to: Int, share: Share) -> Int {
  (from * (256 - share) + to * share + 128) / 256
}

// No color spills into another, so a brighter pixel can't give a darker blend.
pub proof fn blends_each_color_alone(from: Pixel, to: Pixel, share: Share) {
  claim red_of(blend(from, to, share)) == mixed(red_of(from), red_of(to), share)
  claim green_of(blend(from, to, share)) == mixed(green_of(from), green_of(to), share)
  claim blue_of(blend(from, to, share)) == mixed(blue_of(from), blue_of(to), share)

  // Each color's sum fits in 16 bits, so red's never carries into blue's.
  masks_pick_colors(from)
  masks_pick_colors(to)
  rest = 256 - share
  outer = (from & red_and_blue) * rest + (to & red_and_blue) * share + 0x0080_0080
  inner = (from & green) * rest + (to & green) * share + 0x0000_8000
  r = red_of(from) * rest + red_of(to) * share + 128
  g = green_of(from) * rest + green_of(to) * share + 128
  b = blue_of(from) * rest + blue_of(to) * share + 128
  prove 0 <= r < 65_536 and 0 <= g < 65_536 and 0 <= b < 65_536
  prove outer == r + b * 65_536 and inner == g * 256
  packs_colors(u32(outer), u32(inner))
}

proof fn masks_pick_colors(pixel: Pixel) {
  claim (pixel & red_and_blue) == red_of(pixel) + blue_of(pixel) * 65_536
  claim (pixel & green) == green_of(pixel) * 256
}

proof fn packs_colors(outer: u32, inner: u32) {
  spec packed = ((outer >> 8) & red_and_blue) | ((inner >> 8) & green) | opaque
  claim red_of(packed) == outer % 65_536 / 256
  claim green_of(packed) == inner / 65_536 % 256
  claim blue_of(packed) == outer / 65_536 / 256
}

pub simd fn blend_rows(from: [Pixel], to: [Pixel], share: Share, edit into: [Pixel]) {
  require from.size == into.size, to.size == into.size

  for x in 0..into.size { into[x] = blend(from[x], to[x], share) }
}

// Shows any amount of light. As on film, more always looks at least as bright, and nears white.
pub inline fn pixel_of(light: Rgb) -> Pixel {
  byte_of(light.r) | (byte_of(light.g) << 8) | (byte_of(light.b) << 16) | opaque
}

inline fn byte_of(light: F32) -> u32 {
  response = 1.0 - 1.0 / (1.0 + light + 0.5 * light * light)
  u32((response.sqrt() * 255.0 + 0.5).to_int_clamped(0, 255))
}

// The first pixel that a span touches, and the one after the last, in a line of `count` pixels.
pub fn pixels_between(from: F64, to: F64, count: Size) -> (Int, Int) {
  (from.floor().to_int_clamped(0, count), to.ceil().to_int_clamped(0, count))
}

pub fn bytes_of(pixels: [Pixel]) -> List<u8> {
  var bytes = List.filled(pixels.size * 4, u8(0))
  for i, pixel in pixels { bytes.store_le32(i * 4, pixel) }
  bytes
}

expect blend(0xff00_40ff, 0xffff_c000, 128) == 0xff80_8080
expect blend(0xff12_3456, 0xffff_ffff, 0) == 0xff12_3456
expect pixel_of(shading.rgb(0, 1, 1000)) == 0xffff_c600
expect bytes_of([0xff03_0201]) == [1, 2, 3, 255]
