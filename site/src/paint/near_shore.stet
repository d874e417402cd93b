// The snowy point on this side of the lake, with its spruces, a lit tent and the watcher.
import random
import shading { noise }
import vectors { Vec2, vec2 }
import ./cutout { Cutout, Limb, Surface }
import ./lens { Lens }
import ./pixel { Pixel, blend, share_of }

const shadow = Surface { color: 0xff07_0402 }
const lamplight: Pixel = 0xff5c_b8ff
const tent_cloth: Pixel = 0xff10_2c8c

// The point runs in from the left edge of the view. Its `size` is 1 unless the view is narrow.
data Headland { left: F64, size: F64 }

const headland_length = 7200.0

// Each spruce's distance from the left edge, and its height.
const spruces: [(F64, F64)] = [
  (120.0, 5200.0),
  (950.0, 3900.0),
  (1620.0, 2700.0),
  (2150.0, 1500.0),
]

pub fn cut_out(lens: Lens) -> Cutout {
  headland = Headland { left: -lens.half_width(), size: min(lens.half_width() / 9000.0, 1.0) }
  var shore = Cutout(lens)
  for (along, height) in spruces {
    add_spruce(edit shore, headland.ground(along), height * headland.size)
  }

  add_tent(edit shore, headland.ground(3500.0), headland.size)
  add_watcher(edit shore, headland.ground(5300.0), headland.size)
  add_bank(edit shore, headland)
  shore
}

// How far the snow rises above the water, at a distance along the point.
fn bank_height(along: F64) -> F64 {
  lumps = F64(noise(shading.vec2(F32(along / 520.0), 7.5)))
  max(1.0 - along / headland_length, 0.0).sqrt() * (520.0 + 110.0 * lumps)
}

// A smaller headland is further off, which also keeps it clear of a phone's toolbar.
fn Headland.waterline(self) -> F64 { -1200.0 - 1550.0 * @size }

// Things stand a little way into the snow, so that no gap shows beneath them.
fn Headland.ground(self, along: F64) -> Vec2<F64> {
  vec2(@left + along * @size, @waterline() + (bank_height(along) - 45.0) * @size)
}

// The bank is lit along its top, and shades into its own dark reflection.
fn add_bank(edit shore: Cutout, headland: Headland) {
  waterline = headland.waterline()
  for x in 0..shore.lens.width {
    along = (shore.lens.place_of(F64(x) + 0.5, 0.0).x - headland.left) / headland.size
    height = bank_height(along) * headland.size
    if height <= 0.0 { return }

    shore.add_column(x, waterline - height * 0.7, waterline + height, elevation => {
      rise = max(elevation - waterline, 0.0) / height
      from_tent = vec2((along - 3500.0) / 1100.0, (1.0 - rise) * 1.7).length()
      warmth = 0.5 * (-2.4 * from_tent).exp() * rise
      Surface {
        color: blend(shadow.color, lamplight, share_of(warmth)),
        snow: share_of(0.34 * rise * rise),
      }
    })
  }
}

fn add_spruce(edit shore: Cutout, foot: Vec2<F64>, height: F64) {
  top = foot + vec2(0.0, height)
  shore.add_limb(Limb { from: foot, to: top, radius: height * 0.014, tip_radius: 2.0 }, shadow)

  var rng = random.new(height.to_int_clamped())
  branches = 130
  for branch in 0..branches {
    descent = F64(branch + 2) / F64(branches) * 0.88
    from = top - vec2(0.0, descent * height)
    reach = height * (0.008 + 0.16 * descent) * (0.4 + 0.6 * rng.float())
    side = if branch % 2 == 0 { 1.0 } else { -1.0 }
    to = from + vec2(side * reach, -reach * (0.25 + 0.45 * rng.float()))
    shore.add_limb(Limb { from, to, radius: reach * 0.16, tip_radius: 0.0 }, shadow)
  }
}

// A dome of cloth, with a lamp on the floor and a dark pole either side of the door.
fn add_tent(edit shore: Cutout, foot: Vec2<F64>, size: F64) {
  (half_width, height) = (560.0 * size, 620.0 * size)
  for x in 0..shore.lens.width {
    across = (shore.lens.place_of(F64(x) + 0.5, 0.0).x - foot.x) / half_width
    if across.abs() >= 1.0 { continue }

    shore.add_column(
      x,
      foot.y - 60.0 * size,
      foot.y + height * (1.0 - across * across).pow(0.7),
      elevation => {
        rise = (elevation - foot.y) / height
        from_pole = (across.abs() - 0.5 * max(1.0 - rise, 0.0).sqrt()).abs()
        shade = min(0.45 + from_pole * 14.0, 1.0)
        glow = shade * (-1.1 * (across * across * 1.6 + rise * rise)).exp()
        Surface { color: blend(tent_cloth, lamplight, share_of(glow)) }
      },
    )
  }
}

// The watcher and the tripod, as limbs from (x, y) to (x, y), each with a radius at both ends.
const watcher: [[F64; 6]] = [
  [-55.0, 0.0, -30.0, 480.0, 40.0, 58.0],
  [75.0, 0.0, 30.0, 480.0, 40.0, 58.0],
  [0.0, 500.0, -12.0, 740.0, 104.0, 98.0],
  [-26.0, 905.0, -34.0, 925.0, 64.0, 64.0],
  [-62.0, 1000.0, -62.0, 1000.0, 22.0, 22.0],
  [50.0, 770.0, 190.0, 660.0, 44.0, 36.0],
  [190.0, 660.0, 350.0, 720.0, 36.0, 26.0],
  [420.0, 660.0, 260.0, -30.0, 11.0, 7.0],
  [420.0, 660.0, 440.0, -60.0, 11.0, 7.0],
  [420.0, 660.0, 610.0, -90.0, 11.0, 7.0],
  [400.0, 725.0, 430.0, 740.0, 50.0, 50.0],
  [430.0, 745.0, 520.0, 805.0, 30.0, 34.0],
]

fn add_watcher(edit shore: Cutout, foot: Vec2<F64>, size: F64) {
  for [from_x, from_y, to_x, to_y, radius, tip_radius] in watcher {
    limb = Limb {
      from: foot + vec2(from_x, from_y) * size,
      to: foot + vec2(to_x, to_y) * size,
      radius: radius * size,
      tip_radius: tip_radius * size,
    }

    shore.add_limb(limb, shadow)
  }
}
