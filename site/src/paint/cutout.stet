// Solid things that stand in front of the sky or the lake, such as mountains and trees.
import vectors { Vec2, vec2 }
import ./lens { Lens }
import ./pixel { Pixel, Share, blend, pixels_between, share_of }

// Snow takes on the color of the sky, and `snow` says how much of that a surface shows.
pub data Surface { color: Pixel, snow: Share = 0 }

// One pixel of a solid thing. `cover` is less than whole at its edge.
data Speck { x: u16, y: u16, cover: Share, surface: Surface }

// Shapes are given in sky units, and later ones go in front.
pub type Cutout { pub readonly lens: Lens, specks: List<Speck> }

pub fn Cutout.new(lens: Lens) -> Cutout { Cutout { lens, specks: [] } }

fn Cutout.add_speck(edit self, x: Int, y: Int, cover: F64, surface: Surface) {
  if cover > 0.0 {
    @specks.push(Speck { x: u16(x), y: u16(y), cover: share_of(cover), surface })
  }
}

// Fills one column of pixels between two elevations. `surface_at` is given each pixel's elevation.
pub fn Cutout.add_column(edit self, x: Int, bottom: F64, top: F64, surface_at: fn(F64) -> Surface) {
  (upper, lower) = (@lens.pixel_of(vec2(0.0, top)).y, @lens.pixel_of(vec2(0.0, bottom)).y)
  (first, end) = pixels_between(upper, lower, @lens.height)
  for y in first..end {
    cover = min(F64(y + 1), lower) - max(F64(y), upper)
    @add_speck(x, y, cover, surface_at(@lens.place_of(F64(x), F64(y) + 0.5).y))
  }
}

// A straight stroke with round ends, whose radius changes from one end to the other.
pub data Limb { from: Vec2<F64>, to: Vec2<F64>, radius: F64, tip_radius: F64 }

pub fn Cutout.add_limb(edit self, limb: Limb, surface: Surface) {
  (from, to) = (@lens.pixel_of(limb.from), @lens.pixel_of(limb.to))
  radius = limb.radius / @lens.units_per_pixel()
  tip_radius = limb.tip_radius / @lens.units_per_pixel()
  margin = max(radius, tip_radius) + 1.0
  (left, right) =
    pixels_between(min(from.x, to.x) - margin, max(from.x, to.x) + margin, @lens.width)
  (top, bottom) =
    pixels_between(min(from.y, to.y) - margin, max(from.y, to.y) + margin, @lens.height)
  axis = to - from
  for y in top..bottom {
    for x in left..right {
      offset = vec2(F64(x) + 0.5, F64(y) + 0.5) - from
      along = (offset.dot(axis) / max(axis.length_squared(), 1e-9)).clamp(0.0, 1.0)
      inside = radius + (tip_radius - radius) * along - (offset - axis * along).length()
      @add_speck(x, y, inside + 0.5, surface)
    }
  }
}

// `skylight` has the color of fully lit snow in each column of the picture.
pub fn Cutout.paint(self, skylight: [Pixel], edit pixels: [Pixel]) {
  for speck in @specks {
    color = blend(speck.surface.color, skylight[speck.x], speck.surface.snow)
    edit pixel = pixels[Int(speck.y) * @lens.width + speck.x]
    pixel = blend(pixel, color, speck.cover)
  }
}
