// Turns a curtain into the rays that rise from its hem.
//
// Each stretch of the sheet gives light in proportion to its true length, and that light goes into
// the columns that the stretch crosses. A fold that's seen edge-on puts a long stretch into very
// few columns, and that's all that makes it bright.
import shading { noise, smoothstep }
import vectors { Vec2 }
import ../rules/curtain { Bead, Curtain }
import ../rules/gas { Gas, last_level }
import ../rules/hem { sky_height }
import ../rules/light { Ray, full_strength, level_parts }
import ../rules/look { Look }
import ./lens { Lens, zenith }

// The Earth curves away, so even a hem that's on the horizon isn't infinitely far off. This is how
// far below the horizon, in sky units, one would have to be for that.
const horizon_dip = 900.0

// The ends of a curtain fade out over this many of its points.
const fading_points = 26.0

// Where a ray stands on the hem, and how it shines. `glow` flickers from ray to ray, and `haze`
// varies slowly. `stature` scales the ray's height.
data Foot { column: F64, elevation: F64, glow: F64, haze: F64, stature: F64, excitement: F64 }
Foot is vector

// A curtain's settings, worked out once for all of its rays.
data Style { gases: List<Gas>, gain: F64, extra_height: F64 }

fn Style.of(look: Look) -> Style {
  Style {
    gases: look.color.gases(),
    gain: F64(look.brightness) / 100.0,
    extra_height: F64(look.height - 100) / 100.0,
  }
}

// Nothing here depends on the other curtains, or on when this one was drawn.
pub fn rays_of(curtain: Curtain, lens: Lens, seconds: F64) -> List<Ray> {
  beads = curtain.beads()
  seed = F64(curtain.design.seed)
  feet = List.filled_by(
    beads.size,
    i => foot_of(beads[i], lens, shimmer(F64(i), seed, seconds), end_fade(i, beads.size)),
  )

  style = Style.of(curtain.design.look)
  var rays = List<Ray>()
  for i in 1..feet.size { add_stretch(edit rays, feet[i - 1], feet[i], style, lens) }

  rays
}

// Three sizes of pattern that drift along a curtain, each from 0 to 1.
data Shimmer { patches: F64, bundles: F64, threads: F64 }

fn shimmer(position: F64, seed: F64, seconds: F64) -> Shimmer {
  Shimmer {
    patches: pattern(position / 42.0 - seconds * 0.13, seed + seconds * 0.11),
    bundles: pattern(position / 6.5 + seconds * 0.32, seed + 40.0 + seconds * 0.35),
    threads: pattern(position / 1.7 - seconds * 0.9, seed + 80.0 + seconds * 0.6),
  }
}

fn pattern(along: F64, over_time: F64) -> F64 {
  F64(noise(shading.vec2(F32(along), F32(over_time))))
}

fn end_fade(position: Int, count: Int) -> F64 {
  from_end = F64(min(position, count - 1 - position))
  F64(smoothstep(0.0, F32(min(fading_points, F64(count) / 2.5)), F32(from_end)))
}

fn foot_of(bead: Bead, lens: Lens, shimmer: Shimmer, fade: F64) -> Foot {
  place = Vec2 { x: bead.place.x, y: bead.place.y.clamp(0.0, 1.4 * F64(sky_height)) }
  haze = fade * (0.5 + shimmer.patches) * (1.0 + 0.5 * bead.excitement)
  Foot {
    column: lens.column_of(place),
    elevation: place.y,
    glow: haze * (0.45 + 1.5 * shimmer.bundles.powi(2)) * (0.72 + 0.56 * shimmer.threads),
    haze: haze * (0.75 + 0.5 * shimmer.bundles),
    stature: 0.55 + 0.35 * shimmer.patches + 0.4 * shimmer.bundles + 0.15 * shimmer.threads,
    excitement: bead.excitement,
  }
}

// Shares the stretch of sheet between two feet among the columns that it crosses.
fn add_stretch(edit rays: List<Ray>, from: Foot, to: Foot, style: Style, lens: Lens) {
  (left, right) = if from.column <= to.column { (from, to) } else { (to, from) }
  span = max(right.column - left.column, 1e-6)
  length = span.hypot(depth_between(from, to) / lens.units_per_cell())
  columns = lens.grid().columns
  first = left.column.floor().to_int_clamped(0, columns)
  end = (left.column + span).ceil().to_int_clamped(0, columns)
  for column in first..end {
    enters = max((F64(column) - left.column) / span, 0.0)
    leaves = min((F64(column + 1) - left.column) / span, 1.0)
    foot = left + (right - left) * ((enters + leaves) / 2.0)
    for gas in style.gases {
      if ray_of(gas, foot, column, length * (leaves - enters), style, lens) is some(ray) {
        rays.push(ray)
      }
    }
  }
}

// How far a stretch runs away from the watcher. A hem keeps one altitude, so lower means further,
// and near the horizon a small drop is a long way.
fn depth_between(from: Foot, to: Foot) -> F64 {
  elevation = (from.elevation + to.elevation) / 2.0
  (to.elevation - from.elevation) * 13_000.0 / (elevation + 3000.0)
}

// `length` is how much of the sheet this ray stands for, where 1 just fills a column face-on.
fn ray_of(gas: Gas, foot: Foot, column: Int, length: F64, style: Style, lens: Lens) -> Ray? {
  brightness = match gas {
    :nitrogen => foot.glow * foot.excitement
    :green_oxygen | :low_red_oxygen | :nitrogen_ions => foot.glow
    :red_oxygen => foot.haze
  }

  strength =
    (style.gain * brightness * length * F64(full_strength)).round().to_int_clamped(0, 65_535)
  if strength == 0 { return none }

  highest = gas.bottom + (gas.top - gas.bottom) * foot.stature
  bottom = elevation_at(stretched(gas.bottom, style), foot.elevation) / lens.units_per_cell()
  top = elevation_at(stretched(highest, style), foot.elevation) / lens.units_per_cell()
  pace = F64(last_level * level_parts) / max(top - bottom, 1.0)
  first_row = bottom.ceil().to_int_clamped(0, 1 << 16)
  Ray {
    gas,
    column,
    first_row,
    end_row: top.ceil().to_int_clamped(0, 1 << 16),
    first_level: ((F64(first_row) - bottom) * pace).to_int_clamped(0, 1 << 30),
    pace: pace.to_int_clamped(0, 1 << 30),
    strength: u16(strength),
  }
}

// Scales an altitude's distance from the hem's, which is 1. At 100% nothing is even rounded.
fn stretched(altitude: F64, style: Style) -> F64 {
  altitude + (altitude - 1.0) * style.extra_height
}

// The elevation at which a ray reaches `altitude`, which is a multiple of its hem's. This is
// perspective: a distant ray looks short, and a ray of endless height would just reach the zenith.
fn elevation_at(altitude: F64, hem_elevation: F64) -> F64 {
  distance = (zenith + horizon_dip) / (hem_elevation + horizon_dip) - 1.0
  (zenith + horizon_dip) * altitude / (altitude + distance) - horizon_dip
}
