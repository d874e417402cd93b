// The snowy mountains across the lake, and the forest at their feet.
import random
import shading { noise, smoothstep }
import vectors { vec2 }
import ./cutout { Cutout, Limb, Surface }
import ./lens { Lens }
import ./pixel { Pixel, share_of }

const rock: Pixel = 0xff18_0e07
const forest = Surface { color: 0xff0b_0703, snow: 8 }

// The mountains are sampled at this many distances, from their feet to behind their peaks.
const slices = 80

pub fn cut_out(lens: Lens) -> Cutout {
  var shore = Cutout(lens)
  for x in 0..lens.width { add_mountains(edit shore, x) }
  add_forest(edit shore)
  shore
}

// The ground that's seen at some elevation, and how much snow shows on it.
data Slope { elevation: F64, snow: F64 }

fn add_mountains(edit shore: Cutout, x: Int) {
  slopes = visible_slopes(shore.lens.place_of(F64(x) + 0.5, 0.0).x)
  shore.add_column(x, 0.0, slopes[slopes.size - 1].elevation, elevation => {
    above = slopes.partition_point(slope => slope.elevation < elevation)
    Surface { color: rock, snow: share_of(slopes[min(above, slopes.size - 1)].snow) }
  })
}

// Walks away from the lake, and keeps the ground that rises above all that's in front of it.
fn visible_slopes(across: F64) -> List<Slope> {
  var slopes: List<Slope> = [Slope { elevation: 0.0, snow: 0.0 }]
  for slice in 1..=slices {
    depth = F64(slice) / F64(slices)
    elevation = ground_at(across, depth)
    if elevation <= slopes[slopes.size - 1].elevation { continue }

    tilt = (ground_at(across + 60.0, depth) - elevation) / 60.0
    snowiness = F64(smoothstep(150.0, 800.0, F32(elevation)))
    slopes.push(Slope {
      elevation,
      snow: 0.14 + snowiness * (0.45 + tilt * 0.75).clamp(0.05, 0.86),
    })
  }

  slopes
}

// The range dips in the middle of the view, to leave room for low curtains.
fn ground_at(across: F64, depth: F64) -> F64 {
  var ridges = 0.0, scale = 1.0
  for _ in 0..5 {
    bump = noise(shading.vec2(F32(across / 3600.0 * scale + 31.7), F32(depth * 0.8 * scale + 4.2)))
    ridges += (1.0 - (2.0 * F64(bump) - 1.0).abs()) / scale.pow(1.25)
    scale *= 2.13
  }

  valley = 0.5 + 0.5 * F64(smoothstep(0.0, 7000.0, F32((across - 1200.0).abs())))
  (ridges * ridges * 560.0 + 300.0) * valley * depth * (2.0 - depth)
}

fn add_forest(edit shore: Cutout) {
  tree_gap = 34.0
  count = (shore.lens.half_width() / tree_gap).to_int_clamped(0, 10_000) + 2
  for tree in -count..=count {
    var rng = random.new(tree)
    across = (F64(tree) + rng.float()) * tree_gap
    grove = F64(noise(shading.vec2(F32(across / 1300.0), 0.5)))
    height = (50.0 + 210.0 * grove) * (0.55 + 0.45 * rng.float())
    shore.add_limb(
      Limb { from: vec2(across, 25.0), to: vec2(across, height), radius: 36.0, tip_radius: 0.0 },
      forest,
    )
  }
}
