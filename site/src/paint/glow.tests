// A float that's rounded down shows in only one pixel of many millions, so these compare the floats
// themselves, and add the least light that there can be.
import random

const view = Lens { width: 96, height: 200 }

fn mottled_light(seed: Int) -> Light {
  var rng = random.new(seed)
  grid = view.grid()
  planes = List.filled_by(
    5,
    _ => List.filled_by(grid.columns, _ => List.filled_by(grid.rows, _ => u32(rng.below(unit)))),
  )

  Light {
    nitrogen: planes[0],
    green: planes[1],
    red: planes[2],
    crimson: planes[3],
    violet: planes[4],
  }
}

// The color of each cell of the sky, just before it's rounded to a pixel.
fn colors_of(light: Light) -> List<Rgb> {
  glow = Glow.of(light, view)
  halo = glow.halo()
  var colors = List<Rgb>(), backdrop = List.filled(glow.grid.rows, shading.black)
  for x in 0..glow.grid.columns {
    halo.fill_column(x, edit backdrop)
    for tint in glow.tints { add_tint(tint.color, tint.layer[x], edit backdrop) }
    for y, behind in backdrop {
      colors += [behind, color_of(glow.nitrogen[x][y], glow.green[x][y], glow.red[x][y]) + behind]
    }
  }

  colors
}

test "a trace of light in any cell lowers no color" (seed: u16, x: u8, y: u8, more: u8) {
  var light = mottled_light(seed)
  before = colors_of(light)
  (column, row) = (x % view.grid().columns, y % view.grid().rows)
  if each(false, true) and edit light.violet is some(violet) {
    violet[column][row] += more
  } else {
    light.green[column][row] += more
  }

  for i, color in colors_of(light) {
    expect color.r >= before[i].r and color.g >= before[i].g and color.b >= before[i].b
  }
}

test "the very next amount of light never gives a darker pixel" {
  set_time_limit(120s)
  var darkest: u32 = 0

  // These run from black to white.
  for bits in F32(1e-7).bits()..F32(100.0).bits() by 101 {
    light = F32.from_bits(bits)
    pixel = pixel_of(rgb(light, F32.from_bits(bits + 1), 0.0))
    expect (pixel >> 8) & 255 >= pixel & 255 >= darkest
    darkest = pixel & 255
  }

  expect darkest == 255
}
