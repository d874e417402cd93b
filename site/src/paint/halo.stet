// The soft light behind the rays: the night's own, and what the air scatters from the aurora.
import shading { Rgb, rgb }
import ../rules/light { Grid }
import ./lens { Lens }
import ./pixel { Pixel, pixel_of }

const night_overhead = rgb(0.0006, 0.0012, 0.006)
const night_at_horizon = rgb(0.004, 0.014, 0.034)
const starlit_snow = rgb(0.012, 0.014, 0.02)

// The air scatters this share of the aurora's light into a halo, which is worked out on a coarse
// grid with about this many rows.
const scattering: F32 = 0.16
const halo_rows = 22

// Each patch is `scale` cells each way.
pub type Halo { scale: Int, columns: List<List<Rgb>> }

// `mean_color` gives the aurora's mean color in a square, from its middle column and row and its
// side.
pub fn Halo.of(grid: Grid, mean_color: fn(Int, Int, Int) -> Rgb) -> Halo {
  scale = grid.rows.ceil_div(halo_rows)
  var patches = List.filled_by(
    grid.columns / scale + 2,
    x => List.filled_by(grid.rows / scale + 2, y => mean_color(x * scale, y * scale, scale)),
  )

  for _ in 0..3 { patches = blurred_and_turned(blurred_and_turned(patches)) }
  for edit column in patches {
    for y in 0..column.size {
      lowness = (-3.2 * F32(y * scale) / F32(grid.rows)).exp()
      column[y] = column[y] * scattering + night_overhead.mix(night_at_horizon, lowness)
    }
  }

  Halo { scale, columns: patches }
}

// Blurs along each list, and swaps rows with columns, so that a second call blurs the other way.
fn blurred_and_turned(lines: [List<Rgb>]) -> List<List<Rgb>> {
  last = lines[0].size - 1
  List.filled_by(
    last + 1,
    i => lines.map(line => (line[max(i - 1, 0)] + line[i] + line[min(i + 1, last)]) / 3.0),
  )
}

// The halo's color in each row of one column of the fine grid.
pub fn Halo.fill_column(self, column: Int, edit colors: [Rgb]) {
  (left, right) = (@columns[column / @scale], @columns[column / @scale + 1])
  across = F32(column % @scale) / F32(@scale)
  for y in 0..colors.size.ceil_div(@scale) {
    below = between(left[y], right[y], across)
    above = between(left[y + 1], right[y + 1], across)
    for row in y * @scale..min((y + 1) * @scale, colors.size) {
      colors[row] = between(below, above, F32(row - y * @scale) / F32(@scale))
    }
  }
}

// This subtracts no light, so however it's rounded, brighter ends never give a darker color.
inline fn between(from: Rgb, to: Rgb, share: F32) -> Rgb { from * (1.0 - share) + to * share }

// The color of snow in each column of the picture. It's lit by the whole sky, and most of all by
// the part that's above it.
pub fn Halo.skylight(self, lens: Lens) -> List<Pixel> {
  overhead = @columns.map(column => mean(column))
  everywhere = mean(overhead)
  List.filled_by(lens.width, x => {
    position = F32(lens.column_of(lens.place_of(F64(x), F64(lens.horizon())))) / F32(@scale)
    left = position.to_int_clamped(0, overhead.size - 2)
    local = between(overhead[left], overhead[left + 1], position - F32(left))
    pixel_of(starlit_snow + local * 5.0 + everywhere * 5.0)
  })
}

fn mean(colors: [Rgb]) -> Rgb {
  var total = shading.black
  for color in colors { total += color }
  total / F32(colors.size)
}
