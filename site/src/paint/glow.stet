// Colors the gathered light, and spreads it over the sky.
import math
import shading { Rgb, rgb }
import ../rules/gas { Gas }
import ../rules/light { Grid, Light, Plane, unit }
import ./halo { Halo }
import ./lens { Lens, cell_size, narrowing }
import ./pixel { Pixel, blend, blend_rows, pixel_of, share_of }

const nitrogen_color = rgb(0.4, 0.02, 0.34)
const green_color = rgb(0.05, 0.58, 0.145)
const red_color = rgb(0.066, 0.003, 0.016)
const crimson_color = rgb(0.56, 0.014, 0.042)
const violet_color = rgb(0.085, 0.014, 0.24)

// One gas's light in each row of each column, where 1 is a plain curtain at its brightest.
type Layer = List<List<F32>>

// The light of a gas that only some skies have.
data Tint { color: Rgb, layer: Layer }

pub data Glow { grid: Grid, nitrogen: Layer, green: Layer, red: Layer, tints: List<Tint> }

pub fn Glow.of(light: Light, lens: Lens) -> Glow {
  var tints = List<Tint>()
  if light.crimson is some(plane) {
    tints.push(Tint { color: crimson_color, layer: layer_of(plane, :low_red_oxygen, lens) })
  }

  if light.violet is some(plane) {
    tints.push(Tint { color: violet_color, layer: layer_of(plane, :nitrogen_ions, lens) })
  }

  Glow {
    grid: lens.grid(),
    nitrogen: layer_of(light.nitrogen, :nitrogen, lens),
    green: layer_of(light.green, :green_oxygen, lens),
    red: layer_of(light.red, :red_oxygen, lens),
    tints,
  }
}

// Lets a gas's light seep sideways, first to the right and then to the left.
fn layer_of(plane: Plane, gas: Gas, lens: Lens) -> Layer {
  seepage = F32((-lens.units_per_cell() / gas.drift).exp())
  var layer = plane.map(cells => cells.map(cell => F32(cell) / F32(unit)))
  for x in 1..layer.size { seep(edit layer[x - 1], edit layer[x], seepage) }
  for x in reverse 1..layer.size { seep(edit layer[x], edit layer[x - 1], seepage) }
  layer
}

simd fn seep(edit from: [F32], edit into: [F32], share: F32) {
  require from.size == into.size

  // The tiny term keeps a long tail from becoming so small that the processor slows down on it.
  for y in 0..into.size { into[y] = into[y] * (1.0 - share) + from[y] * share + 1e-12 }
}

pub fn Glow.halo(self) -> Halo {
  Halo.of(@grid, (column, row, side) => @mean_color(column, row, side))
}

// The mean color of the square of cells around this one.
fn Glow.mean_color(self, column: Int, row: Int, side: Int) -> Rgb {
  (left, bottom) = (column - side / 2, row - side / 2)
  first_row = bottom.clamp(0, @grid.rows)
  end_row = (bottom + side).clamp(first_row, @grid.rows)
  var color = shading.black
  for x in max(left, 0)..min(left + side, @grid.columns) {
    color += color_of(
      math.sum(@nitrogen[x][first_row..end_row]),
      math.sum(@green[x][first_row..end_row]),
      math.sum(@red[x][first_row..end_row]),
    )
    for tint in @tints {
      color += tint.color * math.sum(tint.layer[x][first_row..end_row])
    }
  }

  color / F32(side * side)
}

fn color_of(nitrogen: F32, green: F32, red: F32) -> Rgb {
  nitrogen_color * nitrogen + green_color * green + red_color * red
}

// A pixel for each cell, row by row from the horizon.
fn Glow.shade(self, halo: Halo) -> List<Pixel> {
  var cells = List<Pixel>.filled(@grid.columns * @grid.rows, 0)
  var backdrop = List.filled(@grid.rows, shading.black)
  var column = List<Pixel>.filled(@grid.rows, 0)
  for x in 0..@grid.columns {
    halo.fill_column(x, edit backdrop)
    for tint in @tints { add_tint(tint.color, tint.layer[x], edit backdrop) }
    shade_column(@nitrogen[x], @green[x], @red[x], backdrop, edit column)
    for y, pixel in column { cells[y * @grid.columns + x] = pixel }
  }

  cells
}

simd fn add_tint(color: Rgb, amounts: [F32], edit into: [Rgb]) {
  require amounts.size == into.size

  for y in 0..into.size { into[y] += color * amounts[y] }
}

simd fn shade_column(
  nitrogen: [F32],
  green: [F32],
  red: [F32],
  backdrop: [Rgb],
  edit into: [Pixel],
) {
  require nitrogen.size == into.size, green.size == into.size, red.size == into.size
  require backdrop.size == into.size

  for y in 0..into.size {
    into[y] = pixel_of(color_of(nitrogen[y], green[y], red[y]) + backdrop[y])
  }
}

// Paints each row of `pixels` that's above the horizon, drawing the grid's fan together as it
// rises.
pub fn Glow.paint(self, halo: Halo, lens: Lens, edit pixels: [Pixel]) {
  cells = @shade(halo)
  columns = @grid.columns
  var line = List<Pixel>.filled(columns, 0)
  for y in 0..lens.horizon() {
    left_edge = lens.place_of(0.5, F64(y) + 0.5)
    row = left_edge.y / lens.units_per_cell()
    below = row.to_int_clamped(0, @grid.rows - 2) * columns
    share = share_of(row - row.floor())
    blend_rows(cells[below..][..columns], cells[below + columns..][..columns], share, edit line)

    step = 1.0 / narrowing(left_edge.y) / F64(cell_size)
    stretch(
      line,
      lens.column_of(left_edge) - 0.5,
      step,
      edit pixels[y * lens.width..][..lens.width],
    )
  }
}

// Fills `row` with samples of `line`, which begin at `start` and are `step` apart.
fn stretch(line: [Pixel], start: F64, step: F64, edit row: [Pixel]) {
  var position = (start * 65_536.0).to_int_clamped(0, 1 << 40)
  stride = (step * 65_536.0).to_int_clamped(0, 1 << 20)
  for edit pixel in row {
    pixel = blend(line[position >> 16], line[(position >> 16) + 1], u32((position >> 8) & 255))
    position += stride
  }
}
