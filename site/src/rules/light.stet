// How the light of many rays adds up.
//
// Light is counted in whole numbers, since a sum of floats depends on the order of its terms. It's
// gathered on a grid whose columns run along the rays, with row 0 at the horizon.
import ./gas { Gas, last_level }

// A ray of `full_strength` gives this much light where its gas glows most.
pub const unit = 1 << 18
pub const full_strength = 256

// A cell holds no more than this, which is thousands of times what looks white.
pub const brightest = 1 << 30

// A ray's levels are counted in these fractions, so that it can begin between two rows.
pub const level_parts = 1 << 16

pub type Line = Int where 0 <= it <= 1 << 16
pub type Parts = Int where 0 <= it <= 1 << 30

pub data Grid { columns: Line, rows: Line }

// One gas's glow in part of one column. It's at `first_level` of the gas's profile in `first_row`,
// and climbs the profile by `pace` with each row.
pub data Ray {
  gas: Gas,
  column: Line,
  first_row: Line,
  end_row: Line,
  first_level: Parts,
  pace: Parts,
  strength: u16,
}

// The rays of one curtain.
pub type Sheet = List<Ray>

// The light in each row of each column.
pub type Plane = List<List<u32>>

// All the light in the sky, by the gas that gives it. Many skies have no crimson or violet, and
// are spared the work of those planes.
pub data Light { nitrogen: Plane, green: Plane, red: Plane, crimson: Plane?, violet: Plane? }

pub fn Light.of(sheets: [Sheet], grid: Grid) -> Light {
  claim is_sum_of(result.nitrogen, sheets, :nitrogen, grid)
  claim is_sum_of(result.green, sheets, :green_oxygen, grid)
  claim is_sum_of(result.red, sheets, :red_oxygen, grid)
  claim is_sum_or_dark(result.crimson, sheets, :low_red_oxygen, grid)
  claim is_sum_or_dark(result.violet, sheets, :nitrogen_ions, grid)

  Light {
    nitrogen: gather(sheets, :nitrogen, grid),
    green: gather(sheets, :green_oxygen, grid),
    red: gather(sheets, :red_oxygen, grid),
    crimson: gather_any(sheets, :low_red_oxygen, grid),
    violet: gather_any(sheets, :nitrogen_ions, grid),
  }
}

fn Ray.glow(self, profile: [u16; 1024], row: Line) -> u32 {
  require row >= @first_row

  level = (@first_level + (row - @first_row) * @pace) / level_parts
  u32(@strength) * profile[min(level, last_level)]
}

// What this ray adds to one cell of a gas's plane.
pub spec fn Ray.light_in(self, gas: Gas, column: Line, row: Line) -> Int {
  claim result >= 0

  is_lit = @gas == gas and @column == column and @first_row <= row < @end_row
  if is_lit { Int(@glow(gas.profile(), row)) } else { 0 }
}

pub spec fn total_light(sheets: [Sheet], gas: Gas, column: Line, row: Line) -> Int {
  min(sheets.sum(sheet => sheet.sum(ray => ray.light_in(gas, column, row))), brightest)
}

// Whether each cell of the plane has the sum of the light that these sheets put there.
spec fn is_sum_of(plane: Plane, sheets: [Sheet], gas: Gas, grid: Grid) -> Bool {
  plane.size == grid.columns and every column in 0..grid.columns {
    plane[column].size == grid.rows
      and every row in 0..grid.rows { plane[column][row] == total_light(sheets, gas, column, row) }
  }
}

// The same, for a plane that's left out just when its gas has no rays.
spec fn is_sum_or_dark(plane: Plane?, sheets: [Sheet], gas: Gas, grid: Grid) -> Bool {
  match plane {
    some(lit) => count_rays(sheets, gas) > 0 and is_sum_of(lit, sheets, gas, grid)
    none => count_rays(sheets, gas) == 0
  }
}

fn count_rays(sheets: [Sheet], gas: Gas) -> Int {
  sheets.sum(sheet => sheet.count(ray => ray.gas == gas))
}

fn gather_any(sheets: [Sheet], gas: Gas, grid: Grid) -> Plane? {
  if count_rays(sheets, gas) > 0 { gather(sheets, gas, grid) } else { none }
}

pub fn gather(sheets: [Sheet], gas: Gas, grid: Grid) -> Plane {
  claim is_sum_of(result, sheets, gas, grid)

  var plane = List.filled(grid.columns, List.filled(grid.rows, u32(0)))
  for i, sheet in sheets {
    invariant is_sum_of(plane, sheets[..i], gas, grid)

    for j, ray in sheet {
      invariant is_sum_of(plane, sheets[..i] + [sheet[..j]], gas, grid)

      if ray.gas == gas and ray.column < grid.columns { ray.shine(edit plane[ray.column]) }
    }
  }

  plane
}

fn Ray.shine(self, edit cells: [u32]) {
  profile = @gas.profile()
  for row in @first_row..min(@end_row, cells.size) {
    cells[row] = u32(min(Int(cells[row]) + @glow(profile, row), brightest))
  }
}

pub proof fn order_never_matters(sheets: [Sheet], shuffled: [Sheet], grid: Grid) {
  require is_permutation(sheets, shuffled)
  claim Light.of(sheets, grid) == Light.of(shuffled, grid)
}

pub proof fn more_never_dims(sheets: [Sheet], more: Sheet, gas: Gas, column: Line, row: Line) {
  claim total_light(sheets + [more], gas, column, row) >= total_light(sheets, gas, column, row)
}
