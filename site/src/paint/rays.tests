import ../rules/hem { Hem, Point, Spot }
import ../rules/light { Plane, gather }
import ../rules/samples { curtain_with, hem_through, level_hem }
import ../rules/shift { Shift, shifted }

// A cell of this lens's grid is just under 59 sky units each way.
const small = Lens { width: 800, height: 500 }

fn light_of(hems: [Hem], gas: Gas) -> Plane {
  gather(hems.map(hem => rays_of(Curtain(hem), small, 0.0)), gas, small.grid())
}

fn column_through(plane: Plane, x: Int, y: Int) -> List<u32> {
  plane[small.column_of(Point { x, y }.place()).to_int_clamped()]
}

fn peak_elevation(cells: [u32]) -> F64 {
  F64(cells.find(cells.max() else 0) else 0) * small.units_per_cell()
}

fn lit_rows(cells: [u32]) -> Int { cells.count(cell => cell > 0) }

fn brightest_cell(plane: Plane) -> u32 { plane.filter_map(cells => cells.max()).max() else 0 }

test "green is brightest at the drawn line, red is far above it, and it's dark below" {
  green = column_through(light_of([level_hem(3000)], :green_oxygen), 1000, 3000)
  red = column_through(light_of([level_hem(3000)], :red_oxygen), 1000, 3000)
  expect 2950.0 < peak_elevation(green) < 3200.0
  expect peak_elevation(red) > 4800.0
  expect green[..48].all(cell => cell == 0) and red[..48].all(cell => cell == 0)
}

test "a calm curtain has no pink fringe" {
  expect brightest_cell(light_of([level_hem(3000)], :nitrogen)) == 0
}

test "a curtain that's lower in the sky is further off, so its rays are shorter" {
  near = column_through(light_of([level_hem(4000)], :green_oxygen), 0, 4000)
  far = column_through(light_of([level_hem(500)], :green_oxygen), 0, 500)
  expect lit_rows(near) > 2 * lit_rows(far)
}

test "rays lean in toward the zenith" {
  foot = small.column_of(Point { x: 6000, y: 0 }.place())
  expect small.column_of(Point { x: 4500, y: 7000 }.place()).is_near(foot, 1e-9)
}

test "a fold that turns edge-on is far brighter than any part that's face-on" {
  fold = hem_through([(-4500, 3000), (0, 3000), (0, 3600), (4500, 3600)])
  plane = light_of([fold], :green_oxygen)
  edge_on = column_through(plane, 0, 3300).max() else 0
  expect edge_on > 2 * brightest_cell(light_of([level_hem(3000)], :green_oxygen))
}

test "two curtains give exactly the sum of their light" {
  gas = each(Gas.green_oxygen, Gas.red_oxygen)
  (one, other) = (level_hem(3000), hem_through([(-3000, 2000), (3000, 4000)]))
  (first, second, both) =
    (light_of([one], gas), light_of([other], gas), light_of([one, other], gas))
  for column, cells in both {
    for row, cell in cells { expect cell == first[column][row] + second[column][row] }
  }
}

fn green_column(look: Look) -> List<u32> {
  sheet = rays_of(curtain_with(look, level_hem(1500)), small, 0.0)
  column_through(gather([sheet], :green_oxygen, small.grid()), 0, 1500)
}

test "brightness multiplies a curtain's light" {
  brightness = 10 * each(1..=20)
  usual = green_column(Look {}).sum(cell => F64(cell))
  light = green_column(Look { brightness }).sum(cell => F64(cell))
  expect (100.0 * light / usual).is_near(F64(brightness), 1.0)
}

test "height scales how far the rays rise from the hem" {
  height = 10 * each(5..=15)
  (usual, cells) = (green_column(Look {}), green_column(Look { height }))
  expect (100 * lit_rows(cells) / lit_rows(usual) - height).abs() <= 8
  expect 1450.0 < peak_elevation(cells) < 1700.0
}

test "a curtain that's moved takes its pattern of rays along" {
  var curtain = Curtain(level_hem(7000))
  before = rays_of(curtain, small, 3.0)

  // At this height, that's just 17 columns.
  curtain.design.hem = shifted(curtain.design.hem, Shift { rightward: 750, upward: 0 }, 9000)
  expect rays_of(curtain, small, 3.0) == before.map(ray => Ray { ..ray, column: ray.column + 17 })
}

test "the lens maps the picture's corners and horizon to the sky, and back" {
  expect small.spot_at(0.5, 0.68) == Spot { x: 0, y: 0 }
  expect small.spot_at(1.0, 0.0) == Spot { x: 11_765, y: 10_000 }
  expect small.spot_at(0.0, 1.0) == Spot { x: -11_765, y: -4706 }
  expect (small.pixel_of(small.place_of(123.0, 45.0)) - Vec2 { x: 123.0, y: 45.0 }).length() < 1e-9
}
