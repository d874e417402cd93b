import ../rules/gust { Flick }
import ../rules/hem { Hem, Point, Spot, Stroke }
import ../rules/look { Color, Look }
import ../rules/samples { curtain_with, hem_through, level_hem }
import ./lens { Lens, Side }

fn small_scenery() -> Scenery { Scenery(Lens { width: 120, height: 80 }) }

fn three_curtains() -> List<Curtain> {
  var blown = Curtain(level_hem(3000))
  blown.catch_wind(Flick { at: Spot { x: 0, y: 3000 }, rightward: 1, upward: 0, strength: 80 })
  [
    blown.after(1500),
    Curtain(hem_through([(-5000, 1500), (2000, 4000), (-1000, 5000)])),
    Curtain(hem_through([(6000, 2000), (-3000, 2500)])),
  ]
}

test "three crossing curtains give the same bytes in any order" {
  [a, b, c] = three_curtains() else panic("there are three")
  view = small_scenery()
  expected = paint([a, b, c], view, 12.5)
  expect paint(each([a, c, b], [b, a, c], [c, b, a], [c, a, b]), view, 12.5) == expected
  expect paint([a, b], view, 12.5) != expected
}

// The page gave this checksum before curtains could be shaped.
test "curtains that haven't been shaped look exactly as they always have" {
  frame = paint(three_curtains(), Scenery(Lens { width: 400, height: 300 }), 12.5)
  var checksum = 0
  for byte in frame.pixels { checksum = (checksum * 257 + byte) % 1_000_000_007 }
  expect checksum == 203_360_387
}

test "another curtain darkens no pixel of the sky, the land or the lake" {
  curtains = three_curtains()
  count = each(0..3)
  view = small_scenery()
  (before, after) = (paint(curtains[..count], view, 3.0), paint(curtains[..count + 1], view, 3.0))
  expect every i in 0..before.pixels.size { after.pixels[i] >= before.pixels[i] }
  expect after != before
}

test "a faint curtain darkens no pixel that's far away from it" {
  set_time_limit(120s)
  (x, y, seconds) = each((-4502, 362, 2554.0), (-6257, 767, 4939.0), (2494, 3086, 5662.0))
  view = Scenery(Lens { width: 800, height: 600 })
  bright = Curtain(hem_through([(-9000, 1500), (-2000, 4000), (-5000, 5000)]))
  faint = Curtain(hem_through([(x, y), (x + 500, y)]))
  (before, after) = (paint([bright], view, seconds), paint([bright, faint], view, seconds))
  expect every i in 0..before.pixels.size { after.pixels[i] >= before.pixels[i] }
}

// A curtain in the middle of the view, in mid-gust if `age` is under seven seconds.
type Sketch { corners: [Point; 3], look: Look, flick: Flick, age: u16 }
type Sketches = List<Sketch> where it.size <= 12

fn curtain_of(sketch: Sketch) -> Curtain {
  var corners = sketch.corners.map(corner => (corner.x % 5000, Int(corner.y)))
  corners.push((6000, 3000))
  var curtain = curtain_with(sketch.look, hem_through(corners))
  curtain.catch_wind(sketch.flick)
  curtain.after(sketch.age % 9000)
}

test "no curtain darkens a pixel of any sky" (others: Sketches, another: Sketch, seconds: u16) {
  set_time_limit(120s)
  view = Scenery(Lens { width: 48, height: 32 })
  curtains = others.map(curtain_of)
  before = paint(curtains, view, F64(seconds))
  after = paint(curtains + [curtain_of(another)], view, F64(seconds))
  expect every i in 0..before.pixels.size { after.pixels[i] >= before.pixels[i] }
}

test "a brighter setting darkens no pixel" (sketch: Sketch, seconds: u16) {
  set_time_limit(120s)
  view = Scenery(Lens { width: 48, height: 32 })
  var curtain = curtain_of(sketch)
  before = paint([curtain], view, F64(seconds))
  curtain.design.look.brightness = min(sketch.look.brightness + 10, 200)
  after = paint([curtain], view, F64(seconds))
  expect every i in 0..before.pixels.size { after.pixels[i] >= before.pixels[i] }
}

// Red, green and blue, from the one that a curtain adds most of in this row to the least.
fn hue_in_row(row: Int, color: Color) -> Text {
  view = Scenery(Lens { width: 200, height: 150 })
  lit = paint([curtain_with(Look { color }, level_hem(2500))], view, 3.0).pixels
  dark = paint([], view, 3.0).pixels
  at = (row * 200 + 100) * 4
  [0, 1, 2].sorted_by(i => Int(dark[at + i]) - lit[at + i]).map(i => ["r", "g", "b"][i]).join("")
}

test "each color has its hue at the hem, high above it, and in the lake" {
  (color, low, high) = each(
    (Color.classic, "gbr", "r"),
    (Color.green, "gbr", "g"),
    (Color.crimson, "rbg", "r"),
    (Color.violet, "gbr", "br"),
  )
  expect [74, 123].map(row => hue_in_row(row, color)) == [low, low]
  expect [42, 138].all(row => hue_in_row(row, color).starts_with(high))
}

test "a curtain shines whatever its length, from the shortest to the longest" {
  length = each(hem.fewest_points, 100, 600, hem.most_points)
  corners = List.filled_by(10, i => (if i % 2 == 0 { -5000 } else { 5000 }, 3000 + 500 * i))
  curtain = Curtain(Hem { points: hem_through(corners).points[..length] })
  view = small_scenery()
  (dark, lit) = (paint([], view, 3.0).pixels, paint([curtain], view, 3.0).pixels)
  expect any i in 0..lit.size { lit[i] > Int(dark[i]) + 30 }
}

test "twelve curtains on one line each add light" {
  view = small_scenery()
  frames = List.filled_by(13, count => paint(List.filled(count, three_curtains()[1]), view, 3.0))
  for count in 1..frames.size {
    (before, after) = (frames[count - 1].pixels, frames[count].pixels)
    expect after != before and every i in 0..before.size { after[i] >= before[i] }
  }
}

test "light is white long before a cell reaches its ceiling" {
  view = small_scenery()
  grid = view.lens.grid()
  dark = Light.of([], grid)
  green = List.filled(grid.columns, List.filled(grid.rows, u32(light.brightest / 8)))
  expect compose(Light { ..dark, green }, view, 0.0).pixels[..4] == [255, 255, 255, 255]
}

// The green in the light that falls on the snow, at the left and at the right of the picture.
fn green_on_snow(curtains: [Curtain]) -> (u32, u32) {
  small = Lens { width: 120, height: 80 }
  sheets = curtains.map(curtain => rays_of(curtain, small, 0.0))
  skylight = Glow.of(Light.of(sheets, small.grid()), small).halo().skylight(small)
  ((skylight[20] >> 8) & 255, (skylight[100] >> 8) & 255)
}

test "a curtain lights all the snow, and most of all what's beneath it" {
  (dark, _) = green_on_snow([])
  (beneath, away) = green_on_snow([Curtain(hem_through([(-10_000, 3000), (0, 3000)]))])
  expect beneath > away + 10 and away > dark + 3
}

test "a picture of any shape is whole and opaque" {
  (width, height): (Side, Side) =
    each((16, 16), (17, 301), (601, 16), (97, 53), (8192, 16), (16, 8192))
  frame = paint(three_curtains(), Scenery(Lens { width, height }), 86_400.0)
  expect frame.pixels.size == width * height * 4
  expect frame.pixels.chunks(4).all(pixel => pixel[3] == 255)
}

test "any scribble can be painted in any wind" (corners: [Point; 4], flick: Flick, age: u16) {
  var stroke = Stroke(corners[0])
  for corner in corners { stroke.sweep_to(corner) }
  var curtain = Curtain(stroke.hem() else return)
  curtain.catch_wind(flick)
  frame = paint([curtain.after(age % 7000)], Scenery(Lens { width: 24, height: 16 }), 1.0)
  expect frame.pixels.size == 24 * 16 * 4
}

// A saved drawing can have been edited, so its points needn't be evenly spaced.
test "any hem that can be stored can be painted" (
  points: [Point; 8],
  look: Look,
  flick: Flick,
  age: u16,
) {
  var curtain = curtain_with(look, Hem { points })
  curtain.catch_wind(flick)
  frame = paint([curtain.after(age % 7000)], Scenery(Lens { width: 24, height: 16 }), 1.0)
  expect frame.pixels.size == 24 * 16 * 4
}

type SmallSide = Int where 16 <= it <= 70

test "no size of window reads outside the grid" (width: SmallSide, height: SmallSide) {
  frame = paint([Curtain(level_hem(3000))], Scenery(Lens { width, height }), 1.0)
  expect frame.pixels.size == width * height * 4
}
