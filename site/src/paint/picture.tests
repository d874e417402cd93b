import ../rules/gust { Flick }
import ../rules/hem { Point, Stroke }
import ../rules/samples { hem_through, level_hem }
import ./lens { Lens, Side }

fn small_scenery() -> Scenery { Scenery(Lens { width: 120, height: 80 }) }

fn three_curtains() -> List<Curtain> {
  var blown = Curtain { hem: level_hem(3000) }
  blown.catch_wind(Flick { at: Point { x: 0, y: 3000 }, rightward: 1, upward: 0, strength: 80 })
  [
    blown.after(1500),
    Curtain { hem: hem_through([(-5000, 1500), (2000, 4000), (-1000, 5000)]) },
    Curtain { hem: hem_through([(6000, 2000), (-3000, 2500)]) },
  ]
}

test "three crossing curtains give the same bytes in any order" {
  [a, b, c] = three_curtains() else panic("there are three")
  view = small_scenery()
  expected = paint([a, b, c], view, 12.5)
  expect paint(each([a, c, b], [b, a, c], [c, b, a], [c, a, b]), view, 12.5) == expected
  expect paint([a, b], view, 12.5) != expected
}

test "another curtain darkens no pixel of the sky, the land or the lake" {
  curtains = three_curtains()
  count = each(0..3)
  view = small_scenery()
  (before, after) = (paint(curtains[..count], view, 3.0), paint(curtains[..count + 1], view, 3.0))
  expect every i in 0..before.pixels.size { after.pixels[i] >= before.pixels[i] }
  expect after != before
}

// The green in the light that falls on the snow, at the left and at the right of the picture.
fn green_on_snow(curtains: [Curtain]) -> (u32, u32) {
  small = Lens { width: 120, height: 80 }
  sheets = curtains.map(curtain => rays_of(curtain, small, 0.0))
  skylight = Glow.of(Light.of(sheets, small.grid()), small).halo().skylight(small)
  ((skylight[20] >> 8) & 255, (skylight[100] >> 8) & 255)
}

test "a curtain lights all the snow, and most of all what's beneath it" {
  (dark, _) = green_on_snow([])
  (beneath, away) = green_on_snow([Curtain { hem: hem_through([(-10_000, 3000), (0, 3000)]) }])
  expect beneath > away + 10 and away > dark + 3
}

test "a picture of any shape is whole and opaque" {
  (width, height): (Side, Side) = each((16, 16), (17, 301), (601, 16), (97, 53))
  frame = paint(three_curtains(), Scenery(Lens { width, height }), 86_400.0)
  expect frame.pixels.size == width * height * 4
  expect frame.pixels.chunks(4).all(pixel => pixel[3] == 255)
}

test "any scribble can be painted in any wind" (corners: [Point; 4], flick: Flick, age: u16) {
  var stroke = Stroke(corners[0])
  for corner in corners { stroke.sweep_to(corner) }
  var curtain = Curtain { hem: stroke.hem() else return }
  curtain.catch_wind(flick)
  frame = paint([curtain.after(age % 7000)], Scenery(Lens { width: 24, height: 16 }), 1.0)
  expect frame.pixels.size == 24 * 16 * 4
}

type SmallSide = Int where 16 <= it <= 70

test "no size of window reads outside the grid" (width: SmallSide, height: SmallSide) {
  frame = paint([Curtain { hem: level_hem(3000) }], Scenery(Lens { width, height }), 1.0)
  expect frame.pixels.size == width * height * 4
}
