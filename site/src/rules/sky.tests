import ./drawing { Drawing }
import ./gust { lifetime }
import ./hem { Hem, Point }
import ./look { Look }
import ./samples { hem_through, level_hem }

fn designs_of(hems: [Hem]) -> List<Design> { Drawing {}.newcomers(hems) }

fn sky_of(hems: [Hem]) -> Sky {
  var sky = Sky {}
  sky.hang(designs_of(hems))
  sky
}

fn flick_at(x: Int, y: Int) -> Flick {
  Flick { at: Spot { x, y }, rightward: 500, upward: 0, strength: 60 }
}

fn stirred_hems(sky: Sky) -> List<Hem> {
  sky.curtains.filter(curtain => not curtain.is_calm()).map(curtain => curtain.design.hem)
}

test "a gust reaches the nearest curtain alone, and then the sky is as it was" {
  calm = sky_of([level_hem(2000), level_hem(4000), level_hem(6000)])
  var sky = copy calm
  sky.blow(flick_at(0, 4900))
  expect stirred_hems(sky) == [level_hem(4000)]
  sky.advance(lifetime)
  expect sky == calm
}

test "nearness goes by the whole line, and not by its ends or its middle" {
  short = hem_through([(3000, 5000), (3600, 5000)])
  var sky = sky_of([short, level_hem(4000)])
  sky.blow(flick_at(3300, 4400))
  expect stirred_hems(sky) == [level_hem(4000)]
}

test "a flick midway between two curtains reaches the same one, whichever was drawn first" {
  var sky = sky_of(each([level_hem(2000), level_hem(4000)], [level_hem(4000), level_hem(2000)]))
  sky.blow(flick_at(0, 3000))
  expect stirred_hems(sky) == [level_hem(2000)]
}

// A line from a place, and which way it runs.
type Sketch { start: Point, is_upright: Bool }
type Sketches = List<Sketch> where 1 <= it.size <= 12

fn hem_of(sketch: Sketch) -> Hem {
  (x, y) = (sketch.start.x % 9000, sketch.start.y % 9000)
  hem_through([(x, y), if sketch.is_upright { (x, y + 900) } else { (x + 900, y) }])
}

// The claims measure with the code's own function, so this has a ruler of its own.
fn plain_distance(hem: Hem, x: Int, y: Int) -> F64 {
  hem.points.map(point => F64(point.x - x).hypot(F64(point.y - y))).min() else panic("no points")
}

test "no curtain is nearer to a flick than the one that it stirs" (sketches: Sketches, at: Spot) {
  hems = sketches.map(hem_of)
  (x, y) = (at.x % 9000, at.y % 15_000)
  var sky = sky_of(hems), backward = sky_of(hems.reversed())
  sky.blow(flick_at(x, y))
  backward.blow(flick_at(x, y))
  [stirred] = stirred_hems(sky) else panic("one curtain should have been stirred")
  expect hems.all(hem => plain_distance(stirred, x, y) < plain_distance(hem, x, y) + 1e-6)
  expect stirred_hems(backward) == [stirred]
}

test "nearness is as the crow flies" {
  // These begin 600, 600, 500 and 537 away. By one axis, or by the two axes' sum or the larger of
  // them, another would win.
  hems = [(600, 4000), (0, 4600), (300, 4400), (380, 4380)].map(((x, y)) => hem_through([
    (x, y),
    (x + 900, y + 900),
  ]))
  var sky = sky_of(hems)
  sky.blow(flick_at(0, 4000))
  expect stirred_hems(sky) == [hems[2]]
}

test "two gusts each last seven seconds at 125 frames a second" {
  hems = [level_hem(2000), level_hem(4000)]
  var sky = sky_of(hems)
  sky.blow(flick_at(0, 2000))
  sky = sky.after_frames(List.filled(125, 8))
  sky.blow(flick_at(0, 4000))
  expect stirred_hems(sky.after_frames(List.filled(749, 8))) == hems
  expect stirred_hems(sky.after_frames(List.filled(750, 8))) == [level_hem(4000)]
  expect sky.after_frames(List.filled(875, 8)) == sky_of(hems)
}

test "a gust in an empty sky does nothing" {
  var sky = Sky {}
  sky.blow(flick_at(0, 3000))
  expect sky == Sky {}
}

test "a gust goes on while other curtains come and go" {
  var sky = sky_of([level_hem(2000), level_hem(4000)])
  sky.blow(flick_at(0, 4000))
  sky.hang(designs_of([level_hem(4000), level_hem(6000)]))
  expect stirred_hems(sky) == [level_hem(4000)]
}

test "a line that's drawn again doesn't share the first one's gust" {
  var sky = sky_of([level_hem(4000)])
  sky.blow(flick_at(0, 4000))
  sky.hang(designs_of([level_hem(4000), level_hem(4000)]))
  expect sky.curtains.map(curtain => curtain.gusts.size) == [1, 0]
}

test "a gust goes with a curtain that's moved, here or in another tab" {
  var sky = sky_of([level_hem(2000), level_hem(4000)])
  sky.blow(flick_at(0, 4000))
  [calm, stirred] = sky.designs() else panic("there are two")
  moved = Design { ..stirred, hem: level_hem(6000) }
  if each(false, true) { sky.reshape(moved) } else { sky.hang([moved, calm]) }
  expect stirred_hems(sky) == [level_hem(6000)] and sky.designs().has(calm)
}

// The curtains that this many presses of J or K choose, from none.
fn tour(sky: Sky, way: Way, presses: Int) -> List<Design> {
  var chosen = List<Design>()
  for _ in 0..presses {
    id = sky.neighbor(chosen.last()?.id, way)
    chosen += sky.designs().filter(design => design.id == id)
  }

  chosen
}

test "neighbors go by their leftmost points, wherever their lines begin, and wrap round" {
  left = hem_through([(5000, 3000), (-6000, 3000), (0, 5000)])
  (middle, right) = (level_hem(1000), hem_through([(-4000, 8000), (-3000, 8000)]))
  sky = sky_of([middle, right, left])
  expect tour(sky, :next, 4).map(design => design.hem) == [left, middle, right, left]
  expect tour(sky, :previous, 4).map(design => design.hem) == [right, middle, left, right]
  expect Sky {}.neighbor(none, :next) is none
}

// Curtains on one of two lines that start at the same point, so that they often tie.
type Rivals = List<(Bool, Look)> where 1 <= it.size <= 12

fn sky_of_rivals(rivals: [(Bool, Look)]) -> Sky {
  hems =
    rivals.map(((rises, _)) => hem_through([(0, 4000), (900, if rises { 5000 } else { 3000 })]))
  var sky = sky_of(hems)
  for i, (_, look) in rivals { sky.curtains[i].design.look = look }
  sky
}

test "no tie goes by the order of drawing, and a tour misses no curtain" (
  rivals: Rivals,
  way: Way,
) {
  picks = [sky_of_rivals(rivals), sky_of_rivals(rivals.reversed())].map(sky => {
    toured = tour(sky, way, rivals.size)
    expect sky.designs().all(design => toured.has(design))
    nearest = sky.designs()[sky.nearest(Spot { x: 0, y: 4000 }) else panic("there are some")]
    (toured + [nearest]).map(design => (design.hem, design.look))
  })

  expect picks[0] == picks[1]
}
