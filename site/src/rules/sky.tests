import ./gust { lifetime }
import ./samples { hem_through, level_hem }

fn sky_of(hems: [Hem]) -> Sky {
  var sky = Sky {}
  sky.hang(hems)
  sky
}

fn flick_at(x: Int, y: Int) -> Flick {
  Flick { at: Point { x, y }, rightward: 500, upward: 0, strength: 60 }
}

fn stirred_hems(sky: Sky) -> List<Hem> {
  sky.curtains.filter(curtain => not curtain.is_calm()).map(curtain => curtain.hem)
}

test "a gust reaches the nearest curtain alone, and then the sky is as it was" {
  calm = sky_of([level_hem(2000), level_hem(4000), level_hem(6000)])
  var sky = copy calm
  sky.blow(flick_at(0, 4900))
  expect stirred_hems(sky) == [level_hem(4000)]
  sky.advance(lifetime)
  expect sky == calm
}

test "nearness goes by the whole line, and not by its ends or its middle" {
  short = hem_through([(3000, 5000), (3600, 5000)])
  var sky = sky_of([short, level_hem(4000)])
  sky.blow(flick_at(3300, 4400))
  expect stirred_hems(sky) == [level_hem(4000)]
}

test "a flick midway between two curtains reaches the same one, whichever was drawn first" {
  var sky = sky_of(each([level_hem(2000), level_hem(4000)], [level_hem(4000), level_hem(2000)]))
  sky.blow(flick_at(0, 3000))
  expect stirred_hems(sky) == [level_hem(2000)]
}

test "a gust in an empty sky does nothing" {
  var sky = Sky {}
  sky.blow(flick_at(0, 3000))
  expect sky == Sky {}
}

test "a gust goes on while other curtains come and go" {
  var sky = sky_of([level_hem(2000), level_hem(4000)])
  sky.blow(flick_at(0, 4000))
  sky.hang([level_hem(4000), level_hem(6000)])
  expect stirred_hems(sky) == [level_hem(4000)]
}

test "a line that's drawn again doesn't share the first one's gust" {
  var sky = sky_of([level_hem(4000)])
  sky.blow(flick_at(0, 4000))
  sky.hang([level_hem(4000), level_hem(4000)])
  expect sky.curtains.map(curtain => curtain.gusts.size) == [1, 0]
}
