import ./gust { Strength }
import ./hem { Spot }
import ./samples { hem_through, level_hem }

fn flick_at(x: Int, rightward: Int, strength: Strength = 60) -> Flick {
  Flick { at: Spot { x, y: 4200 }, rightward, upward: 0, strength }
}

fn blown(hem: Hem, flick: Flick) -> Curtain {
  var curtain = Curtain(hem)
  curtain.catch_wind(flick)
  curtain
}

// How far the wind has moved the point that it has moved most.
fn largest_sway(curtain: Curtain) -> F64 {
  beads = curtain.beads()
  sways = List.filled_by(
    beads.size,
    i => (beads[i].place - curtain.design.hem.points[i].place()).length(),
  )
  sways.max() else panic("a hem has points")
}

// Where the gust is, as the mean x of the hem's points, weighted by their excitement.
fn middle_of_gust(curtain: Curtain) -> F64 {
  var moment = 0.0, total = 0.0
  for i, bead in curtain.beads() {
    moment += bead.excitement * F64(curtain.design.hem.points[i].x)
    total += bead.excitement
  }

  moment / total
}

test "curls travel the way of the flick, whichever way the hem was drawn" {
  hem = each(level_hem(4000), hem_through([(4500, 4000), (-4500, 4000)]))
  way = each(1, -1)
  curtain = blown(hem, flick_at(0, way * 500))
  early = middle_of_gust(curtain.after(500)) * F64(way)
  later = middle_of_gust(curtain.after(3000)) * F64(way)
  expect 0.0 < early < 1000.0 and later > early + 1000.0
}

test "a curl folds the hem back over itself" {
  beads = blown(level_hem(4000), flick_at(-2000, 500)).after(1500).beads()
  expect any i in 1..beads.size { beads[i].place.x < beads[i - 1].place.x }
}

test "a harder flick makes a larger curl" {
  gentle = blown(level_hem(4000), flick_at(0, 500, strength: 10)).after(1500)
  hard = blown(level_hem(4000), flick_at(0, 500, strength: 100)).after(1500)
  expect largest_sway(hard) > 1.5 * largest_sway(gentle)
}

test "a flick off the end of a hem still curls its tip" {
  expect largest_sway(blown(level_hem(4000), flick_at(9000, 500)).after(1500)) > 300.0
}

test "a gust begins and ends without a jump" (strength: Strength) {
  curtain = blown(level_hem(4000), flick_at(0, 500, strength: strength))
  expect largest_sway(curtain) == 0.0
  expect largest_sway(curtain.after(lifetime - 17)) < 1.0
}

test "a curtain settles after exactly a gust's lifetime, in steps of any size" {
  step = each(1, 16, 250, 6999)
  var curtain = blown(level_hem(4000), flick_at(0, 500)), time = 0
  while time + step < lifetime {
    curtain = curtain.after(step)
    time += step
  }

  expect not curtain.is_calm()
  expect curtain.after(lifetime - time) == Curtain(level_hem(4000))
}

test "a storm of gusts can't fling the hem away" {
  var curtain = Curtain(level_hem(4000))
  for _ in 0..40 { curtain.catch_wind(flick_at(0, 500, strength: 100)) }
  expect largest_sway(curtain.after(1500)) < 3000.0
}
