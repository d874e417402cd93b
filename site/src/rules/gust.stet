// A gust of solar wind, and the train of curls that it sends along a hem.
import shading
import vectors { Vec2, vec2 }
import ./hem { Across, Hem, Spot, sky_height }

// A gust has died away completely after this many milliseconds.
pub const lifetime = 7000

// A curl lies flat at the hem's altitude, so from the ground it looks this much shallower.
const foreshortening = 0.5

pub type Strength = Int where 1 <= it <= 100

// Which way a gust travels. `onward` is the way that the hem was drawn.
pub type Heading = onward | back

// What the watcher did: where the flick began, which way it went, and how hard.
pub data Flick { at: Spot, rightward: Across, upward: Across, strength: Strength }

// A quick, long flick is the strongest, and a tap still gives a breath of wind.
pub fn Flick.between(from: Spot, to: Spot, milliseconds: F64) -> Flick {
  claim result.at == from

  speed = (to.place() - from.place()).length() / (max(milliseconds, 0.0) + 150.0)
  Flick {
    at: from,
    rightward: (to.x - from.x) / 2,
    upward: (to.y - from.y) / 2,
    strength: (30.0 + 6.0 * speed).to_int_clamped(1, 100),
  }
}

// `start` is the position, among the hem's points, at which the gust landed.
pub data Gust { start: Size, heading: Heading, strength: Strength, age: Size = 0 }
  where age < lifetime

// How far a point of the hem has been moved, and how much the wind has brightened it.
pub data Sway { shift: Vec2<F64> = vec2(0.0, 0.0), excitement: F64 = 0.0 }

// `center` and `radius` are measured in the hem's points, and `twist` in radians.
data Curl { center: F64, radius: F64, twist: F64 }

// The gust lands on the hem's nearest point, and runs along it the way that the flick leans.
pub fn Gust.of(flick: Flick, hem: Hem) -> Gust {
  claim result.start == hem.nearest_position(flick.at)
  claim result.age == 0 and result.strength == flick.strength

  start = hem.nearest_position(flick.at)
  before = hem.points[max(start - 3, 0)]
  after = hem.points[min(start + 3, hem.points.size - 1)]
  lean = (after.x - before.x) * flick.rightward + (after.y - before.y) * flick.upward
  Gust { start, heading: if lean >= 0 { :onward } else { :back }, strength: flick.strength }
}

// Adds this gust's effect to `sways`, which has an item for each of the hem's points.
pub fn Gust.stir(self, hem: Hem, edit sways: [Sway]) {
  for rank in 0..3 { @curl(hem, rank).wind_up(hem, edit sways) }
}

// The leading curl has rank 0. Those behind it are smaller, set out later and don't get as far.
fn Gust.curl(self, hem: Hem, rank: Int) -> Curl {
  delay = F64(rank) * 0.07
  progress = max(F64(@age) / F64(lifetime) - delay, 0.0) / (1.0 - delay)
  force = F64(@strength) / 100.0

  // A hem that's low in the sky is far away, so its curls look smaller and slower.
  nearness = 0.45 + F64(hem.points[@start].y) / F64(sky_height)
  room = F64(if @heading == :onward { hem.points.size - 1 - @start } else { @start })
  reach = min((130.0 + 170.0 * force) * nearness, room) * (1.0 - 0.38 * F64(rank))
  sign = if @heading == :onward { 1.0 } else { -1.0 }

  Curl {
    center: F64(@start) + sign * reach * progress * (2.0 - progress),
    radius: (22.0 + 16.0 * force) * nearness * (1.0 - 0.2 * F64(rank)),
    twist: sign * (1.9 + 1.2 * force) * (1.0 - 0.15 * F64(rank)) * swell(progress),
  }
}

// Rises quickly from 0, and then eases back to 0 as `progress` reaches 1.
fn swell(progress: F64) -> F64 {
  rise = 1.0 - (-progress * 14.0).exp()
  rise * F64(shading.smoothstep(0.0, 0.75, F32(1.0 - progress)))
}

// Turns the hem about the curl's center, most at the middle, which winds it into a spiral.
fn Curl.wind_up(self, hem: Hem, edit sways: [Sway]) {
  pivot = hem.place_at(@center)
  first = (@center - 2.5 * @radius).to_int_clamped(0, hem.points.size)
  end = (@center + 2.5 * @radius + 1.0).to_int_clamped(0, hem.points.size)
  for i in first..end {
    away = (F64(i) - @center) / @radius
    angle = @twist * (-away.abs().powi(3)).exp()
    arm = hem.points[i].place() - pivot
    sways[i].shift += turned(arm, angle) - arm
    sways[i].excitement += angle.abs() / 4.0
  }
}

fn turned(arm: Vec2<F64>, angle: F64) -> Vec2<F64> {
  (sine, cosine) = (angle.sin(), angle.cos())
  depth = arm.y / foreshortening
  vec2(arm.x * cosine - depth * sine, (arm.x * sine + depth * cosine) * foreshortening)
}

test "a flick's strength goes by its speed" {
  (from, to) = (Spot { x: 0, y: 3000 }, Spot { x: -3000, y: 3000 })
  expect Flick.between(from, from, 80.0).strength == 30
  expect Flick.between(from, to, 850.0).strength == 48
  expect Flick.between(from, to, 150.0)
    == Flick { at: from, rightward: -1500, upward: 0, strength: 90 }
}
