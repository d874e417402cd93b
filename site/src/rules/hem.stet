// The line that a watcher draws, which becomes the bottom edge of a curtain.
//
// Places are in sky units, which don't depend on the window. x runs right from the middle of the
// view, and y runs up from the horizon.
import json { Json }
import vectors { Vec2, vec2 }

// The distance from the horizon to the top of the view.
pub const sky_height = 10_000
pub const farthest_sideways = 100_000

// The distance from one point of a hem to the next.
pub const spacing = 60

pub const fewest_points = 8
pub const most_points = 1200

// Each pass irons out more of the hand's tremble, and rounds the corners a little.
const smoothing_passes = 8

pub type Across = Int where -farthest_sideways <= it <= farthest_sideways
pub type Elevation = Int where 0 <= it <= sky_height

pub data Point { x: Across, y: Elevation }
pub Point is Json
pub Point is Ordered

// The point of the sky that's closest to a place, which may be in the lake or outside the window.
pub fn Point.near(x: F64, y: F64) -> Point { Spot.near(x, y).in_sky() }

pub fn Point.place(self) -> Vec2<F64> { vec2(F64(@x), F64(@y)) }

pub fn Point.spot(self) -> Spot { Spot { x: @x, y: @y } }

pub fn Point.squared_distance(self, other: Spot) -> Int {
  (@x - other.x) * (@x - other.x) + (@y - other.y) * (@y - other.y)
}

pub fn Point.distance(self, other: Point) -> F64 { F64(@squared_distance(other.spot())).sqrt() }

// Where the watcher is pointing. Unlike a hem's point, it may be in the lake or above the window.
pub data Spot { x: Across, y: Across }

pub fn Spot.near(x: F64, y: F64) -> Spot {
  Spot {
    x: x.round().to_int_clamped(-farthest_sideways, farthest_sideways),
    y: y.round().to_int_clamped(-farthest_sideways, farthest_sideways),
  }
}

pub fn Spot.place(self) -> Vec2<F64> { vec2(F64(@x), F64(@y)) }

pub fn Spot.in_sky(self) -> Point { Point { x: @x, y: @y.clamp(0, sky_height) } }

pub data Hem { points: List<Point> } where fewest_points <= points.size <= most_points
pub Hem is Json
pub Hem is Ordered

// The position, among the hem's points, of the one that's nearest to `target`.
pub fn Hem.nearest_position(self, target: Spot) -> Size {
  claim result < @points.size
  claim every point in @points {
    @points[result].squared_distance(target) <= point.squared_distance(target)
  }

  var nearest = 0
  for i, point in @points {
    if point.squared_distance(target) < @points[nearest].squared_distance(target) { nearest = i }
  }

  nearest
}

pub fn Hem.leftmost(self) -> Point { @points.min() else panic("a hem has points") }

// The place at a position that may lie between two of the hem's points.
pub fn Hem.place_at(self, position: F64) -> Vec2<F64> {
  before = position.to_int_clamped(0, @points.size - 2)
  @points[before].place().mix(@points[before + 1].place(), position - F64(before))
}

// A sweep of the pointer, as evenly spaced points, however fast or slowly it moved.
pub type Stroke { points: List<Point> } where 1 <= points.size <= most_points

pub fn Stroke.new(start: Point) -> Stroke { Stroke { points: [start] } }

pub fn Stroke.is_full(self) -> Bool { @points.size == most_points }

pub fn Stroke.sweep_to(edit self, target: Point) {
  while not @is_full() {
    tip = @points[@points.size - 1]
    gap = tip.distance(target)
    if gap < F64(spacing) { return }

    share = F64(spacing) / gap
    @points.push(
      Point.near(
        F64(tip.x) + F64(target.x - tip.x) * share,
        F64(tip.y) + F64(target.y - tip.y) * share,
      )
    )
  }
}

// This is none while the stroke is too short to hang a curtain from.
pub fn Stroke.hem(self) -> Hem? {
  if @points.size < fewest_points { return none }
  var points = copy @points
  for _ in 0..smoothing_passes { points = smoothed(points) }
  Hem { points }
}

// Moves each point but the two ends halfway to the middle of its neighbors.
fn smoothed(points: [Point]) -> List<Point> {
  List.filled_by(points.size, i => {
    if i == 0 or i == points.size - 1 { return points[i] }
    (before, here, after) = (points[i - 1], points[i], points[i + 1])
    Point.near(
      F64(before.x + 2 * here.x + after.x) / 4.0,
      F64(before.y + 2 * here.y + after.y) / 4.0,
    )
  })
}
