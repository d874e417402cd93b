// Hems for the other tests to hang.
import ./hem { Hem, Point, Stroke }

pub fn hem_through(corners: [(Int, Int)]) -> Hem {
  points = corners.map(((x, y)) => Point { x, y })
  var stroke = Stroke(points[0])
  for point in points { stroke.sweep_to(point) }
  stroke.hem() else panic("the sample is too short for a hem")
}

// A straight hem, 9,000 units long, across the middle of the view.
pub fn level_hem(y: Int) -> Hem { hem_through([(-4500, y), (4500, y)]) }
