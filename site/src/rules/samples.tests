// Hems for the other tests to hang.
import ./hem { Hem, Point, Stroke }
import ./history { Drawing }

pub fn hem_through(corners: [(Int, Int)]) -> Hem {
  points = corners.map(((x, y)) => Point { x, y })
  var stroke = Stroke(points[0])
  for point in points { stroke.sweep_to(point) }
  stroke.hem() else panic("the sample is too short for a hem")
}

// A straight hem, 9,000 units long, across the middle of the view.
pub fn level_hem(y: Int) -> Hem { hem_through([(-4500, y), (4500, y)]) }

// A drawing with a short hem at each of these heights.
pub fn drawing_of(heights: [Int]) -> Drawing {
  Drawing { hems: heights.map(y => hem_through([(0, y), (500, y)])) }
}
