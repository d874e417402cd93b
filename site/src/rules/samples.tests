// Hems for the other tests to hang.
import json
import ./curtain { Curtain }
import ./design { Design }
import ./drawing { Drawing }
import ./hem { Hem, Point, Stroke }
import ./look { Look }

pub fn hem_through(corners: [(Int, Int)]) -> Hem {
  points = corners.map(((x, y)) => Point { x, y })
  var stroke = Stroke(points[0])
  for point in points { stroke.sweep_to(point) }
  stroke.hem() else panic("the sample is too short for a hem")
}

// A straight hem, 9,000 units long, across the middle of the view.
pub fn level_hem(y: Int) -> Hem { hem_through([(-4500, y), (4500, y)]) }

pub fn curtain_with(look: Look, hem: Hem) -> Curtain {
  Curtain { design: Design { ..Design(hem), look } }
}

// A drawing with a short hem at each of these heights.
pub fn drawing_of(heights: [Int]) -> Drawing {
  Drawing { designs: heights.map(y => Design(hem_through([(0, y), (500, y)]))) }
}

// A level line, as the page used to store it.
pub fn old_hem(y: Int) -> Text {
  points = List.filled_by(200, i => json.fill(`{"x":?,"y":?}`, 60 * i - 6000, y))
  `{"points":[` + points.join(",") + "]}"
}

// What the page stored, before it had Shape, once a high line and a low one had been drawn, the
// high one erased, and the low one drawn again and undone. They're 120 and 280 pixels down a test's
// window.
pub fn old_history() -> Text {
  lines = [
    `{"hems":[LOW]}`,
    `{"place":-1,"step":{"front":0,"middle":[HIGH],"back":1}}`,
    `{"place":-2,"step":{"front":1,"middle":[],"back":0}}`,
    `{"place":1,"step":{"front":1,"middle":[LOW],"back":0}}`,
  ]

  lines.join("\n").replace("LOW", old_hem(3137)).replace("HIGH", old_hem(7059))
}
