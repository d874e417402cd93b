import ./samples { hem_through }

test "a straight sweep gives evenly spaced points along it" {
  hem = hem_through([(0, 3000), (600, 3000)])
  expect hem.points == List.filled_by(11, i => Point { x: i * 60, y: 3000 })
}

test "a slow sweep and a fast one give the same hem" {
  slow = hem_through(List.filled_by(101, i => (i * 6, 3000)))
  expect slow == hem_through([(0, 3000), (600, 3000)])
}

test "a corner is rounded, but the hem stays close to it and keeps its ends" {
  hem = hem_through([(0, 3000), (1200, 3000), (1200, 4200)])
  corner = Point { x: 1200, y: 3000 }
  expect hem.points.first() == Point { x: 0, y: 3000 }
  expect hem.points.last() == Point { x: 1200, y: 4200 }
  expect 30.0 < hem.points[20].distance(corner) < 80.0
}

test "a dab is too short for a hem" {
  var stroke = Stroke(Point { x: 0, y: 3000 })
  stroke.sweep_to(Point { x: 419, y: 3000 })
  expect stroke.hem() is none
  stroke.sweep_to(Point { x: 420, y: 3000 })
  expect stroke.hem() is not none
}

test "a stroke stops growing when it's full" {
  var stroke = Stroke(Point { x: -90_000, y: 3000 })
  stroke.sweep_to(Point { x: 90_000, y: 3000 })
  expect stroke.is_full()
  expect stroke.hem()?.points.size == most_points
}

expect Point.near(12.4, -500.0) == Point { x: 12, y: 0 }
expect Point.near(-1e9, 1e9) == Point { x: -farthest_sideways, y: sky_height }

test "no scribble leaves a gap in its hem" (start: Point, moves: List<Point>) {
  var stroke = Stroke(start)
  for point in moves { stroke.sweep_to(point) }
  hem = stroke.hem() else return
  for i in 1..hem.points.size { expect hem.points[i - 1].distance(hem.points[i]) < 65.0 }
}
