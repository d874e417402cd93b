// Moving a hem across the sky, without bending it.
import ./hem { Across, Hem, Point, farthest_sideways, sky_height }

// How far to move, in sky units.
pub data Shift { rightward: Int, upward: Int }

// The hem, moved by as much of the shift as there's room for. The window runs from -edge to edge.
pub fn shifted(hem: Hem, wanted: Shift, edge: Across) -> Hem {
  spec dx = result.points[0].x - hem.points[0].x
  spec dy = result.points[0].y - hem.points[0].y

  // Every point moves alike, the way that was wanted and no further.
  claim has_shape_of(result, hem)
  claim min(wanted.rightward, 0) <= dx <= max(wanted.rightward, 0)
  claim min(wanted.upward, 0) <= dy <= max(wanted.upward, 0)

  // It never moves out of the window altogether, or further out.
  claim if dx > 0 {
    any point in hem.points { point.x + dx <= edge }
  }

  claim if dx < 0 {
    any point in hem.points { point.x + dx >= -edge }
  }

  // It stops short only at the horizon, the top of the sky, the window's edge or the sky's end.
  claim if dy > wanted.upward {
    any point in hem.points { point.y + dy == 0 }
  }

  claim if dy < wanted.upward {
    any point in hem.points { point.y + dy == sky_height }
  }

  claim if dx < wanted.rightward {
    (every point in hem.points { point.x + dx >= edge })
      or any point in hem.points { point.x + dx == farthest_sideways }
  }

  claim if dx > wanted.rightward {
    (every point in hem.points { point.x + dx <= -edge })
      or any point in hem.points { point.x + dx == -farthest_sideways }
  }

  Bounds { left, right, bottom, top } = bounds_of(hem)
  room_to_right = min(max(edge - left, 0), farthest_sideways - right)
  room_to_left = min(max(edge + right, 0), farthest_sideways + left)
  rightward = wanted.rightward.clamp(-room_to_left, room_to_right)
  upward = wanted.upward.clamp(-bottom, sky_height - top)
  Hem { points: hem.points.map(point => Point { x: point.x + rightward, y: point.y + upward }) }
}

pub spec fn has_shape_of(hem: Hem, other: Hem) -> Bool {
  hem.points.size == other.points.size and every i in 0..hem.points.size {
    hem.points[i].x - hem.points[0].x == other.points[i].x - other.points[0].x
      and hem.points[i].y - hem.points[0].y == other.points[i].y - other.points[0].y
  }
}

data Bounds { left: Across, right: Across, bottom: Across, top: Across }

fn bounds_of(hem: Hem) -> Bounds {
  (xs, ys) = (hem.points.map(point => point.x), hem.points.map(point => point.y))
  (some(left), some(right), some(bottom), some(top)) =
    (xs.min(), xs.max(), ys.min(), ys.max()) else panic("a hem has points")
  Bounds { left, right, bottom, top }
}
