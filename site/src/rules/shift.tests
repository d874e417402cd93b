// It runs 700 units right and 350 up from here.
fn slope_from(x: Int, y: Int) -> Hem {
  Hem { points: List.filled_by(8, i => Point { x: x + 100 * i, y: y + 50 * i }) }
}

// Where a slope that starts at this x, halfway up the sky, starts after a move.
fn start_after(x: Int, rightward: Int, upward: Int, edge: Across) -> (Int, Int) {
  moved = shifted(slope_from(x, 5000), Shift { rightward, upward }, edge)
  start = moved.points[0]
  expect moved == slope_from(start.x, start.y)
  (start.x, start.y)
}

test start_after {
  0, 300, -200, 9000     => (300, 4800)
  0, 300, -8000, 9000    => (300, 0)
  0, -300, 8000, 9000    => (-300, 9650)
  0, 20_000, 100, 9000   => (9000, 5100)
  0, -20_000, 0, 9000    => (-9700, 5000)
  12_000, 100, 100, 9000 => (12_000, 5100)
  12_000, -100, 0, 9000  => (11_900, 5000)
  -12_000, -100, 0, 9000 => (-12_000, 5000)
  0, 200_000, 0, 100_000 => (99_300, 5000)
}
