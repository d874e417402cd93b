const grid = Grid { columns: 3, rows: 4 }

// A ray that stays at one level of the green profile.
fn even_ray(column: Line, first_row: Line, end_row: Line, strength: u16) -> Ray {
  first_level = 56 * level_parts
  Ray { gas: :green_oxygen, column, first_row, end_row, first_level, pace: 0, strength }
}

expect Gas.green_oxygen.profile()[56] == 1024
expect full_strength * 1024 == unit

test "light adds up where rays overlap" {
  sheets: List<Sheet> = [[even_ray(1, 0, 3, 1)], [even_ray(1, 2, 4, 10), even_ray(2, 1, 2, 100)]]
  expect gather(sheets, :green_oxygen, grid)
    == [[0, 0, 0, 0], [1024, 1024, 11_264, 10_240], [0, 102_400, 0, 0]]
}

test "a ray lights only its own gas's plane, and only inside the grid" {
  dark: Plane = [[0, 0, 0, 0], [0, 0, 0, 0], [0, 0, 0, 0]]
  expect gather([[even_ray(1, 0, 3, 1)]], :red_oxygen, grid) == dark
  expect gather([[even_ray(3, 0, 3, 1), even_ray(0, 4, 9, 1)]], :green_oxygen, grid) == dark
}

test "a huge pile of rays stops at the brightest light, and doesn't wrap round to dark" {
  plane = gather([List.filled(100, even_ray(0, 0, 1, 65_535))], :green_oxygen, grid)
  expect plane[0][0] == brightest
}
