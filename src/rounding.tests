fn rounded(wind: F64, current: F64, wave: F64) -> Levels {
  grid = Grid.new([0.0], winds: [5.0, 10.0, 20.0], currents: [0.0, 0.5], waves: [1.0, 2.0, 4.0])
  round_weather(grid, Weather { wind, current, wave })
}

test rounded {
  10.0, 0.5, 4.0                => Levels { wind: 1, current: 1, wave: 2, is_beyond_grid: false }
  10.000001, 0.000001, 1.000001 => Levels { wind: 2, current: 1, wave: 1, is_beyond_grid: false }
  0.0, -0.0, 0.0                => Levels { wind: 0, current: 0, wave: 0, is_beyond_grid: false }
  20.1, 0.0, 0.0                => Levels { wind: 2, current: 0, wave: 0, is_beyond_grid: true }
  0.0, 0.6, 0.0                 => Levels { wind: 0, current: 1, wave: 0, is_beyond_grid: true }
  0.0, 0.0, 4.1                 => Levels { wind: 0, current: 0, wave: 2, is_beyond_grid: true }
}

test "a broken reading is refused, even beside one that's beyond the grid" {
  bad = each(-0.1, F64.nan(), F64.infinity())
  expect rounded(bad, 0.0, 0.0) fails BadReading { axis: :wind }
  expect rounded(99.0, bad, 0.0) fails BadReading { axis: :current }
  expect rounded(99.0, 0.0, bad) fails BadReading { axis: :wave }
}
