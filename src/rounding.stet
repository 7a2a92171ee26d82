// Rounds the weather that's measured onto the grid, toward the harsher case.

import ./grid { Axis, BadReading, Grid, Weather, is_axis, is_beyond, is_magnitude }

// Weather as a position on each of its axes.
pub data Levels {
  wind: Size,
  current: Size,
  wave: Size,

  // Whether a reading was beyond its axis, and was taken as the top value. The levels are then
  // milder than the real weather, so they can only show that the ship loses position.
  is_beyond_grid: Bool,
}

// Returns the mildest simulated weather that's at least as harsh in every way, as far as the grid
// goes.
pub fn round_weather(grid: Grid, weather: Weather) -> Levels fails BadReading {
  claim never panics
  claim succeeds == is_readable(weather)
  claim if succeeds {
    is_rounded_up(grid.winds, grid.capped(weather).wind, result.wind)
      and is_rounded_up(grid.currents, grid.capped(weather).current, result.current)
      and is_rounded_up(grid.waves, grid.capped(weather).wave, result.wave)
      and result.is_beyond_grid == grid.is_exceeded_by(weather)
  }

  Levels {
    is_beyond_grid: is_beyond_grid(grid, weather),
    wind: round_up(grid.winds, weather.wind),
    current: round_up(grid.currents, weather.current),
    wave: round_up(grid.waves, weather.wave),
  }
}

// It checks all three readings, so a broken one fails even beside one that's beyond its axis.
pub fn is_beyond_grid(grid: Grid, weather: Weather) -> Bool fails BadReading {
  claim succeeds == is_readable(weather)
  claim if succeeds { result == grid.is_exceeded_by(weather) }

  is_wind_beyond = is_beyond_axis(:wind, grid.winds, weather.wind)
  is_current_beyond = is_beyond_axis(:current, grid.currents, weather.current)
  is_wave_beyond = is_beyond_axis(:wave, grid.waves, weather.wave)
  is_wind_beyond or is_current_beyond or is_wave_beyond
}

fn is_beyond_axis(axis: Axis, values: [F64], reading: F64) -> Bool fails BadReading {
  proved require is_axis(values)
  claim succeeds == (reading.is_finite() and reading >= 0.0)
  claim if succeeds { result == is_beyond(values, reading) }

  if 0.0 <= reading <= values[values.size - 1] { return false }
  if not is_magnitude(reading) { fail BadReading { axis } }
  true
}

// The search leaves out the top level, so a reading that's beyond the axis ends there too.
fn round_up(values: [F64], reading: F64) -> Size {
  proved require is_axis(values) and reading.is_finite()
  claim if is_beyond(values, reading) {
    result == values.size - 1
  } else {
    is_rounded_up(values, reading, result)
  }

  values[..values.size - 1].partition_point(value => value < reading)
}

pub spec fn is_readable(weather: Weather) -> Bool {
  every value in [weather.wind, weather.current, weather.wave] {
    value.is_finite() and value >= 0.0
  }
}

pub spec fn is_rounded_up(values: [F64], reading: F64, level: Int) -> Bool {
  0 <= level < values.size and reading <= values[level] and is_beyond(values[..level], reading)
}
