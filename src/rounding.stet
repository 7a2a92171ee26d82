// Rounds the weather that's measured onto the grid, toward the harsher case.

import ./grid { BadReading, Grid, Weather, is_axis, is_beyond, is_magnitude }

// Weather as a position on each of its axes.
pub data Levels { wind: Size, current: Size, wave: Size }

// Returns the mildest simulated weather that's at least as harsh in every way, if there is any.
pub fn round_weather(grid: Grid, weather: Weather) -> Levels? fails BadReading {
  claim succeeds == is_readable(weather)
  claim if succeeds {
    if result is some(levels) {
      is_rounded_up(grid.winds, weather.wind, levels.wind)
        and is_rounded_up(grid.currents, weather.current, levels.current)
        and is_rounded_up(grid.waves, weather.wave, levels.wave)
    } else {
      grid.is_exceeded_by(weather)
    }
  }

  if not is_magnitude(weather.wind) { fail BadReading { axis: :wind } }
  if not is_magnitude(weather.current) { fail BadReading { axis: :current } }
  if not is_magnitude(weather.wave) { fail BadReading { axis: :wave } }
  Levels {
    wind: try round_up(grid.winds, weather.wind),
    current: try round_up(grid.currents, weather.current),
    wave: try round_up(grid.waves, weather.wave),
  }
}

// Rounds like `round_weather`, but takes a reading that's beyond its axis as the top value. That's
// milder than the real weather, so it can only show that the ship loses position.
pub fn round_capped(grid: Grid, weather: Weather) -> Levels {
  proved require is_readable(weather)
  claim never panics
  claim is_rounded_up(grid.winds, grid.capped(weather).wind, result.wind)
    and is_rounded_up(grid.currents, grid.capped(weather).current, result.current)
    and is_rounded_up(grid.waves, grid.capped(weather).wave, result.wave)

  Levels {
    wind: round_up(grid.winds, weather.wind) else (grid.winds.size - 1),
    current: round_up(grid.currents, weather.current) else (grid.currents.size - 1),
    wave: round_up(grid.waves, weather.wave) else (grid.waves.size - 1),
  }
}

fn round_up(values: [F64], reading: F64) -> Size? {
  proved require is_axis(values) and reading.is_finite()
  claim if result is some(level) {
    is_rounded_up(values, reading, level)
  } else {
    is_beyond(values, reading)
  }

  level = values.partition_point(value => value < reading)
  if level < values.size { level } else { none }
}

pub spec fn is_readable(weather: Weather) -> Bool {
  every value in [weather.wind, weather.current, weather.wave] {
    value.is_finite() and value >= 0.0
  }
}

pub spec fn is_rounded_up(values: [F64], reading: F64, level: Int) -> Bool {
  0 <= level < values.size and reading <= values[level] and is_beyond(values[..level], reading)
}
