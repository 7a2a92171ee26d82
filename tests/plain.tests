// A slow, plain version of the index, written from the spec. It answers from the raw table, and
// shares none of the package's rounding, repair or coding.

import holdfast { Cell, Grid, Table, Weather }
import /src/helpers { is_trusted }

pub type Answer = holds_up_to(F64) | loses_position | not_simulated

// Takes a heading from 0 up to 360.
pub fn answer(results: Table, heading: F64, weather: Weather) -> Answer {
  grid = results.grid
  wind = level_of(grid.winds, weather.wind)
  current = level_of(grid.currents, weather.current)
  wave = level_of(grid.waves, weather.wave)

  to_port = grid.headings.map(value => degrees_between(value, heading))
  to_starboard = grid.headings.map(value => degrees_between(heading, value))
  sides = [nearest(to_port), nearest(to_starboard)]
  if to_port[sides[0]] + to_starboard[sides[1]] >= 30.05 { return :not_simulated }

  for level in reverse wind..grid.winds.size {
    if sides.all(side => is_trusted(results, Cell { heading: side, wind: level, current, wave })) {
      return if is_beyond(grid, weather) { :not_simulated } else { :holds_up_to(grid.winds[level]) }
    }
  }

  :loses_position
}

pub fn is_beyond(grid: Grid, weather: Weather) -> Bool {
  grid.winds.all(wind => wind < weather.wind)
    or grid.currents.all(current => current < weather.current)
    or grid.waves.all(wave => wave < weather.wave)
}

// A reading that's beyond its axis is taken as the top value.
fn level_of(values: [F64], reading: F64) -> Size {
  values.find_where(value => value >= reading) else (values.size - 1)
}

fn degrees_between(from: F64, to: F64) -> F64 {
  if to >= from { to - from } else { to + 360.0 - from }
}

fn nearest(turns: [F64]) -> Size {
  turns.find_min_by(degrees => degrees) else panic("a grid has a heading")
}
