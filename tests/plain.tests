// A slow, plain version of the index, written from the spec. It answers from the raw table, and
// shares none of the package's rounding, repair or coding.

import holdfast { Cell, Table, Weather }
import /src/helpers { is_trusted }

pub type Answer = holds_up_to(F64) | loses_position | not_simulated

// Takes a heading from 0 up to 360.
pub fn answer(results: Table, heading: F64, weather: Weather) -> Answer {
  grid = results.grid
  wind = grid.winds.find_where(value => value >= weather.wind) else return :not_simulated
  current = grid.currents.find_where(value => value >= weather.current) else return :not_simulated
  wave = grid.waves.find_where(value => value >= weather.wave) else return :not_simulated

  to_port = grid.headings.map(value => turn(value, heading))
  to_starboard = grid.headings.map(value => turn(heading, value))
  sides = [nearest(to_port), nearest(to_starboard)]
  if to_port[sides[0]] + to_starboard[sides[1]] >= 30.05 { return :not_simulated }

  for level in reverse wind..grid.winds.size {
    if sides.all(side => is_trusted(results, Cell { heading: side, wind: level, current, wave })) {
      return :holds_up_to(grid.winds[level])
    }
  }

  :loses_position
}

fn turn(from: F64, to: F64) -> F64 {
  if to >= from { to - from } else { to + 360.0 - from }
}

fn nearest(turns: [F64]) -> Size {
  turns.find_min_by(degrees => degrees) else panic("a grid has a heading")
}
