// The simulator's raw results for one failure case, at a bit for each cell.

import cursor/low_bits
import ./grid { Cell, Grid, Weather }

pub type Table { pub readonly grid: Grid, bits: List<u8> }

// The sizes are in bytes.
pub data WrongSize { expected: Size, found: Size }

WrongSize is Shown {
  fn text(self) -> Text {
    "a table on this grid takes {@expected} bytes, and not {@found}"
  }
}

// Every cell starts as a failure, so one that's never simulated is never approved.
pub fn Table.new(take grid: Grid) -> Table {
  bits = List.filled(grid.cell_count().ceil_div(8), u8(0))
  Table { grid, bits }
}

// Takes a bit for each cell, where 1 is a pass, starting from the lowest bit of each byte. Wind
// varies fastest, and then current, wave and heading. Only the last byte has spare bits.
pub fn Table.from_bits(take grid: Grid, take bits: List<u8>) -> Table fails WrongSize {
  expected = grid.cell_count().ceil_div(8)
  if bits.size != expected { fail WrongSize { expected, found: bits.size } }
  Table { grid, bits }
}

// Asks whether the ship holds its position at each of the grid's headings, in each weather.
pub fn Table.filled_by<E>(grid: Grid, holds: fn(F64, Weather) -> Bool fails E) -> Table fails E {
  var writer = low_bits.Writer.new()
  for heading in grid.headings {
    for wave in grid.waves {
      for current in grid.currents {
        for wind in grid.winds {
          writer.put(Int(holds(heading, Weather { wind, current, wave })), 1)
        }
      }
    }
  }

  Table { grid, bits: writer.finish() }
}

pub fn Table.set(edit self, cell: Cell, passes: Bool) {
  position = bit_position(@grid, cell)
  mask = u8(1) << (position % 8)
  if passes { @bits[position / 8] |= mask } else { @bits[position / 8] &= ~mask }
}

pub fn Table.passes(self, cell: Cell) -> Bool {
  position = bit_position(@grid, cell)
  (@bits[position / 8] >> (position % 8)) & 1 == 1
}

// Returns the first wind level, from the cell's upward, that has the given result. If none does, it
// returns the number of wind levels.
pub inline fn find_wind(results: Table, from: Cell, passes: Bool) -> Size {
  winds = results.grid.winds.size
  row = bit_position(results.grid, from) - from.wind

  // One load gives at least 57 bits, wherever in a byte it starts.
  for wind in from.wind..winds by 56 {
    word = low_bits.peek_at(results.bits, row + wind)
    skipped = (if passes { word } else { ~word }).trailing_zeros()
    if skipped < 56 { return min(wind + skipped, winds) }
  }

  winds
}

inline fn bit_position(grid: Grid, cell: Cell) -> Size {
  require cell.heading < grid.headings.size, cell.wind < grid.winds.size
  require cell.current < grid.currents.size, cell.wave < grid.waves.size

  row = (cell.heading * grid.waves.size + cell.wave) * grid.currents.size + cell.current
  row * grid.winds.size + cell.wind
}
