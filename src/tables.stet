// The simulator's raw results for one failure case, at a bit for each cell.

import cursor/low_bits
import ./grid { Cell, Grid, Weather }
import ./stream

pub type Table { pub readonly grid: Grid, bits: List<u8> }
  claim @bits.size == @grid.cell_count().ceil_div(8)

// Whether the simulator's run passed, at these positions on the grid's axes.
pub spec fn Table.has_pass(self, heading: Int, wind: Int, current: Int, wave: Int) -> Bool {
  low_bits.bit_at(@bits, row_start(@grid, heading, current, wave) + wind) == 1
}

pub spec fn row_start(grid: Grid, heading: Int, current: Int, wave: Int) -> Int {
  ((heading * grid.waves.size + wave) * grid.currents.size + current) * grid.winds.size
}

// The sizes are in bytes.
pub data WrongSize { expected: Size, found: Size }

WrongSize is Shown {
  fn text(self) -> Text {
    "a table on this grid takes {@expected} bytes, and not {@found}"
  }
}

// Every cell starts as a failure, so one that's never simulated is never approved.
pub fn Table.new(take grid: Grid) -> Table {
  claim identical(result.grid, grid)
  claim every cell: Cell {
    not result.has_pass(cell.heading, cell.wind, cell.current, cell.wave)
  }

  bits = List.filled(grid.cell_count().ceil_div(8), u8(0))
  Table { grid, bits }
}

// Takes a bit for each cell, where 1 is a pass, starting from the lowest bit of each byte. Wind
// varies fastest, and then current, wave and heading. Only the last byte has spare bits.
pub fn Table.from_bits(take grid: Grid, take bits: List<u8>) -> Table fails WrongSize {
  claim succeeds == (bits.size == grid.cell_count().ceil_div(8))
  claim if succeeds { identical(result.grid, grid) and result.bits == bits }

  expected = grid.cell_count().ceil_div(8)
  if bits.size != expected { fail WrongSize { expected, found: bits.size } }
  Table { grid, bits }
}

// Asks whether the ship holds its position at each of the grid's headings, in each weather.
pub fn Table.filled_by<E>(grid: Grid, holds: fn(F64, Weather) -> Bool fails E) -> Table fails E {
  claim if succeeds {
    identical(result.grid, grid) and every cell: Cell {
      if grid.has(cell)
          and holds(grid.headings[cell.heading], grid.weather_at(cell)) returns passed {
        result.has_pass(cell.heading, cell.wind, cell.current, cell.wave) == passed
      }
    }
  }

  var writer = low_bits.Writer.new()
  for heading_at, heading in grid.headings {
    invariant writer.position() == row_start(grid, heading_at, 0, 0)

    for wave_at, wave in grid.waves {
      invariant writer.position() == row_start(grid, heading_at, 0, wave_at)

      for current_at, current in grid.currents {
        invariant writer.position() == row_start(grid, heading_at, current_at, wave_at)

        for wind_at, wind in grid.winds {
          invariant writer.position() == row_start(grid, heading_at, current_at, wave_at) + wind_at
          invariant every bits: List<u8> {
            every cell: Cell {
              if stream.starts_with(bits, writer)
                  and grid.has(cell)
                  and position_of(grid, cell) < writer.position()
                  and holds(grid.headings[cell.heading], grid.weather_at(cell)) returns passed {
                low_bits.bit_at(bits, position_of(grid, cell)) == Int(passed)
              }
            }
          }

          spec here = Cell {
            heading: heading_at,
            wind: wind_at,
            current: current_at,
            wave: wave_at,
          }

          prove every cell: Cell {
            if grid.has(cell) and cell != here {
              position_of(grid, cell) != position_of(grid, here)
            }
          } by {
            cells_are_apart(grid, cell, here)
          }

          stream.put(edit writer, Int(holds(heading, Weather { wind, current, wave })), 1)
        }
      }
    }
  }

  Table { grid, bits: stream.finish(writer) }
}

spec fn position_of(grid: Grid, cell: Cell) -> Int {
  row_start(grid, cell.heading, cell.current, cell.wave) + cell.wind
}

pub fn Table.set(edit self, cell: Cell, passes: Bool) {
  claim identical(@grid, old @grid)
  claim @has_pass(cell.heading, cell.wind, cell.current, cell.wave) == passes
  claim every other: Cell {
    if other != cell and @grid.has(other) {
      @has_pass(other.heading, other.wind, other.current, other.wave)
        == (old self).has_pass(other.heading, other.wind, other.current, other.wave)
    }
  }

  position = bit_position(@grid, cell)
  prove every other: Cell {
    if other != cell and @grid.has(other) { position_of(@grid, other) != position }
  } by {
    cells_are_apart(@grid, cell, other)
  }

  set_bit(edit @bits, position, passes)
}

inline fn set_bit(edit bits: [u8], position: Size, value: Bool) {
  require position / 8 < bits.size
  claim low_bits.bit_at(bits, position) == Int(value)
  claim every at in 0..8 * bits.size {
    at == position or low_bits.bit_at(bits, at) == low_bits.bit_at(old bits, at)
  }

  mask = u8(1) << (position % 8)
  spec before = bits[position / 8]
  if value { bits[position / 8] |= mask } else { bits[position / 8] &= ~mask }
  spec after = bits[position / 8]
  prove every i in 0..8 {
    Int(after >> i) % 2 == if i == position % 8 { Int(value) } else { Int(before >> i) % 2 }
  } by bits
}

proof fn cells_are_apart(grid: Grid, a: Cell, b: Cell) {
  require grid.has(a), grid.has(b), a != b
  claim position_of(grid, a) != position_of(grid, b)
}

pub fn Table.passes(self, cell: Cell) -> Bool {
  claim result == @has_pass(cell.heading, cell.wind, cell.current, cell.wave)

  position = bit_position(@grid, cell)
  (@bits[position / 8] >> (position % 8)) & 1 == 1
}

// Returns the first wind level, from the cell's upward, that has the given result. If none does, it
// returns the number of wind levels.
pub inline fn find_wind(results: Table, from: Cell, passes: Bool) -> Size {
  claim from.wind <= result <= results.grid.winds.size
  claim every wind in from.wind..result {
    results.has_pass(from.heading, wind, from.current, from.wave) != passes
  }

  claim if result < results.grid.winds.size {
    results.has_pass(from.heading, result, from.current, from.wave) == passes
  }

  winds = results.grid.winds.size
  row = bit_position(results.grid, from) - from.wind

  for wind in from.wind..winds by 56 {
    skipped = bits_before(results.bits, row + wind, passes)
    if skipped < 56 { return min(wind + skipped, winds) }
  }

  winds
}

// Counts the bits from `start` up to the first that has the given value. One load gives at least 57
// bits, wherever in a byte it starts, so a count of 56 or more only means that none was found.
inline fn bits_before(bits: [u8], start: Int, value: Bool) -> Int {
  claim result >= 0
  claim every at in start..start + min(result, 56) { low_bits.bit_at(bits, at) != Int(value) }
  claim if result < 56 { low_bits.bit_at(bits, start + result) == Int(value) }

  word = low_bits.peek_at(bits, start)
  prove low_bits.word_matches(word, bits, start, 0, 57)
  count = (if value { word } else { ~word }).trailing_zeros()

  count
}

inline fn bit_position(grid: Grid, cell: Cell) -> Size {
  require cell.heading < grid.headings.size, cell.wind < grid.winds.size
  require cell.current < grid.currents.size, cell.wave < grid.waves.size
  claim result == position_of(grid, cell)

  row = (cell.heading * grid.waves.size + cell.wave) * grid.currents.size + cell.current
  row * grid.winds.size + cell.wind
}
