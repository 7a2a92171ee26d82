import random
import ./helpers { cells_of, grid_of }

test "the three ways to fill a table agree" (seed: u32) {
  grid = grid_of(headings: 3, winds: 5, currents: 2, waves: 7)
  var rng = random.new(seed)
  bits = List.filled_by(27, _ => u8(rng.below(256)))
  packed = Table.from_bits(grid, bits)

  var by_cell = Table.new(grid)
  for position, cell in cells_of(grid) {
    expect not by_cell.passes(cell)
    by_cell.set(cell, true)
    by_cell.set(cell, (bits[position / 8] >> (position % 8)) % 2 == 1)
  }

  asked = Table.filled_by(grid, (heading, weather) => {
    packed.passes(Cell {
      heading: level(heading / 120.0),
      wind: level(weather.wind),
      current: level(weather.current),
      wave: level(weather.wave),
    })
  })

  for cell in cells_of(grid) {
    expect packed.passes(cell) == by_cell.passes(cell)
      and asked.passes(cell) == by_cell.passes(cell)
  }
}

fn level(value: F64) -> Size { value.to_int(0, 99) else panic("not on the grid") }

test "bits of the wrong length are refused" {
  found = each(0, 1, 3)
  expect Table.from_bits(grid_of(1, 9, 1, 1), List.filled(found, u8(0))) fails WrongSize {
    expected: 2,
    ..,
  }
}

test "a search finds the one odd result in a long row, and stays in its own row" {
  grid = grid_of(headings: 1, winds: 131, currents: 9, waves: 1)
  wanted = each(true, false)
  var results = Table.filled_by(grid, (_, _) => not wanted)
  for cell in cells_of(grid)[131..] {
    results.set(cell, wanted)
    expect find_wind(results, Cell { ..cell, wind: 0 }, wanted) == cell.wind
    expect find_wind(results, cell, wanted) == cell.wind
    if cell.wind < 130 {
      expect find_wind(results, Cell { ..cell, wind: cell.wind + 1 }, wanted) == 131
    }

    expect find_wind(results, Cell { ..cell, wind: 0, current: cell.current - 1 }, wanted) == 131
    results.set(cell, not wanted)
  }
}
