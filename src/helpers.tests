import random
import ./grid { Cell, Grid }
import ./tables { Table }

// A grid with evenly spaced headings, whose weather values are 0, 1, 2 and so on.
pub fn grid_of(headings: Size, winds: Size, currents: Size, waves: Size) -> Grid {
  degrees = List.filled_by(headings, i => F64(i) * 360.0 / F64(headings))
  Grid.new(degrees, spaced(winds, 1.0), spaced(currents, 1.0), spaced(waves, 1.0))
}

pub fn spaced(count: Size, step: F64) -> List<F64> { List.filled_by(count, i => F64(i) * step) }

// Lists a grid's cells in the order of a table's bits.
pub fn cells_of(grid: Grid) -> List<Cell> {
  var cells = List<Cell>()
  for heading in 0..grid.headings.size {
    for wave in 0..grid.waves.size {
      for current in 0..grid.currents.size {
        for wind in 0..grid.winds.size { cells.push(Cell { heading, wind, current, wave }) }
      }
    }
  }

  cells
}

// A table with a sloping boundary that wanders with the heading, and with some results flipped.
pub fn rough_table(grid: Grid, seed: u32, flips: Size) -> Table {
  var rng = random.new(seed), results = Table.new(grid)
  cells = cells_of(grid)
  (per_current, per_wave) = (rng.below(4), rng.below(4))
  var thrust = rng.below(2 * grid.winds.size + 6), heading = 0
  for cell in cells {
    if cell.heading > heading {
      heading = cell.heading
      thrust += rng.below(5) - 2
    }

    results.set(cell, 2 * cell.wind + per_current * cell.current + per_wave * cell.wave < thrust)
  }

  for _ in 0..flips {
    cell = cells[rng.below(cells.size)]
    results.set(cell, not results.passes(cell))
  }

  results
}

// The spec's rule, worked the slow way: a cell counts as a pass only if nothing milder failed.
pub fn is_trusted(results: Table, cell: Cell) -> Bool {
  for wind in 0..=cell.wind {
    for current in 0..=cell.current {
      for wave in 0..=cell.wave {
        if not results.passes(Cell { heading: cell.heading, wind, current, wave }) { return false }
      }
    }
  }

  true
}
