import ./grid { Cell, Grid }

// A grid with evenly spaced headings, whose weather values are 0, 1, 2 and so on.
pub fn grid_of(headings: Size, winds: Size, currents: Size, waves: Size) -> Grid {
  degrees = List.filled_by(headings, i => F64(i) * 360.0 / F64(headings))
  Grid.new(degrees, counting(winds), counting(currents), counting(waves))
}

fn counting(size: Size) -> List<F64> { List.filled_by(size, i => F64(i)) }

// Lists a grid's cells in the order of a table's bits.
pub fn cells_of(grid: Grid) -> List<Cell> {
  var cells = List<Cell>()
  for heading in 0..grid.headings.size {
    for wave in 0..grid.waves.size {
      for current in 0..grid.currents.size {
        for wind in 0..grid.winds.size { cells.push(Cell { heading, wind, current, wave }) }
      }
    }
  }

  cells
}
