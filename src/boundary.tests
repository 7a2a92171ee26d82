import ./helpers { cells_of, grid_of, is_trusted, rough_table }

type Few = Int where 1 <= it <= 5
type Flips = Int where 0 <= it <= 20

test "a failure lowers the staircases in all harsher weather" {
  expect nest([[5, 2, 4], [3, 4, 1], [5, 5, 5]], 3) == [[5, 2, 2], [3, 2, 1], [3, 2, 1]]
}

fn expect_spec_is_followed(results: Table) {
  var boundary = List<List<Staircase>>(), strays = List<StrayPass>()
  for heading in 0..results.grid.headings.size {
    boundary.push(staircases_at(results, heading))
    each_stray_pass(results, heading, boundary[heading], stray => strays.push(stray))
  }

  cells = cells_of(results.grid)
  for cell in cells {
    expect (cell.wind < boundary[cell.heading][cell.wave][cell.current])
      == is_trusted(results, cell)
  }

  overruled = cells.filter(cell => results.passes(cell) and not is_trusted(results, cell))
  expect strays.map(stray => stray.cell) == overruled
  for stray in strays {
    (cell, failure) = (stray.cell, stray.milder_failure)
    expect not results.passes(failure) and failure.heading == cell.heading
    expect failure.wind <= cell.wind
      and failure.current <= cell.current
      and failure.wave <= cell.wave
  }
}

test "just the passes beyond a failure are dropped and reported" (
  winds: Few,
  currents: Few,
  waves: Few,
  seed: u32,
  flips: Flips,
) {
  expect_spec_is_followed(rough_table(grid_of(2, winds, currents, waves), seed, flips))
}

test "every table of twelve cells" {
  grid = grid_of(headings: 1, winds: 3, currents: 2, waves: 2)
  for bits in 0..1 << 12 {
    expect_spec_is_followed(Table.from_bits(grid, [u8(bits % 256), u8(bits / 256)]))
  }
}

test "one failure can be behind the stray passes of 100,000 currents" {
  grid = grid_of(headings: 1, winds: 2, currents: 100_000, waves: 1)
  failure = Cell { heading: 0, wind: 1, current: 0, wave: 0 }
  var results = Table.filled_by(grid, (_, _) => true), strays = 0
  results.set(failure, false)
  each_stray_pass(results, 0, staircases_at(results, 0), stray => {
    expect stray.milder_failure == failure
    strays += 1
  })

  expect strays == 99_999
}
