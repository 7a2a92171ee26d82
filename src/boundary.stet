// Reduces a table to the boundary between passing and failing, one heading at a time.

import ./grid { Cell }
import ./tables { Table, find_wind }

// The boundary at one heading and wave height. For each current it has a height, which is how many
// wind levels pass. The heights never rise as the current does.
pub type Staircase = List<Size>

// A pass that was treated as a failure, and a failure in milder weather that contradicts it.
pub data StrayPass { cell: Cell, milder_failure: Cell }

// Returns a heading's staircase for each wave height.
pub fn staircases_at(results: Table, heading: Size) -> List<Staircase> {
  claim is_boundary(results, heading, result)
  claim every stairs in result {
    every i in 1..stairs.size { stairs[i] <= stairs[i - 1] }
  }

  var first_failures = List<List<Size>>()
  for wave in 0..results.grid.waves.size {
    invariant first_failures.size == wave
    invariant every milder, row in first_failures {
      row.size == results.grid.currents.size
        and every current, wind in row { is_first_failure(results, heading, current, milder, wind) }
    }

    first_failures.push(List.filled_by(results.grid.currents.size, current => {
      find_wind(results, Cell { heading, wind: 0, current, wave }, passes: false)
    }))
  }

  nest(first_failures, results.grid.currents.size)
}

// The spec's rule: a run counts as a pass only if it passed, and so did each one in milder weather.
pub spec fn counts_as_pass(
  results: Table,
  heading: Int,
  wind: Int,
  current: Int,
  wave: Int,
) -> Bool {
  every milder_wave in 0..wave + 1 {
    every milder_current in 0..current + 1 {
      every milder_wind in 0..wind + 1 {
        results.has_pass(heading, milder_wind, milder_current, milder_wave)
      }
    }
  }
}

// Whether just the lowest `height` wind levels count as passes.
pub spec fn is_height(results: Table, heading: Int, current: Int, wave: Int, height: Int) -> Bool {
  0 <= height <= results.grid.winds.size
    and counts_as_pass(results, heading, height - 1, current, wave)
    and (height == results.grid.winds.size
      or not counts_as_pass(results, heading, height, current, wave))
}

spec fn is_boundary(results: Table, heading: Int, staircases: [Staircase]) -> Bool {
  staircases.size == results.grid.waves.size and every wave, stairs in staircases {
    stairs.size == results.grid.currents.size
      and every current, height in stairs { is_height(results, heading, current, wave, height) }
  }
}

spec fn is_first_failure(results: Table, heading: Int, current: Int, wave: Int, wind: Int) -> Bool {
  0 <= wind <= results.grid.winds.size
    and (every milder in 0..wind { results.has_pass(heading, milder, current, wave) })
    and (wind == results.grid.winds.size or not results.has_pass(heading, wind, current, wave))
}

// Takes the lowest failing wind level for each wave and current, and returns the highest staircases
// that have no failure under them.
fn nest(first_failures: [List<Size>], currents: Size) -> List<Staircase> {
  require every row in first_failures { row.size == currents }
  claim result.size == first_failures.size and every stairs in result { stairs.size == currents }

  // Nothing passes beyond a failure in the same or milder weather.
  claim every wave, stairs in result { is_safe(stairs, first_failures[..wave + 1]) }

  // No staircase is lower than some failure forces it to be.
  claim every wave, stairs in result { is_tight(stairs, first_failures[..wave + 1]) }

  var staircases = List<Staircase>()
  for wave, row in first_failures {
    stairs = if wave == 0 {
      highest_under(row, row)
    } else {
      highest_under(row, staircases[wave - 1])
    }

    staircases.push(stairs)
  }

  staircases
}

spec fn is_safe(stairs: [Size], rows: [List<Size>]) -> Bool {
  every current, height in stairs {
    every row in rows {
      every milder, failure in row { milder > current or height <= failure }
    }
  }
}

spec fn is_tight(stairs: [Size], rows: [List<Size>]) -> Bool {
  every current, height in stairs {
    any row in rows {
      any milder, failure in row { milder <= current and height == failure }
    }
  }
}

// Returns the highest staircase that fits under both of two limits.
fn highest_under(a: [Size], b: [Size]) -> Staircase {
  require a.size == b.size
  claim result.size == a.size
  claim every i, height in result {
    every j in 0..=i { height <= a[j] and height <= b[j] }
  }

  claim every i, height in result {
    any j in 0..=i { height == a[j] or height == b[j] }
  }

  var stairs = copy a
  for i in 0..a.size {
    stairs[i] = min(a[i], b[i])
    if i > 0 { stairs[i] = min(stairs[i], stairs[i - 1]) }
  }

  stairs
}

// Calls report for each pass that lies above a heading's staircases, in the order of a table's
// bits.
pub fn each_stray_pass<E>(
  results: Table,
  heading: Size,
  staircases: [Staircase],
  report: fn(StrayPass) fails E,
) fails E {
  proved require heading < results.grid.headings.size and is_boundary(results, heading, staircases)
  claim before tell(stray, _) {
    stray.cell.heading == heading and is_explained(results, stray)
  }

  claim if succeeds { has_told_each(results, heading, results.grid.waves.size, 0) }

  // For each current, this has the failure that holds its step down, at the latest wave height.
  var causes =
    List.filled(results.grid.currents.size, Cell { heading, wind: 0, current: 0, wave: 0 })
  for wave, stairs in staircases {
    invariant has_told_each(results, heading, wave, 0)
    invariant are_causes(causes, results, heading, staircases, wave, 0)

    for current, height in stairs {
      invariant has_told_each(results, heading, wave, current)
      invariant are_causes(causes, results, heading, staircases, wave, current)

      if height == results.grid.winds.size { continue }

      // If the cell just above a step passed, then the step's height came from the milder current,
      // or else from the milder wave, whose cause is already in place.
      edge = Cell { heading, wind: height, current, wave }
      proof height_has_a_source(results, staircases, edge)
      if not results.passes(edge) {
        causes[current] = edge
      } else if current > 0 and stairs[current - 1] == height {
        causes[current] = causes[current - 1]
      }

      each_above(results, edge, causes[current], report)
    }
  }
}

spec fn has_told_each(results: Table, heading: Int, wave: Int, current: Int) -> Bool {
  every cell: Cell {
    was_told(cell)
      == (is_stray(results, cell)
        and cell.heading == heading
        and (cell.wave < wave or (cell.wave == wave and cell.current < current)))
  }
}

// Whether each cause is a failure just above its step, in the same or milder weather. The steps are
// this wave's for the first `done` currents, and the previous wave's for the rest.
spec fn are_causes(
  causes: [Cell],
  results: Table,
  heading: Int,
  staircases: [Staircase],
  wave: Int,
  done: Int,
) -> Bool {
  causes.size == results.grid.currents.size and every current, cause in causes {
    latest = if current < done { wave } else { wave - 1 }
    if latest >= 0 and staircases[latest][current] < results.grid.winds.size {
      not results.has_pass(heading, cause.wind, cause.current, cause.wave)
        and cause.heading == heading
        and cause.wind == staircases[latest][current]
        and cause.current <= current
        and cause.wave <= latest
    }
  }
}

// If the cell just above a step passed, then one of its two milder neighbors has the same height.
proof fn height_has_a_source(results: Table, staircases: [Staircase], edge: Cell) {
  require results.grid.has(edge), is_boundary(results, edge.heading, staircases)
  require edge.wind == staircases[edge.wave][edge.current]
  claim if results.has_pass(edge.heading, edge.wind, edge.current, edge.wave) {
    (edge.current > 0 and staircases[edge.wave][edge.current - 1] == edge.wind)
      or (edge.wave > 0 and staircases[edge.wave - 1][edge.current] == edge.wind)
  }
}

// Reports the passes in one row of winds, from the cell just above its staircase upward.
inline fn each_above<E>(
  results: Table,
  edge: Cell,
  milder_failure: Cell,
  report: fn(StrayPass) fails E,
) fails E {
  claim if succeeds {
    every cell: Cell {
      was_told(cell) == passes_between(results, cell, edge, results.grid.winds.size)
    }
  }

  winds = results.grid.winds.size
  for wind in find_wind(results, edge, passes: true)..winds {
    invariant every other: Cell {
      was_told(other) == passes_between(results, other, edge, wind)
    }

    cell = Cell { ..edge, wind }
    if results.passes(cell) { tell(StrayPass { cell, milder_failure }, report) }
  }
}

spec fn passes_between(results: Table, cell: Cell, edge: Cell, end: Int) -> Bool {
  cell == Cell { ..edge, wind: cell.wind }
    and edge.wind <= cell.wind < end
    and results.has_pass(cell.heading, cell.wind, cell.current, cell.wave)
}

// Every report goes through here, so that claims can name the calls.
pub inline fn tell<E>(stray: StrayPass, report: fn(StrayPass) fails E) fails E { report(stray) }

pub spec fn was_told(cell: Cell) -> Bool {
  any tell(stray, _) returned _ { stray.cell == cell }
}

pub spec fn is_stray(results: Table, cell: Cell) -> Bool {
  results.grid.has(cell)
    and results.has_pass(cell.heading, cell.wind, cell.current, cell.wave)
    and not counts_as_pass(results, cell.heading, cell.wind, cell.current, cell.wave)
}

// Whether a report names a pass, and a run that failed at the same heading in milder weather.
pub spec fn is_explained(results: Table, stray: StrayPass) -> Bool {
  (cell, failure) = (stray.cell, stray.milder_failure)
  is_stray(results, cell)
    and not results.has_pass(failure.heading, failure.wind, failure.current, failure.wave)
    and failure.heading == cell.heading
    and failure.wind <= cell.wind
    and failure.current <= cell.current
    and failure.wave <= cell.wave
}
