// Where a ship can turn, given a staircase's height at each of the grid's headings.

import ./grid as grids { Grid }

// An arc runs from its first heading through rising degrees to its second, across north if need be.
// Both are on the grid, and they may be the same.
pub type Sector = arc(F64, F64) | whole_circle

type Way = rising | falling

// Returns the widest arc around two neighbors that has no wide gap, and no height under `least`.
pub fn sector(grid: Grid, heights: [Size], before: Size, after: Size, least: Size) -> Sector {
  first = last_reached(grid, heights, before, :falling, least) else return :whole_circle
  last = last_reached(grid, heights, after, :rising, least) else return :whole_circle
  :arc(grid.headings[first], grid.headings[last])
}

// Returns where a turn has to stop, or none if it can go all the way around.
fn last_reached(grid: Grid, heights: [Size], start: Size, way: Way, least: Size) -> Size? {
  var at = start
  loop {
    next = step(grid, heights, at, way, least) else return at
    if next == start { return none }
    at = next
  }
}

// Returns the next heading one way, unless it's across a wide gap or its height is under `least`.
fn step(grid: Grid, heights: [Size], at: Size, way: Way, least: Size) -> Size? {
  last = heights.size - 1
  next: Size = match way {
    :rising => if at == last { 0 } else { at + 1 }
    :falling => if at == 0 { last } else { at - 1 }
  }

  is_simulated = grids.is_narrow_gap(grid, if way == :rising { at } else { next })
  if is_simulated and heights[next] >= least { next } else { none }
}
