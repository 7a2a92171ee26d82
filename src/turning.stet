// Where a ship can turn, given a staircase's height at each of the grid's headings.

import ./grid as grids { Grid }

// An arc runs from its first heading through rising degrees to its second, across north if need be.
// Both are on the grid, and they may be the same.
pub type Sector = arc(F64, F64) | whole_circle

type Way = rising | falling

// Returns the widest arc around two neighbors that has no wide gap, and no height under `least`.
pub fn sector(grid: Grid, heights: [Size], before: Size, after: Size, least: Size) -> Sector {
  first = last_reached(grid, heights, before, :falling, least) else return :whole_circle
  last = last_reached(grid, heights, after, :rising, least) else return :whole_circle
  :arc(grid.headings[first], grid.headings[last])
}

// Returns the turn to the highest heading that can be reached without passing one that's lower than
// the ship's, as a position on the grid and the degrees toward rising. It's none if none is higher.
// The ship's heading is from 0 up to 360, and lies between `before` and `after`.
pub fn best_turn(
  grid: Grid,
  heights: [Size],
  before: Size,
  after: Size,
  heading: F64,
) -> (Size, F64)? {
  now = min(heights[before], heights[after])
  up = highest_reached(grid, heights, after, :rising, now)
  down = highest_reached(grid, heights, before, :falling, now)
  if heights[up] <= now and heights[down] <= now { return none }

  (rise, fall) = (span(heading, grid.headings[up]), span(grid.headings[down], heading))
  is_up_better = heights[up] > heights[down] or (heights[up] == heights[down] and rise <= fall)
  if is_up_better { (up, rise) } else { (down, -fall) }
}

// Returns the degrees from one heading, rising, to another. Across north it subtracts first, which
// is exact for a turn of up to 180°, so rounding can't part two turns that are equally long.
fn span(from: F64, to: F64) -> F64 {
  if from <= to { to - from } else { (360.0 - from) + to }
}

// Returns where a turn has to stop, or none if it can go all the way around.
fn last_reached(grid: Grid, heights: [Size], start: Size, way: Way, least: Size) -> Size? {
  var at = start
  loop {
    next = step(grid, heights, at, way, least) else return at
    if next == start { return none }
    at = next
  }
}

// Returns the first of the highest headings that a turn comes to.
fn highest_reached(grid: Grid, heights: [Size], start: Size, way: Way, least: Size) -> Size {
  var at = start, highest = start
  while step(grid, heights, at, way, least) is some(next) and next != start {
    at = next
    if heights[at] > heights[highest] { highest = at }
  }

  highest
}

// Returns the next heading one way, unless it's across a wide gap or its height is under `least`.
fn step(grid: Grid, heights: [Size], at: Size, way: Way, least: Size) -> Size? {
  last = heights.size - 1
  next: Size = match way {
    :rising => if at == last { 0 } else { at + 1 }
    :falling => if at == 0 { last } else { at - 1 }
  }

  is_simulated = grids.is_narrow_gap(grid, if way == :rising { at } else { next })
  if is_simulated and heights[next] >= least { next } else { none }
}
