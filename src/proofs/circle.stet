// What the proofs about headings need on the way to their claims.

part of circle

// Rounding never makes a part of an arc longer than the whole.
pub proof fn part_is_shorter(from: F64, middle: F64, to: F64) {
  require 0.0 <= from < 360.0, 0.0 <= to < 360.0
  claim if is_on_arc(from, to, middle) {
    span(from, middle) <= span(from, to) and span(middle, to) <= span(from, to)
  }
}

// Either way round, none of the grid's headings is nearer than the neighbor on that side.
proof fn neighbors_are_nearest(grid: Grid, before: Size, after: Size, heading: F64) {
  require before < grid.headings.size, after < grid.headings.size
  claim every run in grid.headings {
    if 0.0 <= heading < 360.0 and is_between(grid.headings, before, after, heading) {
      span(grid.headings[before], heading) <= span(run, heading)
        and span(heading, grid.headings[after]) <= span(heading, run)
    }
  } by {
    if 0.0 <= heading < 360.0 {
      part_is_shorter(run, grid.headings[before], heading)
      part_is_shorter(heading, grid.headings[after], run)
    }
  }
}
