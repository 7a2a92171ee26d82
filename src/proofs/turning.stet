// What the proofs in turning.stet need on the way to its claims.

part of turning

spec fn can_step(headings: [F64], heights: [Size], at: Int, way: Way, least: Int) -> Bool {
  next = next_to(at, way, heights.size)
  0 <= next < heights.size
    and heights[next] >= least
    and not circle.is_wide_after(headings, if way == :rising { at } else { next })
}

// Whether a turn goes this way, by no more than a full circle.
spec fn goes(route: Route, way: Way) -> Bool {
  if way == :rising {
    0.0 <= route.degrees <= longest_span
  } else {
    -longest_span <= route.degrees <= 0.0
  }
}

// Whether a position is met in going one way from `start` to `end`.
spec fn is_passed(at: Int, start: Int, end: Int, way: Way) -> Bool {
  match way {
    :rising => is_in_run(start, end, at)
    :falling => is_in_run(end, start, at)
  }
}

// Between the ends of an open run, every heading is clear, on the grid or off it.
proof fn open_is_clear(grid: Grid, heights: [Size], first: Int, last: Int, least: Int) {
  require is_open(grid.headings, heights, first, last, least)
  claim every heading: F64 {
    if circle.is_on_arc(grid.headings[first], grid.headings[last], heading) {
      is_clear(grid.headings, heights, heading, least)
    }
  }

  grids.axis_rises(grid.headings)
}

// The same goes for the run that a walk has passed, whichever way it went.
proof fn reached_is_clear(
  grid: Grid,
  heights: [Size],
  place: Place,
  end: Int,
  way: Way,
  least: Int,
) {
  require can_reach(grid.headings, heights, start_of(place, way), end, way, least)

  spec first = if way == :rising { place.after } else { end }
  spec last = if way == :rising { end } else { place.before }
  claim every heading: F64 {
    if circle.is_on_arc(grid.headings[first], grid.headings[last], heading) {
      is_clear(grid.headings, heights, heading, least)
    }
  }

  open_is_clear(grid, heights, first, last, least)
}

// Where a turn has to stop, no heading is clear from there to the next of the grid's.
proof fn stop_is_an_end(grid: Grid, heights: [Size], at: Int, way: Way, least: Int) {
  require heights.size == grid.headings.size, 0 <= at < heights.size
  require not can_step(grid.headings, heights, at, way, least)

  spec from = if way == :rising { at } else { next_to(at, way, heights.size) }
  spec to = if way == :rising { next_to(at, way, heights.size) } else { at }
  claim every heading: F64 {
    if (if way == :rising {
      circle.is_just_after(grid.headings, grid.headings[at], heading)
    } else {
      circle.is_just_before(grid.headings, grid.headings[at], heading)
    }) {
      circle.is_between(grid.headings, from, to, heading)
        and not is_clear(grid.headings, heights, heading, least)
    }
  }

  grids.axis_rises(grid.headings)
}

// A turn is no longer than one that goes on past its end, either way.
proof fn stopping_is_shorter(grid: Grid, heading: F64, end: F64) {
  claim every target in grid.headings {
    if 0.0 <= heading < 360.0 {
      (if circle.is_on_arc(heading, target, end) { span(heading, end) <= span(heading, target) })
        and if circle.is_on_arc(target, heading, end) {
          span(end, heading) <= span(target, heading)
        }
    }
  } by {
    if 0.0 <= heading < 360.0 {
      circle.part_is_shorter(heading, end, target)
      circle.part_is_shorter(target, end, heading)
    }
  }
}

// A turn that ties with or beats one the other way does so with any longer one too.
proof fn near_tie_carries(rise: F64, fall: F64) {
  claim every longer: F64 {
    if 0.0 <= rise <= longest_span and -longest_span <= fall <= 0.0 {
      (if fall.abs() <= longer < rise.abs()
          and (is_shorter(rise, -fall) or not is_shorter(-fall, rise)) {
        rise.abs() - longer < 1e-9
      })
        and if rise.abs() <= longer < fall.abs() and not is_shorter(rise, -fall) {
          fall.abs() - longer < 1e-9
        }
    }
  }
}

// How many steps are left before a turn is back at its start.
spec fn steps_left(start: Int, at: Int, way: Way, count: Int) -> Int {
  ahead = if way == :rising { start - at } else { at - start }
  if ahead > 0 { ahead } else { ahead + count }
}
