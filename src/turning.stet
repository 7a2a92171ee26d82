// Where a ship can turn, given a staircase's height at each of the grid's headings.

part proofs/turning

import ./circle { span }
import ./grid as grids { Grid }

// An arc runs from its first heading through rising degrees to its second, across north if need be.
// Both are on the grid, and they may be the same.
pub type Sector = arc(F64, F64) | whole_circle

type Way = rising | falling

// Whether a heading isn't in a wide gap, and the heights on both sides of it are at least `least`.
pub spec fn is_clear(headings: [F64], heights: [Size], heading: F64, least: Int) -> Bool {
  heights.size == headings.size and every from in 0..headings.size {
    every to in 0..headings.size {
      if circle.is_between(headings, from, to, heading) {
        not circle.is_in_wide_gap(headings, from, to, heading)
          and heights[from] >= least
          and heights[to] >= least
      }
    }
  }
}

// Whether the grid's positions from `first` through rising degrees to `last` have no wide gap
// between them, and no height under `least`.
pub spec fn is_open(headings: [F64], heights: [Size], first: Int, last: Int, least: Int) -> Bool {
  heights.size == headings.size
    and 0 <= first < heights.size
    and 0 <= last < heights.size
    and every at, height in heights {
      if is_in_run(first, last, at) {
        height >= least and (at == last or not circle.is_wide_after(headings, at))
      }
    }
}

spec fn is_in_run(first: Int, last: Int, at: Int) -> Bool {
  if first <= last { first <= at <= last } else { first <= at or at <= last }
}

pub spec fn is_inside(sector: Sector, heading: F64) -> Bool {
  match sector {
    :arc(from, to) => circle.is_on_arc(from, to, heading)
    :whole_circle => 0.0 <= heading < 360.0
  }
}

// Whether a heading is past an end of the sector, and short of the next of the grid's.
pub spec fn is_beside(sector: Sector, headings: [F64], heading: F64) -> Bool {
  sector is :arc(from, to)
    and (circle.is_just_before(headings, from, heading)
      or circle.is_just_after(headings, to, heading))
}

// Whether a turn takes the ship through another heading. Its own and the last one both count.
pub spec fn is_swept(heading: F64, degrees: F64, target: F64, other: F64) -> Bool {
  if degrees > 0.0 {
    circle.is_on_arc(heading, target, other)
  } else {
    circle.is_on_arc(target, heading, other)
  }
}

// Whether a turn ends higher than the ship is now, and passes nothing that's lower or in a wide
// gap.
pub spec fn is_safe_gain(
  headings: [F64],
  heights: [Size],
  before: Int,
  after: Int,
  heading: F64,
  at: Int,
  degrees: F64,
) -> Bool {
  if heights.size != headings.size { return false }
  if not (0 <= before < heights.size and 0 <= after < heights.size and 0 <= at < heights.size) {
    return false
  }

  least = min(heights[before], heights[after])
  heights[at] > least
    and if 0.0 <= heading < 360.0 and is_start(headings, heights, before, after, heading, least) {
      every other: F64 {
        if is_swept(heading, degrees, headings[at], other) {
          is_clear(headings, heights, other, least)
        }
      }
    }
}

// Whether a turn is given if a goal can be reached one way, and is no longer than the turn there.
// If it goes the other way, it may be longer by less than 10⁻⁹°.
spec fn misses_no_goal(
  turn: (Size, F64)?,
  headings: [F64],
  heights: [Size],
  is_goal: [Bool],
  before: Int,
  after: Int,
  heading: F64,
  way: Way,
) -> Bool {
  if not are_goals(headings, heights, is_goal, before, after) { return false }
  least = min(heights[before], heights[after])
  start = if way == :rising { after } else { before }
  every other, target in headings {
    if is_goal[other] and can_reach(headings, heights, start, other, way, least) {
      turn is some((_, degrees))
        and if 0.0 <= heading < 360.0
            and is_start(headings, heights, before, after, heading, least) {
              length = if way == :rising { span(heading, target) } else { span(target, heading) }
              is_other_way = if way == :rising { degrees < 0.0 } else { degrees > 0.0 }
              degrees.abs() <= length or (is_other_way and degrees.abs() - length < 1e-9)
            }
    }
  }
}

// Returns the widest arc around two neighbors that has no wide gap, and no height under `least`.
pub fn sector(grid: Grid, heights: [Size], before: Size, after: Size, least: Size) -> Sector {
  proved require is_open(grid.headings, heights, before, after, least)
  proved require after == before or after == next_to(before, :rising, heights.size)
  claim never panics
  claim if result is :arc(from, to) { grid.headings.has(from) and grid.headings.has(to) }
  claim every heading: F64 {
    if 0.0 <= heading < 360.0
        and circle.is_between(grid.headings, before, after, heading)
        and not circle.is_in_wide_gap(grid.headings, before, after, heading) {
      is_inside(result, heading)
    }
  }

  claim every heading: F64 {
    if is_inside(result, heading) { is_clear(grid.headings, heights, heading, least) }
  }

  claim every heading: F64 {
    if is_beside(result, grid.headings, heading) {
      not is_clear(grid.headings, heights, heading, least)
    }
  }

  proof grids.axis_rises(grid.headings)
  first = last_reached(grid, heights, before, :falling, least) else return :whole_circle
  last = last_reached(grid, heights, after, :rising, least) else return :whole_circle

  // Each turn stops at the first thing that bars it, so the two can't pass each other.
  prove is_open(grid.headings, heights, first, last, least)
  prove is_in_run(first, last, before) and is_in_run(first, last, after)
  prove before == after or before != last
  proof open_is_clear(grid, heights, first, last, least)
  proof stop_is_an_end(grid, heights, first, :falling, least)
  proof stop_is_an_end(grid, heights, last, :rising, least)
  :arc(grid.headings[first], grid.headings[last])
}

// Returns the turn to the highest heading that can be reached without passing one that's lower than
// the ship's, as a position on the grid and the degrees toward rising. It's none if none is higher.
// The ship's heading is from 0 up to 360, and lies between `before` and `after`.
pub fn best_turn(
  grid: Grid,
  heights: [Size],
  before: Size,
  after: Size,
  heading: F64,
) -> (Size, F64)? {
  proved require heights.size == grid.headings.size
    and before < heights.size
    and after < heights.size
  spec least = min(heights[before], heights[after])
  claim never panics
  claim if result is some((at, degrees)) {
    is_safe_gain(grid.headings, heights, before, after, heading, at, degrees)
  }

  // No heading that can be reached is higher.
  claim every other, height in heights {
    if is_open(grid.headings, heights, after, other, least)
        or is_open(grid.headings, heights, other, before, least) {
      height <= if result is some((at, _)) { heights[at] } else { least }
    }
  }

  now = min(heights[before], heights[after])
  up = highest_reached(grid, heights, after, :rising, now)
  down = highest_reached(grid, heights, before, :falling, now)
  if heights[up] <= now and heights[down] <= now { return none }

  proof grids.axis_rises(grid.headings)
  proof open_is_clear(grid, heights, after, up, now)
  proof open_is_clear(grid, heights, down, before, now)
  (rise, fall) = (span(heading, grid.headings[up]), span(grid.headings[down], heading))
  is_up_better =
    heights[up] > heights[down] or (heights[up] == heights[down] and not is_shorter(fall, rise))
  if is_up_better { (up, rise) } else { (down, -fall) }
}

// Returns the shortest turn to a heading that's marked in `is_goal`, in the form of `best_turn` and
// by the same ways. It's none if no goal can be reached.
pub fn nearest_turn(
  grid: Grid,
  heights: [Size],
  is_goal: [Bool],
  before: Size,
  after: Size,
  heading: F64,
) -> (Size, F64)? {
  proved require are_goals(grid.headings, heights, is_goal, before, after)
  claim never panics
  claim if result is some((at, degrees)) {
    is_safe_gain(grid.headings, heights, before, after, heading, at, degrees) and is_goal[at]
  }

  claim misses_no_goal(result, grid.headings, heights, is_goal, before, after, heading, :rising)
  claim misses_no_goal(result, grid.headings, heights, is_goal, before, after, heading, :falling)

  rising = turn_to_goal(grid, heights, is_goal, before, after, heading, :rising)
  falling = turn_to_goal(grid, heights, is_goal, before, after, heading, :falling)
  (up, rise) = rising else return falling
  (down, fall) = falling else return rising
  proof near_tie_carries(rise, fall)
  is_up_better =
    is_shorter(rise, -fall) or (not is_shorter(-fall, rise) and heights[up] >= heights[down])
  if is_up_better { rising } else { falling }
}

// Whether a turn is shorter than one the other way, by more than rounding. As floats, 352.8° is a
// hair nearer to 0° than 7.2° is.
fn is_shorter(length: F64, other: F64) -> Bool { other - length >= circle.angle_tolerance }

// Returns the turn to the first goal that can be reached one way.
fn turn_to_goal(
  grid: Grid,
  heights: [Size],
  is_goal: [Bool],
  before: Size,
  after: Size,
  heading: F64,
  way: Way,
) -> (Size, F64)? {
  proved require are_goals(grid.headings, heights, is_goal, before, after)
  claim never panics
  claim if result is some((at, degrees)) {
    is_safe_gain(grid.headings, heights, before, after, heading, at, degrees) and is_goal[at]
  }

  claim if 0.0 <= heading < 360.0 and result is some((_, degrees)) {
    if way == :rising { 0.0 <= degrees <= 720.0 } else { -720.0 <= degrees <= 0.0 }
  }

  claim misses_no_goal(result, grid.headings, heights, is_goal, before, after, heading, way)

  now = min(heights[before], heights[after])
  proof grids.axis_rises(grid.headings)
  match way {
    :rising => {
      at = try first_goal(grid, heights, is_goal, after, way, now)
      proof open_is_clear(grid, heights, after, at, now)
      proof stopping_is_shorter(grid, heading, grid.headings[at])
      (at, span(heading, grid.headings[at]))
    }
    :falling => {
      at = try first_goal(grid, heights, is_goal, before, way, now)
      proof open_is_clear(grid, heights, at, before, now)
      proof stopping_is_shorter(grid, heading, grid.headings[at])
      (at, -span(grid.headings[at], heading))
    }
  }
}

// Returns where a turn has to stop, or none if it can go all the way around.
fn last_reached(grid: Grid, heights: [Size], start: Size, way: Way, least: Size) -> Size? {
  proved require heights.size == grid.headings.size
    and start < heights.size
    and heights[start] >= least
  claim never panics
  claim if result is some(end) {
    can_reach(grid.headings, heights, start, end, way, least)
      and not can_step(grid.headings, heights, end, way, least)
  } else {
    every at, height in heights {
      height >= least and not circle.is_wide_after(grid.headings, at)
    }
  }

  var at = start
  loop {
    decreases steps_left(start, at, way, heights.size)

    next = step(grid, heights, at, way, least) else return at
    if next == start { return none }
    at = next
  }
}

// Returns the first of the highest headings that a turn comes to.
fn highest_reached(grid: Grid, heights: [Size], start: Size, way: Way, least: Size) -> Size {
  proved require heights.size == grid.headings.size
    and start < heights.size
    and heights[start] >= least
  claim never panics
  claim can_reach(grid.headings, heights, start, result, way, least)
  claim every other, height in heights {
    if can_reach(grid.headings, heights, start, other, way, least) { height <= heights[result] }
  }

  var at = start, highest = start
  while step(grid, heights, at, way, least) is some(next) and next != start {
    invariant can_reach(grid.headings, heights, start, at, way, least)
    invariant every other, height in heights {
      if is_passed(other, start, at, way) { height <= heights[highest] }
    }

    decreases steps_left(start, at, way, heights.size)

    at = next
    if heights[at] > heights[highest] { highest = at }
  }

  highest
}

// Returns the first goal that a turn comes to, or none if it has to stop or comes back to its
// start.
fn first_goal(
  grid: Grid,
  heights: [Size],
  is_goal: [Bool],
  start: Size,
  way: Way,
  least: Size,
) -> Size? {
  proved require heights.size == grid.headings.size
    and is_goal.size == heights.size
    and start < heights.size
    and heights[start] >= least
  claim never panics
  claim if result is some(at) {
    can_reach(grid.headings, heights, start, at, way, least) and is_goal[at]
  }

  claim every other in 0..heights.size {
    if is_goal[other] and can_reach(grid.headings, heights, start, other, way, least) {
      result is some(at) and is_passed(at, start, other, way)
    }
  }

  var at = start
  while not is_goal[at] {
    invariant every other in 0..heights.size {
      if other != at and is_passed(other, start, at, way) { not is_goal[other] }
    }

    decreases steps_left(start, at, way, heights.size)

    at = try step(grid, heights, at, way, least)
    if at == start { return none }
  }

  at
}

// Returns the next heading one way, unless it's across a wide gap or its height is under `least`.
fn step(grid: Grid, heights: [Size], at: Size, way: Way, least: Size) -> Size? {
  proved require heights.size == grid.headings.size and at < heights.size
  claim never panics
  claim (result is not none) == can_step(grid.headings, heights, at, way, least)
  claim if result is some(next) { next == next_to(at, way, heights.size) }

  last = heights.size - 1
  next: Size = match way {
    :rising => if at == last { 0 } else { at + 1 }
    :falling => if at == 0 { last } else { at - 1 }
  }

  is_simulated = circle.is_narrow_gap(grid, if way == :rising { at } else { next })
  if is_simulated and heights[next] >= least { next } else { none }
}
