// Where a ship can turn, given a staircase's height at each of the grid's headings.

part turning_terms, proofs/turning

import ./circle { Place, longest_span, span }
import ./grid as grids { Grid }

// An arc runs from its first heading through rising degrees to its second, across north if need be.
// Both are on the grid, and they may be the same.
pub type Sector = arc(F64, F64) | whole_circle

// A turn from the ship's place to a position on the grid. The degrees are positive toward rising.
pub data Route { end: Size, degrees: F64 }

type Way = rising | falling

// Returns the widest arc around the ship that has no wide gap, and no height under `least`.
pub fn sector(grid: Grid, heights: [Size], place: Place, least: Size) -> Sector {
  proved require is_open(grid.headings, heights, place.before, place.after, least)
  proved require place.after == place.before
    or place.after == next_to(place.before, :rising, heights.size)
  claim never panics
  claim if result is :arc(from, to) { grid.headings.has(from) and grid.headings.has(to) }
  claim every heading: F64 {
    if circle.is_place(grid.headings, Place { ..place, heading }) { is_inside(result, heading) }
  }

  claim every heading: F64 {
    if is_inside(result, heading) { is_clear(grid.headings, heights, heading, least) }
  }

  claim every heading: F64 {
    if is_beside(result, grid.headings, heading) {
      not is_clear(grid.headings, heights, heading, least)
    }
  }

  proof grids.axis_rises(grid.headings)
  falling = walk(grid, heights, place, :falling, least, stops_at: _ => false)
  if falling.is_whole_circle { return :whole_circle }
  rising = walk(grid, heights, place, :rising, least, stops_at: _ => false)
  (first, last) = (falling.end, rising.end)

  // Each walk stops at the first thing that bars it, so the two can't pass each other.
  prove is_open(grid.headings, heights, first, last, least)
  prove is_in_run(first, last, place.before) and is_in_run(first, last, place.after)
  prove place.before == place.after or place.before != last
  proof open_is_clear(grid, heights, first, last, least)
  proof stop_is_an_end(grid, heights, first, :falling, least)
  proof stop_is_an_end(grid, heights, last, :rising, least)
  :arc(grid.headings[first], grid.headings[last])
}

// Returns the turn to the highest heading that can be reached without passing one that's lower than
// the ship's. It's none if none is higher.
pub fn best_turn(grid: Grid, heights: [Size], place: Place) -> Route? {
  proved require are_heights(grid.headings, heights, place)
  claim never panics
  claim if result is some(route) { is_safe_gain(grid.headings, heights, place, route) }
  claim misses_none_higher(result, grid.headings, heights, place, :rising)
  claim misses_none_higher(result, grid.headings, heights, place, :falling)

  rising = turn_to_highest(grid, heights, place, :rising)
  falling = turn_to_highest(grid, heights, place, :falling)
  better_turn(heights, rising, falling, prefer: :higher)
}

// Returns the shortest turn to a heading that's marked in `is_goal`, without passing one that's
// lower than the ship's. It's none if no goal can be reached.
pub fn nearest_turn(grid: Grid, heights: [Size], is_goal: [Bool], place: Place) -> Route? {
  proved require are_goals(grid.headings, heights, is_goal, place)
  claim never panics
  claim if result is some(route) {
    is_safe_gain(grid.headings, heights, place, route) and is_goal[route.end]
  }

  claim misses_no_goal(result, grid.headings, heights, is_goal, place, :rising)
  claim misses_no_goal(result, grid.headings, heights, is_goal, place, :falling)

  rising = turn_to_goal(grid, heights, is_goal, place, :rising)
  falling = turn_to_goal(grid, heights, is_goal, place, :falling)
  better_turn(heights, rising, falling, prefer: :shorter)
}

type Preference = higher | shorter

// Chooses between a turn each way. If they tie on what's preferred, the other measure decides, and
// if they tie on both, the one toward rising degrees wins.
fn better_turn(heights: [Size], rising: Route?, falling: Route?, prefer: Preference) -> Route? {
  up = rising else return falling
  down = falling else return rising
  (rise, fall) = (up.degrees, -down.degrees)
  proof near_tie_carries(up.degrees, down.degrees)
  are_as_long = not is_shorter(rise, fall) and not is_shorter(fall, rise)
  if heights[up.end] != heights[down.end] and (prefer == :higher or are_as_long) {
    return if heights[up.end] > heights[down.end] { up } else { down }
  }

  if is_shorter(fall, rise) { down } else { up }
}

// Whether a turn is shorter than one the other way, by more than rounding. As floats, 352.8° is a
// hair nearer to 0° than 7.2° is.
fn is_shorter(length: F64, other: F64) -> Bool { other - length >= circle.angle_tolerance }

// Returns the turn to the first of the highest headings one way, if it's higher than the ship's.
fn turn_to_highest(grid: Grid, heights: [Size], place: Place, way: Way) -> Route? {
  proved require are_heights(grid.headings, heights, place)
  claim never panics
  claim if result is some(route) { is_safe_gain(grid.headings, heights, place, route) }
  claim misses_none_higher(result, grid.headings, heights, place, way)

  now = height_at(heights, place)
  end = walk(grid, heights, place, way, now, stops_at: _ => false).highest
  proof grids.axis_rises(grid.headings)
  proof reached_is_clear(grid, heights, place, end, way, now)
  if heights[end] > now { route_to(grid, place, end, way) } else { none }
}

// Returns the turn to the first goal that can be reached one way.
fn turn_to_goal(grid: Grid, heights: [Size], is_goal: [Bool], place: Place, way: Way) -> Route? {
  proved require are_goals(grid.headings, heights, is_goal, place)
  claim never panics
  claim if result is some(route) {
    is_safe_gain(grid.headings, heights, place, route)
      and is_goal[route.end]
      and if 0.0 <= place.heading < 360.0 { goes(route, way) }
  }

  claim misses_no_goal(result, grid.headings, heights, is_goal, place, way)

  now = height_at(heights, place)
  end = walk(grid, heights, place, way, now, stops_at: at => is_goal[at]).end
  proof grids.axis_rises(grid.headings)
  proof reached_is_clear(grid, heights, place, end, way, now)
  proof stopping_is_shorter(grid, place.heading, grid.headings[end])
  if is_goal[end] { route_to(grid, place, end, way) } else { none }
}

// Between two headings, the ship has the lower of their heights.
pub fn height_at(heights: [Size], place: Place) -> Size {
  min(heights[place.before], heights[place.after])
}

fn route_to(grid: Grid, place: Place, end: Size, way: Way) -> Route {
  degrees = match way {
    :rising => span(place.heading, grid.headings[end])
    :falling => -span(grid.headings[end], place.heading)
  }

  Route { end, degrees }
}

data Walk {
  // The last position that it came to, and the first of the highest.
  end: Size,
  highest: Size,

  // Whether nothing stopped it before it was back at its start.
  is_whole_circle: Bool = false,
}

// Goes one way round from the ship, a heading at a time. It ends at the first that `stops_at`
// accepts, or short of a wide gap or a height under `least`. Being inline, it only works out what
// its caller reads.
inline fn walk(
  grid: Grid,
  heights: [Size],
  place: Place,
  way: Way,
  least: Size,
  stops_at: fn(Size) -> Bool,
) -> Walk {
  require heights.size == grid.headings.size,
    place.before < heights.size,
    place.after < heights.size
  proved require heights[start_of(place, way)] >= least
  spec from = start_of(place, way)
  claim can_reach(grid.headings, heights, from, result.end, way, least)
  claim can_reach(grid.headings, heights, from, result.highest, way, least)
  claim if result.is_whole_circle {
    every at, height in heights {
      height >= least and not circle.is_wide_after(grid.headings, at)
    }
  } else {
    stops_at(result.end) or not can_step(grid.headings, heights, result.end, way, least)
  }

  // It looks at each heading that it can reach, unless it has stopped before that one.
  claim every other, height in heights {
    if can_reach(grid.headings, heights, from, other, way, least) {
      (stops_at(result.end) and is_passed(result.end, from, other, way))
        or (not stops_at(other) and height <= heights[result.highest])
    }
  }

  start = if way == :rising { place.after } else { place.before }
  var at = start, highest = start
  while not stops_at(at) {
    invariant every other, height in heights {
      if is_passed(other, start, at, way) {
        height <= heights[highest] and (other == at or not stops_at(other))
      }
    }

    decreases steps_left(start, at, way, heights.size)

    next = step(grid, heights, at, way, least) else break
    if next == start { return Walk { end: at, highest, is_whole_circle: true } }
    at = next
    if heights[at] > heights[highest] { highest = at }
  }

  Walk { end: at, highest }
}

// Returns the next heading one way, unless it's across a wide gap or its height is under `least`.
fn step(grid: Grid, heights: [Size], at: Size, way: Way, least: Size) -> Size? {
  proved require heights.size == grid.headings.size and at < heights.size
  claim never panics
  claim (result is not none) == can_step(grid.headings, heights, at, way, least)
  claim if result is some(next) { next == next_to(at, way, heights.size) }

  last = heights.size - 1
  next: Size = match way {
    :rising => if at == last { 0 } else { at + 1 }
    :falling => if at == 0 { last } else { at - 1 }
  }

  is_simulated = circle.is_narrow_gap(grid, if way == :rising { at } else { next })
  if is_simulated and heights[next] >= least { next } else { none }
}
