// The terms in which turning.stet makes its claims.

part of turning

// Whether a heading isn't in a wide gap, and the heights on both sides of it are at least `least`.
pub spec fn is_clear(headings: [F64], heights: [Size], heading: F64, least: Int) -> Bool {
  heights.size == headings.size and every from in 0..headings.size {
    every to in 0..headings.size {
      if circle.is_between(headings, from, to, heading) {
        not circle.is_in_wide_gap(headings, from, to, heading)
          and heights[from] >= least
          and heights[to] >= least
      }
    }
  }
}

// Whether the grid's positions from `first` through rising degrees to `last` have no wide gap
// between them, and no height under `least`.
pub spec fn is_open(headings: [F64], heights: [Size], first: Int, last: Int, least: Int) -> Bool {
  heights.size == headings.size
    and 0 <= first < heights.size
    and 0 <= last < heights.size
    and every at, height in heights {
      if is_in_run(first, last, at) {
        height >= least and (at == last or not circle.is_wide_after(headings, at))
      }
    }
}

spec fn is_in_run(first: Int, last: Int, at: Int) -> Bool {
  if first <= last { first <= at <= last } else { first <= at or at <= last }
}

spec fn next_to(at: Int, way: Way, count: Int) -> Int {
  match way {
    :rising => if at == count - 1 { 0 } else { at + 1 }
    :falling => if at == 0 { count - 1 } else { at - 1 }
  }
}

// The first of the grid's headings that the ship has to pass, or is on, in turning one way.
spec fn start_of(place: Place, way: Way) -> Int {
  if way == :rising { place.after } else { place.before }
}

spec fn can_reach(
  headings: [F64],
  heights: [Size],
  start: Int,
  end: Int,
  way: Way,
  least: Int,
) -> Bool {
  match way {
    :rising => is_open(headings, heights, start, end, least)
    :falling => is_open(headings, heights, end, start, least)
  }
}

pub spec fn is_inside(sector: Sector, heading: F64) -> Bool {
  match sector {
    :arc(from, to) => circle.is_on_arc(from, to, heading)
    :whole_circle => 0.0 <= heading < 360.0
  }
}

// Whether a heading is past an end of the sector, and short of the next of the grid's.
pub spec fn is_beside(sector: Sector, headings: [F64], heading: F64) -> Bool {
  sector is :arc(from, to)
    and (circle.is_just_before(headings, from, heading)
      or circle.is_just_after(headings, to, heading))
}

// Whether a turn takes the ship through another heading. Its own and the last one both count.
pub spec fn is_swept(heading: F64, degrees: F64, target: F64, other: F64) -> Bool {
  if degrees > 0.0 {
    circle.is_on_arc(heading, target, other)
  } else {
    circle.is_on_arc(target, heading, other)
  }
}

// Whether each of the grid's headings has a height, and so the ship's two neighbors do.
pub spec fn are_heights(headings: [F64], heights: [Size], place: Place) -> Bool {
  heights.size == headings.size and place.before < heights.size and place.after < heights.size
}

// Whether each of the grid's headings has a mark too, and each goal is higher than the ship.
pub spec fn are_goals(headings: [F64], heights: [Size], is_goal: [Bool], place: Place) -> Bool {
  are_heights(headings, heights, place)
    and is_goal.size == heights.size
    and every at, height in heights {
      if is_goal[at] { height > min(heights[place.before], heights[place.after]) }
    }
}

// Whether a turn ends higher than the ship is now, and passes nothing that's lower or in a wide
// gap.
pub spec fn is_safe_gain(headings: [F64], heights: [Size], place: Place, route: Route) -> Bool {
  if not (are_heights(headings, heights, place) and route.end < heights.size) { return false }
  least = min(heights[place.before], heights[place.after])
  heights[route.end] > least
    and if circle.is_place(headings, place) {
      every other: F64 {
        if is_swept(place.heading, route.degrees, headings[route.end], other) {
          is_clear(headings, heights, other, least)
        }
      }
    }
}

// Whether no heading that can be reached one way is higher than the end of the turn, or than the
// ship if there's no turn.
spec fn misses_none_higher(
  turn: Route?,
  headings: [F64],
  heights: [Size],
  place: Place,
  way: Way,
) -> Bool {
  if not are_heights(headings, heights, place) { return false }
  least = min(heights[place.before], heights[place.after])
  every other, height in heights {
    if can_reach(headings, heights, start_of(place, way), other, way, least) {
      height <= least
        or (turn is some(route) and route.end < heights.size and height <= heights[route.end])
    }
  }
}

// Whether a turn is given if a goal can be reached one way, and is no longer than the turn there.
// If it goes the other way, it may be longer by less than 10⁻⁹°.
spec fn misses_no_goal(
  turn: Route?,
  headings: [F64],
  heights: [Size],
  is_goal: [Bool],
  place: Place,
  way: Way,
) -> Bool {
  if not are_goals(headings, heights, is_goal, place) { return false }
  (heading, least) = (place.heading, min(heights[place.before], heights[place.after]))
  every other, target in headings {
    if is_goal[other] and can_reach(headings, heights, start_of(place, way), other, way, least) {
      turn is some(Route { degrees, .. })
        and if circle.is_place(headings, place) {
          length = if way == :rising { span(heading, target) } else { span(target, heading) }
          is_other_way = if way == :rising { degrees < 0.0 } else { degrees > 0.0 }
          degrees.abs() <= length or (is_other_way and degrees.abs() - length < 1e-9)
        }
    }
  }
}
