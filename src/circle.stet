// The geometry of headings: where one lies among the grid's, and how far it is to another.

part proofs/circle

import ./grid { BadReading, Grid }

// Two runs only speak for the headings between them if they're at most 30° apart. The extra 0.05°
// lets a 30° grid through when its headings were rounded.
const wide_gap = 30.05

// Decimals round as floats, so 367.2° wraps to a hair under 7.2°. Angles that differ by less than
// this are taken to be the same.
pub const angle_tolerance = 1e-9

// Where the ship's heading lies among the grid's.
pub data Place {
  // The positions of the simulated headings on either side, going around the circle. They're the
  // same if the heading counts as one of the grid's.
  before: Size,
  after: Size,

  // The heading that turns are measured from, which is the grid's own if it counts as one.
  heading: F64,
}

// A heading counts as one of the grid's if it's equal to it, or had to be wrapped and is then
// within the tolerance of it. Any other has no place if its neighbors are 30.05° or more apart.
pub fn place_of(grid: Grid, heading: F64) -> Place? fails BadReading {
  claim succeeds == heading.is_finite()
  claim if succeeds and result is some(Place { before, after, heading: start }) {
    before < grid.headings.size
      and after < grid.headings.size
      and identical(start, if before == after { grid.headings[before] } else { wrapped(heading) })
  }

  // That std's floor_mod gives a number on the circle is only tested.
  claim if succeeds and 0.0 <= wrapped(heading) < 360.0 {
    if wraps_onto_grid(grid.headings, heading) {
      result is some(place)
        and place.before == place.after
        and is_nearest(grid.headings, place.before, wrapped(heading))
    } else if result is some(place) {
      is_place(grid.headings, place) and place.heading == wrapped(heading)
    } else {
      any from in 0..grid.headings.size {
        is_in_wide_gap(grid.headings, from, next_heading(grid.headings, from), wrapped(heading))
      }
    }
  }

  if not heading.is_finite() { fail BadReading { axis: :heading } }
  degrees = wrap(heading)
  headings = grid.headings
  last = headings.size - 1
  next = headings.partition_point(value => value <= degrees)
  (before, after) = if 0 < next <= last { (next - 1, next) } else { (last, 0) }
  proof neighbors_are_nearest(grid, before, after, degrees)
  if headings[before] == degrees { return place_on_grid(grid, before) }

  if degrees != heading {
    (fall, rise) = (span(headings[before], degrees), span(degrees, headings[after]))
    nearest = if rise <= fall { after } else { before }
    if min(fall, rise) < angle_tolerance { return place_on_grid(grid, nearest) }
  }

  if is_narrow_gap(grid, before) { Place { before, after, heading: degrees } } else { none }
}

fn place_on_grid(grid: Grid, at: Size) -> Place {
  Place { before: at, after: at, heading: grid.headings[at] }
}

fn wrap(heading: F64) -> F64 {
  if 0.0 <= heading < 360.0 { heading } else { heading.floor_mod(360.0) }
}

// No span is more than a full circle, and the spare degree is room for rounding. Only the proofs
// use this, since they can't follow a float's rounding unless it has a bound.
pub const longest_span = 361.0

// Returns the degrees from one heading, rising, to another. Across north it subtracts first,
// since adding 360 to `to` would lose its low bits. Two turns that are equal in decimals can still
// differ by a hair, so compare them within `angle_tolerance`.
pub fn span(from: F64, to: F64) -> F64 {
  claim if 0.0 <= from < 360.0 and 0.0 <= to < 360.0 {
    0.0 <= result <= longest_span and (result > 0.0 or from == to)
  }

  if from <= to { to - from } else { (360.0 - from) + to }
}

// Whether the headings between one of the grid's and the next, going around the circle, are
// answered.
pub fn is_narrow_gap(grid: Grid, from: Size) -> Bool {
  proved require from < grid.headings.size
  claim result == not is_wide_after(grid.headings, from)

  headings = grid.headings
  end = if from == headings.size - 1 { headings[0] + 360.0 } else { headings[from + 1] }
  end - headings[from] < wide_gap
}

// Whether a ship can be here: on one of the grid's headings, or in a narrow gap between two.
pub spec fn is_place(headings: [F64], place: Place) -> Bool {
  Place { before, after, heading } = place
  0.0 <= heading < 360.0
    and is_between(headings, before, after, heading)
    and not is_in_wide_gap(headings, before, after, heading)
}

spec fn wrapped(heading: F64) -> F64 {
  if 0.0 <= heading < 360.0 { heading } else { heading.floor_mod(360.0) }
}

// Whether a heading has to be wrapped, and is then less than 10⁻⁹° from one of the grid's.
spec fn wraps_onto_grid(headings: [F64], heading: F64) -> Bool {
  not (0.0 <= heading < 360.0) and any run in headings { distance(run, wrapped(heading)) < 1e-9 }
}

spec fn is_nearest(headings: [F64], at: Int, heading: F64) -> Bool {
  headings.get(at) is some(nearest)
    and every run in headings { distance(nearest, heading) <= distance(run, heading) }
}

spec fn distance(a: F64, b: F64) -> F64 { min(span(a, b), span(b, a)) }

spec fn next_heading(headings: [F64], from: Int) -> Int {
  if from == headings.size - 1 { 0 } else { from + 1 }
}

pub spec fn is_wide_after(headings: [F64], from: Int) -> Bool {
  if not (0 <= from < headings.size) { return true }
  to = next_heading(headings, from)
  end = if to > from { headings[to] } else { headings[to] + 360.0 }
  not (end - headings[from] < 30.05)
}

// Whether a heading is off the grid, between two values that are 30.05° or more apart.
pub spec fn is_in_wide_gap(headings: [F64], from: Int, to: Int, heading: F64) -> Bool {
  if not is_between(headings, from, to, heading) or heading == headings[from] { return false }
  end = if to > from { headings[to] } else { headings[to] + 360.0 }
  not (end - headings[from] < 30.05)
}

// Whether a heading is on one grid value, or else between two that are adjacent on the circle.
pub spec fn is_between(headings: [F64], from: Int, to: Int, heading: F64) -> Bool {
  if not (0 <= from < headings.size and 0 <= to < headings.size) { return false }
  is_on_grid = to == from and heading == headings[from]
  is_inside = to == from + 1 and headings[from] < heading < headings[to]
  is_across_zero =
    from == headings.size - 1 and to == 0 and (heading > headings[from] or heading < headings[to])
  is_on_grid or is_inside or is_across_zero
}

// Whether a heading is met in going through rising degrees from one heading to another.
pub spec fn is_on_arc(from: F64, to: F64, heading: F64) -> Bool {
  0.0 <= heading < 360.0
    and if from <= to { from <= heading <= to } else { from <= heading or heading <= to }
}

// Whether a heading is past one of the grid's, and short of the next.
pub spec fn is_just_after(headings: [F64], end: F64, heading: F64) -> Bool {
  0.0 <= heading < 360.0
    and heading != end
    and every other in headings { other == end or not is_on_arc(end, heading, other) }
}

pub spec fn is_just_before(headings: [F64], end: F64, heading: F64) -> Bool {
  0.0 <= heading < 360.0
    and heading != end
    and every other in headings { other == end or not is_on_arc(heading, end, other) }
}
