// The headings and weather that were simulated, and how a reading is rounded onto them.

pub type Axis = heading | wind | current | wave

// The units are the caller's, and have to be the same in the grid and in each question.
pub data Weather { wind: F64, current: F64, wave: F64 }

// One point of the grid, as a position on each axis.
pub data Cell { heading: Size, wind: Size, current: Size, wave: Size }

pub type BadGrid = empty(Axis) | out_of_range(Axis) | not_rising(Axis) | too_many_cells

BadGrid is Shown {
  fn text(self) -> Text {
    match self {
      :empty(axis) => "the {axis.name} axis has no values"
      :out_of_range(:heading) => "each heading has to be at least 0 and less than 360"
      :out_of_range(axis) => "each {axis.name} value has to be finite and not negative"
      :not_rising(axis) => "each {axis.name} value has to be greater than the one before"
      :too_many_cells => "the grid has more cells than memory can address"
    }
  }
}

pub type Grid {
  pub readonly headings: List<F64>,
  pub readonly winds: List<F64>,
  pub readonly currents: List<F64>,
  pub readonly waves: List<F64>,
}
  claim is_axis(@headings) and is_axis(@winds) and is_axis(@currents) and is_axis(@waves)
  claim every heading in @headings { heading < 360.0 }
  claim @headings.size * @winds.size * @currents.size * @waves.size <= 1 << 56

pub Grid is Equal

pub spec fn is_axis(values: [F64]) -> Bool {
  values.size > 0
    and (every value in values { value.is_finite() and value >= 0.0 })
    and every i in 1..values.size { values[i - 1] < values[i] }
}

pub proof fn axis_rises(values: [F64]) {
  require is_axis(values)
  claim every j in 0..values.size {
    every i in 0..j { values[i] < values[j] }
  }
}

// Each axis lists its values in rising order, at any spacing. Headings are in degrees.
pub fn Grid.new(headings: [F64], winds: [F64], currents: [F64], waves: [F64]) -> Grid
    fails BadGrid {
  claim succeeds
    == (is_axis(headings)
      and is_axis(winds)
      and is_axis(currents)
      and is_axis(waves)
      and (every heading in headings { heading < 360.0 })
      and headings.size * winds.size * currents.size * waves.size <= 1 << 56)
  claim if succeeds {
    identical(result.headings[..], headings)
      and identical(result.winds[..], winds)
      and identical(result.currents[..], currents)
      and identical(result.waves[..], waves)
  }

  check_axis(:heading, headings)
  if headings.any(heading => heading >= 360.0) { fail :out_of_range(:heading) }
  check_axis(:wind, winds)
  check_axis(:current, currents)
  check_axis(:wave, waves)

  _ = times(times(times(headings.size, winds.size), currents.size), waves.size)
  Grid { headings, winds, currents, waves }
}

fn times(cells: Size, size: Size) -> Size fails BadGrid {
  product = cells.checked_mul(size) else fail :too_many_cells
  Size.of(product) else fail :too_many_cells
}

fn check_axis(axis: Axis, values: [F64]) fails BadGrid {
  claim succeeds == is_axis(values)

  if values.is_empty() { fail :empty(axis) }
  if not values.all(is_magnitude) { fail :out_of_range(axis) }
  for i in 1..values.size {
    if values[i - 1] >= values[i] { fail :not_rising(axis) }
  }
}

pub fn is_magnitude(value: F64) -> Bool { value.is_finite() and value >= 0.0 }

pub fn Grid.cell_count(self) -> Size {
  claim result == @headings.size * @waves.size * @currents.size * @winds.size

  @headings.size * @winds.size * @currents.size * @waves.size
}

pub spec fn Grid.has(self, cell: Cell) -> Bool {
  cell.heading < @headings.size
    and cell.wind < @winds.size
    and cell.current < @currents.size
    and cell.wave < @waves.size
}

pub fn Grid.weather_at(self, cell: Cell) -> Weather {
  require cell.wind < @winds.size, cell.current < @currents.size, cell.wave < @waves.size
  claim never panics
  claim identical(result.wind, @winds[cell.wind]) and identical(result.wave, @waves[cell.wave])
  claim identical(result.current, @currents[cell.current])

  Weather { wind: @winds[cell.wind], current: @currents[cell.current], wave: @waves[cell.wave] }
}

// A reading isn't finite, or is a negative wind, current or wave. Rounding a current of -3 up to
// the grid would take it for slack water.
pub data BadReading { axis: Axis }

BadReading is Shown {
  fn text(self) -> Text {
    match @axis {
      :heading => "the heading has to be finite"
      :wind | :current | :wave => "the {@axis.name} has to be finite and not negative"
    }
  }
}

pub spec fn is_readable(weather: Weather) -> Bool {
  every value in [weather.wind, weather.current, weather.wave] {
    value.is_finite() and value >= 0.0
  }
}

pub spec fn Grid.is_exceeded_by(self, weather: Weather) -> Bool {
  is_beyond(@winds, weather.wind)
    or is_beyond(@currents, weather.current)
    or is_beyond(@waves, weather.wave)
}

// The weather, with each reading that's beyond its axis taken as that axis's top value.
pub spec fn Grid.capped(self, weather: Weather) -> Weather {
  Weather {
    wind: capped_reading(@winds, weather.wind),
    current: capped_reading(@currents, weather.current),
    wave: capped_reading(@waves, weather.wave),
  }
}

spec fn capped_reading(values: [F64], reading: F64) -> F64 {
  if values.last() is some(top) and is_beyond(values, reading) { top } else { reading }
}

// Weather as a position on each of its axes.
pub data Levels { wind: Size, current: Size, wave: Size }

// Returns the mildest simulated weather that's at least as harsh in every way, if there is any.
pub fn round_weather(grid: Grid, weather: Weather) -> Levels? fails BadReading {
  claim succeeds == is_readable(weather)
  claim if succeeds {
    if result is some(levels) {
      is_rounded_up(grid.winds, weather.wind, levels.wind)
        and is_rounded_up(grid.currents, weather.current, levels.current)
        and is_rounded_up(grid.waves, weather.wave, levels.wave)
    } else {
      grid.is_exceeded_by(weather)
    }
  }

  if not is_magnitude(weather.wind) { fail BadReading { axis: :wind } }
  if not is_magnitude(weather.current) { fail BadReading { axis: :current } }
  if not is_magnitude(weather.wave) { fail BadReading { axis: :wave } }
  Levels {
    wind: try round_up(grid.winds, weather.wind),
    current: try round_up(grid.currents, weather.current),
    wave: try round_up(grid.waves, weather.wave),
  }
}

// Rounds like `round_weather`, but takes a reading that's beyond its axis as the top value. That's
// milder than the real weather, so it can only show that the ship loses position.
pub fn round_capped(grid: Grid, weather: Weather) -> Levels {
  proved require is_readable(weather)
  claim never panics
  claim is_rounded_up(grid.winds, grid.capped(weather).wind, result.wind)
    and is_rounded_up(grid.currents, grid.capped(weather).current, result.current)
    and is_rounded_up(grid.waves, grid.capped(weather).wave, result.wave)

  Levels {
    wind: round_up(grid.winds, weather.wind) else (grid.winds.size - 1),
    current: round_up(grid.currents, weather.current) else (grid.currents.size - 1),
    wave: round_up(grid.waves, weather.wave) else (grid.waves.size - 1),
  }
}

fn round_up(values: [F64], reading: F64) -> Size? {
  proved require is_axis(values) and reading.is_finite()
  claim if result is some(level) {
    is_rounded_up(values, reading, level)
  } else {
    is_beyond(values, reading)
  }

  level = values.partition_point(value => value < reading)
  if level < values.size { level } else { none }
}

pub spec fn is_rounded_up(values: [F64], reading: F64, level: Int) -> Bool {
  0 <= level < values.size and reading <= values[level] and is_beyond(values[..level], reading)
}

spec fn is_beyond(values: [F64], reading: F64) -> Bool {
  every value in values { value < reading }
}

// Two runs only speak for the headings between them if they're at most 30° apart. The extra 0.05°
// lets a 30° grid through when its headings were rounded.
const wide_gap = 30.05

// Decimals round as floats, so 367.2° wraps to a hair under 7.2°. Angles that differ by less than
// this are taken to be the same.
pub const angle_tolerance = 1e-9

// Returns the positions of the simulated headings on either side of a heading, going around the
// circle. They're the same if the heading is on the grid, or had to be wrapped and is then within
// the tolerance of it. It returns none if they're 30.05° or more apart.
pub fn headings_around(grid: Grid, heading: F64) -> (Size, Size)? fails BadReading {
  claim succeeds == heading.is_finite()

  // That std's floor_mod gives a number on the circle is only tested.
  claim if succeeds and 0.0 <= wrapped(heading) < 360.0 {
    if wraps_onto_grid(grid.headings, heading) {
      result is some((from, to))
        and from == to
        and is_nearest(grid.headings, from, wrapped(heading))
    } else if result is some((from, to)) {
      is_between(grid.headings, from, to, wrapped(heading))
        and not is_in_wide_gap(grid.headings, from, to, wrapped(heading))
    } else {
      any from in 0..grid.headings.size {
        is_in_wide_gap(grid.headings, from, next_heading(grid.headings, from), wrapped(heading))
      }
    }
  }

  if not heading.is_finite() { fail BadReading { axis: :heading } }
  degrees = wrap(heading)
  headings = grid.headings
  last = headings.size - 1
  next = headings.partition_point(value => value <= degrees)
  (before, after) = if 0 < next <= last { (next - 1, next) } else { (last, 0) }
  proof neighbors_are_nearest(grid, before, after, degrees)
  if headings[before] == degrees { return (before, before) }

  if degrees != heading {
    (fall, rise) = (span(headings[before], degrees), span(degrees, headings[after]))
    nearest = if rise <= fall { after } else { before }
    if min(fall, rise) < angle_tolerance { return (nearest, nearest) }
  }

  if is_narrow_gap(grid, before) { (before, after) } else { none }
}

pub fn wrap(heading: F64) -> F64 {
  if 0.0 <= heading < 360.0 { heading } else { heading.floor_mod(360.0) }
}

// Returns the degrees from one heading, rising, to another. Across north it subtracts first, which
// is exact for a turn of up to 180°, so rounding can't part two turns that are equally long.
pub fn span(from: F64, to: F64) -> F64 {
  claim if 0.0 <= from < 360.0 and 0.0 <= to < 360.0 {
    result >= 0.0 and (result > 0.0 or from == to)
  }

  if from <= to { to - from } else { (360.0 - from) + to }
}

// Whether the headings between one of the grid's and the next, going around the circle, are
// answered.
pub fn is_narrow_gap(grid: Grid, from: Size) -> Bool {
  proved require from < grid.headings.size
  claim result == not is_wide_after(grid.headings, from)

  headings = grid.headings
  end = if from == headings.size - 1 { headings[0] + 360.0 } else { headings[from + 1] }
  end - headings[from] < wide_gap
}

pub spec fn wrapped(heading: F64) -> F64 {
  if 0.0 <= heading < 360.0 { heading } else { heading.floor_mod(360.0) }
}

// Whether a heading has to be wrapped, and is then less than 10⁻⁹° from one of the grid's.
spec fn wraps_onto_grid(headings: [F64], heading: F64) -> Bool {
  not (0.0 <= heading < 360.0) and any run in headings { distance(run, wrapped(heading)) < 1e-9 }
}

spec fn is_nearest(headings: [F64], at: Int, heading: F64) -> Bool {
  headings.get(at) is some(nearest)
    and every run in headings { distance(nearest, heading) <= distance(run, heading) }
}

spec fn distance(a: F64, b: F64) -> F64 { min(span(a, b), span(b, a)) }

spec fn next_heading(headings: [F64], from: Int) -> Int {
  if from == headings.size - 1 { 0 } else { from + 1 }
}

pub spec fn is_wide_after(headings: [F64], from: Int) -> Bool {
  if not (0 <= from < headings.size) { return true }
  to = next_heading(headings, from)
  end = if to > from { headings[to] } else { headings[to] + 360.0 }
  not (end - headings[from] < 30.05)
}

// Whether a heading is off the grid, between two values that are 30.05° or more apart.
pub spec fn is_in_wide_gap(headings: [F64], from: Int, to: Int, heading: F64) -> Bool {
  if not is_between(headings, from, to, heading) or heading == headings[from] { return false }
  end = if to > from { headings[to] } else { headings[to] + 360.0 }
  not (end - headings[from] < 30.05)
}

// Whether a heading is on one grid value, or else between two that are adjacent on the circle.
pub spec fn is_between(headings: [F64], from: Int, to: Int, heading: F64) -> Bool {
  if not (0 <= from < headings.size and 0 <= to < headings.size) { return false }
  is_on_grid = to == from and heading == headings[from]
  is_inside = to == from + 1 and headings[from] < heading < headings[to]
  is_across_zero =
    from == headings.size - 1 and to == 0 and (heading > headings[from] or heading < headings[to])
  is_on_grid or is_inside or is_across_zero
}

// Whether a heading is met in going through rising degrees from one heading to another.
pub spec fn is_on_arc(from: F64, to: F64, heading: F64) -> Bool {
  0.0 <= heading < 360.0
    and if from <= to { from <= heading <= to } else { from <= heading or heading <= to }
}

// Whether a heading is past one of the grid's, and short of the next.
pub spec fn is_just_after(headings: [F64], end: F64, heading: F64) -> Bool {
  0.0 <= heading < 360.0
    and heading != end
    and every other in headings { other == end or not is_on_arc(end, heading, other) }
}

pub spec fn is_just_before(headings: [F64], end: F64, heading: F64) -> Bool {
  0.0 <= heading < 360.0
    and heading != end
    and every other in headings { other == end or not is_on_arc(heading, end, other) }
}

// Rounding never makes a part of an arc longer than the whole.
pub proof fn part_is_shorter(from: F64, middle: F64, to: F64) {
  require 0.0 <= from < 360.0, 0.0 <= to < 360.0
  claim if is_on_arc(from, to, middle) {
    span(from, middle) <= span(from, to) and span(middle, to) <= span(from, to)
  }
}

// Either way round, none of the grid's headings is nearer than the neighbor on that side.
proof fn neighbors_are_nearest(grid: Grid, before: Size, after: Size, heading: F64) {
  require before < grid.headings.size, after < grid.headings.size
  claim every run in grid.headings {
    if 0.0 <= heading < 360.0 and is_between(grid.headings, before, after, heading) {
      span(grid.headings[before], heading) <= span(run, heading)
        and span(heading, grid.headings[after]) <= span(heading, run)
    }
  } by {
    if 0.0 <= heading < 360.0 {
      part_is_shorter(run, grid.headings[before], heading)
      part_is_shorter(heading, grid.headings[after], run)
    }
  }
}
