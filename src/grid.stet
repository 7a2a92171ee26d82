// The headings and weather that were simulated.

import ./circle

pub type Axis = heading | wind | current | wave

// The units are the caller's, and have to be the same in the grid and in each question.
pub data Weather { wind: F64, current: F64, wave: F64 }

// One point of the grid, as a position on each axis.
pub data Cell { heading: Size, wind: Size, current: Size, wave: Size }

pub type BadGrid = empty(Axis) | out_of_range(Axis) | not_rising(Axis) | too_many_cells

BadGrid is Shown {
  fn text(self) -> Text {
    match self {
      :empty(axis) => "the {axis.name} axis has no values"
      :out_of_range(:heading) => "each heading has to be at least 0 and less than 360"
      :out_of_range(axis) => "each {axis.name} value has to be finite and not negative"
      :not_rising(axis) => "each {axis.name} value has to be greater than the one before"
      :too_many_cells => "the grid has more cells than memory can address"
    }
  }
}

pub type Grid {
  pub readonly headings: List<F64>,
  pub readonly winds: List<F64>,
  pub readonly currents: List<F64>,
  pub readonly waves: List<F64>,
}
  claim is_axis(@headings) and is_axis(@winds) and is_axis(@currents) and is_axis(@waves)
  claim every heading in @headings { heading < 360.0 }
  claim @headings.size * @winds.size * @currents.size * @waves.size <= 1 << 56

pub Grid is Equal

pub spec fn is_axis(values: [F64]) -> Bool {
  values.size > 0
    and (every value in values { value.is_finite() and value >= 0.0 })
    and every i in 1..values.size { values[i - 1] < values[i] }
}

pub proof fn axis_rises(values: [F64]) {
  require is_axis(values)
  claim every j in 0..values.size {
    every i in 0..j { values[i] < values[j] }
  }
}

// Each axis lists its values in rising order, at any spacing. Headings are in degrees.
pub fn Grid.new(headings: [F64], winds: [F64], currents: [F64], waves: [F64]) -> Grid
    fails BadGrid {
  claim succeeds
    == (is_axis(headings)
      and is_axis(winds)
      and is_axis(currents)
      and is_axis(waves)
      and (every heading in headings { heading < 360.0 })
      and headings.size * winds.size * currents.size * waves.size <= 1 << 56)
  claim if succeeds {
    identical(result.headings[..], headings)
      and identical(result.winds[..], winds)
      and identical(result.currents[..], currents)
      and identical(result.waves[..], waves)
  }

  check_axis(:heading, headings)
  if headings.any(heading => heading >= 360.0) { fail :out_of_range(:heading) }
  check_axis(:wind, winds)
  check_axis(:current, currents)
  check_axis(:wave, waves)

  _ = times(times(times(headings.size, winds.size), currents.size), waves.size)
  Grid { headings, winds, currents, waves }
}

fn times(cells: Size, size: Size) -> Size fails BadGrid {
  product = cells.checked_mul(size) else fail :too_many_cells
  Size.of(product) else fail :too_many_cells
}

fn check_axis(axis: Axis, values: [F64]) fails BadGrid {
  claim succeeds == is_axis(values)

  if values.is_empty() { fail :empty(axis) }
  if not values.all(is_magnitude) { fail :out_of_range(axis) }
  for i in 1..values.size {
    if values[i - 1] >= values[i] { fail :not_rising(axis) }
  }
}

pub fn is_magnitude(value: F64) -> Bool { value.is_finite() and value >= 0.0 }

pub fn Grid.cell_count(self) -> Size {
  claim result == @headings.size * @waves.size * @currents.size * @winds.size

  @headings.size * @winds.size * @currents.size * @waves.size
}

pub spec fn Grid.has(self, cell: Cell) -> Bool {
  cell.heading < @headings.size
    and cell.wind < @winds.size
    and cell.current < @currents.size
    and cell.wave < @waves.size
}

pub fn Grid.weather_at(self, cell: Cell) -> Weather {
  require cell.wind < @winds.size, cell.current < @currents.size, cell.wave < @waves.size
  claim never panics
  claim identical(result.wind, @winds[cell.wind]) and identical(result.wave, @waves[cell.wave])
  claim identical(result.current, @currents[cell.current])

  Weather { wind: @winds[cell.wind], current: @currents[cell.current], wave: @waves[cell.wave] }
}

// A reading isn't finite, or is a negative wind, current or wave. Rounding a current of -3 up to
// the grid would take it for slack water.
pub data BadReading { axis: Axis }

BadReading is Shown {
  fn text(self) -> Text {
    match @axis {
      :heading => "the heading has to be finite"
      :wind | :current | :wave => "the {@axis.name} has to be finite and not negative"
    }
  }
}

pub spec fn Grid.is_exceeded_by(self, weather: Weather) -> Bool {
  is_beyond(@winds, weather.wind)
    or is_beyond(@currents, weather.current)
    or is_beyond(@waves, weather.wave)
}

// The weather, with each reading that's beyond its axis taken as that axis's top value.
pub spec fn Grid.capped(self, weather: Weather) -> Weather {
  Weather {
    wind: capped_reading(@winds, weather.wind),
    current: capped_reading(@currents, weather.current),
    wave: capped_reading(@waves, weather.wave),
  }
}

spec fn capped_reading(values: [F64], reading: F64) -> F64 {
  if values.last() is some(top) and is_beyond(values, reading) { top } else { reading }
}

pub spec fn is_beyond(values: [F64], reading: F64) -> Bool {
  every value in values { value < reading }
}
