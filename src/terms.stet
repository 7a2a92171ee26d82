// The terms in which the index, and its questions about one failure case, make their claims. They
// rest on rules.stet.

part of holdfast

pub spec fn Index.has_case(self, failure_case: Str) -> Bool { @cases.has(failure_case) }

// Whether the bits of a failure case hold exactly the boundary of this table. `add` makes it so,
// and each answer is claimed to be right for any such table.
pub spec fn Index.stores(self, failure_case: Str, results: Table) -> Bool {
  results.grid == @grid
    and @cases.get(failure_case) is some(chains)
    and are_boundary(chains, results)
}

spec fn are_boundary(chains: [Chain], results: Table) -> Bool {
  every wave, stored in chains {
    every heading in 0..results.grid.headings.size {
      every current in 0..results.grid.currents.size {
        boundary.is_height(results, heading, current, wave, stored.height(heading, current))
      }
    }
  }
}

pub spec fn Index.is_same_as(self, other: Index) -> Bool {
  format.are_same((@grid, @fresh_interval, @cases), (other.grid, other.fresh_interval, other.cases))
}

spec fn are_readings(heading: F64, weather: Weather) -> Bool {
  heading.is_finite() and rounding.is_readable(weather)
}

// Whether this is the table's verdict at the ship's place, which is none in a wide gap. The ship
// loses position just where the table doesn't allow the weather, as far as the grid goes.
spec fn is_verdict(shown: Verdict, results: Table, place: Place?, weather: Weather) -> Bool {
  Place { before, after, .. } = place else return shown is :not_simulated
  (edge, is_beyond_grid) = (results.grid.capped(weather), results.grid.is_exceeded_by(weather))
  if not both_allow(results, before, after, edge, edge.wind) { return shown is :loses_position }
  if is_beyond_grid { return shown is :not_simulated }
  shown is :holds(margin) and holds_with(results, before, after, weather, margin)
}

// Whether the table allows a wind at two headings, in the current and waves of this weather.
spec fn both_allow(results: Table, from: Int, to: Int, weather: Weather, wind: F64) -> Bool {
  allows(results, from, wind, weather.current, weather.wave)
    and allows(results, to, wind, weather.current, weather.wave)
}

// Whether the table allows this weather, and the margin is right for it. Each wind up to the limit
// is allowed, and none above it.
spec fn holds_with(results: Table, from: Int, to: Int, weather: Weather, shown: Margin) -> Bool {
  (limit, winds) = (shown.wind_limit, results.grid.winds)
  weather.wind <= limit
    and (every other: F64 {
      both_allow(results, from, to, weather, other) == (other <= limit)
    })
    and shown.is_top_of_grid == (limit == winds[winds.size - 1])
    and is_extra_wind(shown.extra_wind, weather.wind, limit)
}

// Whether this is the margin of a staircase that takes the lowest `height` of the grid's winds.
spec fn is_margin(shown: Margin, winds: [F64], height: Int, wind: F64) -> Bool {
  0 < height <= winds.size
    and identical(shown.wind_limit, winds[height - 1])
    and shown.is_top_of_grid == (height == winds.size)
    and is_extra_wind(shown.extra_wind, wind, winds[height - 1])
}

// The extra wind never reaches past the limit, and is the whole difference unless that would.
spec fn is_extra_wind(extra: F64, wind: F64, limit: F64) -> Bool {
  wind + extra <= limit and if wind + (limit - wind) <= limit { identical(extra, limit - wind) }
}

// Whether each choice holds with its margin, and no heading that holds is left out.
spec fn are_all_that_hold(choices: [Choice], results: Table, weather: Weather) -> Bool {
  (every choice in choices {
    any at, heading in results.grid.headings {
      choice.heading == heading and holds_with(results, at, at, weather, choice.margin)
    }
  })
    and every at, heading in results.grid.headings {
      if allows(results, at, weather.wind, weather.current, weather.wave) {
        any choice in choices { choice.heading == heading }
      }
    }
}

// Whether the highest wind limit is first, and equal limits are in order of heading. Each choice is
// given as its heading and its margin.
spec fn is_best_first(choices: [(F64, Margin)]) -> Bool {
  every j, (heading, margin) in choices {
    every (earlier_heading, earlier) in choices[..j] {
      earlier.wind_limit > margin.wind_limit
        or (earlier.wind_limit == margin.wind_limit and earlier_heading < heading)
    }
  }
}
