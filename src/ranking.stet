// The best headings, for one failure case and for a list.

part of holdfast

pub data Choice { heading: F64, margin: Margin }

pub data WorstChoice { heading: F64, worst: WorstMargin }

// Returns each of the grid's headings at which the ship holds its position, with the most margin
// first, and equal margins in order of heading. It returns none if the weather is beyond the grid.
pub fn Index.best_headings(self, failure_case: Str, weather: Weather) -> List<Choice>?
    fails UnknownCase | BadReading {
  claim never panics except [spare_wind]
  claim terminates
  claim succeeds == (@has_case(failure_case) and rounding.is_readable(weather))
  claim if succeeds { (result is none) == @grid.is_exceeded_by(weather) }
  claim if succeeds and result is some(choices) {
    is_best_first(choices.map(choice => (choice.heading, choice.margin)))
  }

  claim every results: Table {
    if succeeds and result is some(choices) and @stores(failure_case, results) {
      are_all_that_hold(choices, results, weather)
    }
  }

  chains = @cases.get(failure_case) else fail UnknownCase { name: failure_case }
  if rounding.is_beyond_grid(@grid, weather) { return none }
  levels = rounding.round_weather(@grid, weather)

  ranked = ranked_heights(chains[levels.wave], levels)
  choices = ranked.map(((heading, height)) => {
    Choice { heading: @grid.headings[heading], margin: margin(@grid.winds, height, weather.wind) }
  })

  proof grids.axis_rises(@grid.winds)
  proof grids.axis_rises(@grid.headings)
  prove every results: Table {
    if @stores(failure_case, results) { are_all_that_hold(choices, results, weather) }
  } by {
    heights_decide(chains, results, weather, levels)
    prove every i, choice in choices {
      holds_with(results, ranked[i].0, ranked[i].0, weather, choice.margin)
    }
  }

  choices
}

// Returns each of the grid's headings at which every listed case holds, with the most margin first,
// and equal margins in order of heading. It returns none if the weather is beyond the grid.
pub fn Index.worst_best_headings(
  self,
  failure_cases: [Text],
  weather: Weather,
) -> List<WorstChoice>? fails NoCases | UnknownCase | BadReading {
  claim never panics except [spare_wind]
  claim terminates
  claim succeeds == (@is_list(failure_cases) and rounding.is_readable(weather))
  claim if succeeds { (result is none) == @grid.is_exceeded_by(weather) }
  claim if succeeds and result is some(choices) {
    is_best_first(choices.map(choice => (choice.heading, choice.worst.margin)))
  }

  claim if succeeds and result is some(choices) {
    @are_worst_choices(choices, failure_cases, rounding.round_weather(@grid, weather), weather.wind)
  }

  listed = @positions_of(failure_cases)
  if rounding.is_beyond_grid(@grid, weather) { return none }
  levels = rounding.round_weather(@grid, weather)

  rows = @height_rows(listed, levels)
  lowest = lowest_in_each_column(rows)
  prove @are_worst_heights(lowest, failure_cases, levels)
  ranked = ranked_above(lowest, levels.wind)
  choices = ranked.map(at => @worst_choice(listed, rows, at, lowest[at], weather.wind))
  proof grids.axis_rises(@grid.winds)
  proof grids.axis_rises(@grid.headings)
  prove every i, choice in choices {
    @is_worst_margin(choice.worst, failure_cases, ranked[i], ranked[i], levels, weather.wind)
  }

  choices
}

// Returns each heading whose staircase is above the wind's level, with its height, highest first.
//
// This is `ranked_above` for one chain, and is kept for speed. It drops the low headings as it
// reads them, where listing every height first makes `best_headings` about 5% slower. A list can't
// use it, since no height is known until every case has been read.
inline fn ranked_heights(stored: Chain, levels: Levels) -> List<(Size, Size)> {
  proved require stored.headings > 0 and levels.current < stored.shape.currents
  claim never panics
  claim every item in result { item.1 <= stored.shape.winds }
  claim are_above(result, stored, levels, stored.headings)
  claim every j in 0..result.size {
    every i in 0..j {
      result[i].1 > result[j].1 or (result[i].1 == result[j].1 and result[i].0 < result[j].0)
    }
  }

  var holding = List<(Size, Size)>()
  spec var next = 0
  stored.each_height(0, stored.headings - 1, levels.current, (heading, height) => {
    invariant are_above(holding, stored, levels, next)
    invariant every j in 0..holding.size {
      every i in 0..j { holding[i].0 < holding[j].0 }
    }

    prove heading == next and height == stored.height(heading, levels.current)
    if levels.wind < height { holding.push((heading, height)) }
    spec next += 1
  })

  holding.sort_by_int(((_, height)) => stored.shape.winds - height)
  holding
}

// Returns the positions of the heights that are above a level, highest first.
fn ranked_above(heights: [Size], level: Size) -> List<Size> {
  claim never panics
  claim every at in result { at < heights.size and level < heights[at] }
  claim every at, height in heights { height <= level or result.has(at) }
  claim every j in 0..result.size {
    every i in 0..j {
      heights[result[i]] > heights[result[j]]
        or (heights[result[i]] == heights[result[j]] and result[i] < result[j])
    }
  }

  var ranked = List<Size>()
  for at, height in heights {
    invariant every j in 0..ranked.size {
      every i in 0..j { ranked[i] < ranked[j] }
    }

    if level < height { ranked.push(at) }
  }

  ranked.sort_by_int(at => -heights[at])
  ranked
}
