// The questions about a list of failure cases, any one of which may come.

part of holdfast

// :loses_position names every listed case that does.
pub type WorstVerdict = holds(WorstMargin) | loses_position(List<Text>) | not_simulated

pub data WorstMargin {
  // The margin of the lowest wind limit.
  margin: Margin,

  // Every listed case with that limit. None is named at the top of the grid, where none failed.
  limiting_cases: List<Text>,
}

pub data WorstChoice { heading: F64, worst: WorstMargin }

// There's a sector and advice just when the verdict holds.
pub data Outlook { verdict: WorstVerdict, sector: Sector? = none, advice: Advice? = none }

pub type Advice = turn(Turn) | stay

// The degrees are positive toward rising headings, and are over 180 if the short way is barred.
pub data Turn { degrees: F64, to: WorstChoice }

pub data NoCases {}

NoCases is Shown {
  fn text(self) -> Text { "the list of failure cases is empty" }
}

pub data BadEnough {}

BadEnough is Shown {
  fn text(self) -> Text {
    "the wind to spare that's enough has to be finite and not negative"
  }
}

// Says whether the ship holds its position whichever of these failures comes. Here and in the other
// questions about a list, names come back in the order that they were added to the index.
pub fn Index.worst_verdict(
  self,
  failure_cases: [Text],
  heading: F64,
  weather: Weather,
) -> WorstVerdict fails NoCases | UnknownCase | BadReading {
  claim never panics except [spare_wind]
  claim terminates
  claim succeeds == (@is_list(failure_cases) and are_readings(heading, weather))
  claim if succeeds {
    @is_worst_verdict(result, failure_cases, situation_of(@grid, heading, weather))
  }

  listed = @positions_of(failure_cases)
  situation = situation_of(@grid, heading, weather) else return :not_simulated
  @worst_in(listed, situation)
}

// Returns each of the grid's headings at which every listed case holds, with the most margin first,
// and equal margins in order of heading. It returns none if the weather is beyond the grid.
pub fn Index.worst_best_headings(
  self,
  failure_cases: [Text],
  weather: Weather,
) -> List<WorstChoice>? fails NoCases | UnknownCase | BadReading {
  claim never panics except [spare_wind]
  claim terminates
  claim succeeds == (@is_list(failure_cases) and rounding.is_readable(weather))
  claim if succeeds { (result is none) == @grid.is_exceeded_by(weather) }
  claim if succeeds and result is some(choices) { is_most_margin_first(choices) }
  claim if succeeds and result is some(choices) {
    @are_worst_choices(choices, failure_cases, rounding.round_weather(@grid, weather), weather.wind)
  }

  listed = @positions_of(failure_cases)
  if rounding.is_beyond_grid(@grid, weather) { return none }
  levels = rounding.round_weather(@grid, weather)

  rows = @height_rows(listed, levels)
  lowest = lowest_in_each_column(rows)
  prove @are_worst_heights(lowest, failure_cases, levels)
  ranked = ranked_above(lowest, levels.wind)
  choices = ranked.map(at => @worst_choice(listed, rows, at, lowest[at], weather.wind))
  proof grids.axis_rises(@grid.winds)
  proof grids.axis_rises(@grid.headings)
  prove every i, choice in choices {
    @is_worst_margin(choice.worst, failure_cases, ranked[i], ranked[i], levels, weather.wind)
  }

  choices
}

// Gives the worst-case verdict at the ship's heading. If that holds, it also gives the widest
// unbroken arc around the heading on which it holds everywhere, and the advice. That's the
// shortest turn to the highest wind limit that can be reached without ever having a lower one than
// now. Of two that are equally short, to within 10⁻⁹°, it's the one toward rising degrees.
pub fn Index.safe_sector(self, failure_cases: [Text], heading: F64, weather: Weather) -> Outlook
    fails NoCases | UnknownCase | BadReading {
  claim never panics except [spare_wind]
  claim terminates
  claim succeeds == (@is_list(failure_cases) and are_readings(heading, weather))
  claim if succeeds {
    @is_outlook(result, failure_cases, situation_of(@grid, heading, weather))
  }

  @outlook(failure_cases, heading, weather, enough: none)
}

// This is `safe_sector` for a ship that only wants `enough` wind to spare, less 10⁻⁹ for rounding.
// If it has that, the advice is to stay. Otherwise it's the shortest turn to one of the grid's
// headings that does, without ever having a lower limit than now. A tie goes to the higher limit,
// and then toward rising degrees. If there's no such turn, the advice is `safe_sector`'s.
//
// It's a call of its own so that the callers of `safe_sector` don't have to handle BadEnough.
pub fn Index.safe_sector_with_enough(
  self,
  failure_cases: [Text],
  heading: F64,
  weather: Weather,
  enough: F64,
) -> Outlook fails NoCases | UnknownCase | BadReading | BadEnough {
  claim never panics except [spare_wind]
  claim terminates
  claim succeeds
    == (@is_list(failure_cases)
      and are_readings(heading, weather)
      and enough.is_finite()
      and enough >= 0.0)
  claim if succeeds {
    @is_outlook(result, failure_cases, situation_of(@grid, heading, weather))
  }

  claim if succeeds and has_enough(result.verdict, enough) { result.advice is some(:stay) }

  if not grids.is_magnitude(enough) { fail BadEnough {} }
  @outlook(failure_cases, heading, weather, enough)
}

fn Index.outlook(
  self,
  failure_cases: [Text],
  heading: F64,
  weather: Weather,
  enough: F64?,
) -> Outlook fails NoCases | UnknownCase | BadReading {
  claim never panics except [spare_wind]
  claim terminates
  claim succeeds == (@is_list(failure_cases) and are_readings(heading, weather))
  claim if succeeds {
    @is_outlook(result, failure_cases, situation_of(@grid, heading, weather))
  }

  claim if succeeds and enough is some(figure) and has_enough(result.verdict, figure) {
    result.advice is some(:stay)
  }

  listed = @positions_of(failure_cases)
  situation = situation_of(@grid, heading, weather) else return Outlook { verdict: :not_simulated }
  verdict = @worst_in(listed, situation)
  :holds(now) = verdict else return Outlook { verdict }

  Situation { place, levels, wind } = situation
  rows = @height_rows(listed, levels)
  lowest = lowest_in_each_column(rows)
  prove @are_worst_heights(lowest, failure_cases, levels)
  proof clear_is_the_same(self, lowest, failure_cases, levels)
  proof grids.axis_rises(@grid.winds)
  sector = turning.sector(@grid, lowest, place, levels.wind + 1)
  if enough is some(figure) and is_enough(now.margin, figure) {
    return Outlook { verdict, sector, advice: :stay }
  }

  route = @turn_for_more(lowest, place, wind, enough)
    else return Outlook { verdict, sector, advice: :stay }

  to = @worst_choice(listed, rows, route.end, lowest[route.end], wind)
  Outlook { verdict, sector, advice: :turn(Turn { degrees: route.degrees, to }) }
}

// Returns the nearest turn that gains enough, if there's a figure and such a turn, or else the
// best.
fn Index.turn_for_more(
  self,
  lowest: [Size],
  place: Place,
  wind: F64,
  enough: F64?,
) -> turning.Route? {
  proved require turning.are_heights(@grid.headings, lowest, place)
  proved require every height in lowest { height <= @grid.winds.size }
  claim never panics except [spare_wind]
  claim if result is some(route) { turning.is_safe_gain(@grid.headings, lowest, place, route) }

  if enough is some(figure) {
    now = turning.height_at(lowest, place)
    gains_enough =
      lowest.map(height => height > now and is_enough(margin(@grid.winds, height, wind), figure))
    nearest = turning.nearest_turn(@grid, lowest, gains_enough, place)
    if nearest is not none { return nearest }
  }

  turning.best_turn(@grid, lowest, place)
}

// Decimals round as floats, so 20 - 15.3 is a hair under 4.7. A margin may be this much short.
const wind_tolerance = 1e-9

fn is_enough(margin: Margin, figure: F64) -> Bool { margin.extra_wind >= figure - wind_tolerance }

// Returns where the named cases are in the index, in rising order and each once.
fn Index.positions_of(self, names: [Text]) -> List<Size> fails NoCases | UnknownCase {
  claim never panics
  claim succeeds == @is_list(names)
  claim if succeeds { @are_positions(result, names) }

  if names.is_empty() { fail NoCases {} }
  if names.filter(name => not @cases.has(name)).min() is some(name) { fail UnknownCase { name } }

  var positions = names.map(name => Size(@cases.position(name) else panic("each name is known")))
  positions.sort()
  positions.dedup()
  positions
}

fn Index.worst_in(self, listed: [Size], situation: Situation) -> WorstVerdict {
  proved require @is_selection(listed) and is_within(situation.levels, @grid)
  proved require situation.place.before < @grid.headings.size
    and situation.place.after < @grid.headings.size
  claim never panics except [spare_wind]
  claim every names: List<Text> {
    if @are_positions(listed, names) { @is_worst_verdict(result, names, situation) }
  }

  Situation { place, levels, wind } = situation
  heights = @heights_between(listed, place, levels)
  lowest = heights.min() else panic("a case is listed")
  if lowest <= levels.wind {
    return :loses_position(@names_up_to(listed, i => heights[i], levels.wind))
  }

  if levels.is_beyond_grid { return :not_simulated }
  :holds(@worst_margin(listed, i => heights[i], lowest, wind))
}

// Returns each listed case's height, which is the lower of those on either side of the ship.
fn Index.heights_between(self, listed: [Size], place: Place, levels: Levels) -> List<Size> {
  proved require @is_selection(listed) and is_within(levels, @grid)
  proved require place.before < @grid.headings.size and place.after < @grid.headings.size
  claim never panics
  claim result.size == listed.size and every i, at in listed {
    result[i] == @height_between(@cases.key_at(at), place.before, place.after, levels)
      and result[i] <= @grid.winds.size
  }

  listed.map(at => {
    @cases.value_at(at)[levels.wave].lower_height(place.before, place.after, levels.current)
  })
}

// Returns a row for each listed case, with its height at each heading.
fn Index.height_rows(self, listed: [Size], levels: Levels) -> List<List<Size>> {
  proved require @is_selection(listed) and is_within(levels, @grid)
  claim never panics
  claim @are_rows(result, listed, levels)

  listed.map(at => @cases.value_at(at)[levels.wave].heights_at(levels.current))
}

fn lowest_in_each_column(rows: [List<Size>]) -> List<Size> {
  proved require rows.size > 0 and every row in rows { row.size == rows[0].size }
  claim never panics
  claim result.size == rows[0].size
    and every at, height in result { is_lowest(rows, rows.size, at, height) }

  var lowest = copy rows[0]
  for i in 1..rows.size {
    for at, height in rows[i] { lowest[at] = min(lowest[at], height) }
  }

  lowest
}

// Returns the positions of the heights that are above a level, highest first.
fn ranked_above(heights: [Size], level: Size) -> List<Size> {
  claim never panics
  claim every at in result { at < heights.size and level < heights[at] }
  claim every at, height in heights { height <= level or result.has(at) }
  claim every j in 0..result.size {
    every i in 0..j {
      heights[result[i]] > heights[result[j]]
        or (heights[result[i]] == heights[result[j]] and result[i] < result[j])
    }
  }

  var ranked = List<Size>()
  for at, height in heights {
    invariant every j in 0..ranked.size {
      every i in 0..j { ranked[i] < ranked[j] }
    }

    if level < height { ranked.push(at) }
  }

  ranked.sort_by_int(at => -heights[at])
  ranked
}

fn Index.worst_choice(
  self,
  listed: [Size],
  rows: [List<Size>],
  at: Size,
  lowest: Size,
  wind: F64,
) -> WorstChoice {
  proved require @is_selection(listed)
    and rows.size == listed.size
    and every row in rows { at < row.size }
  proved require at < @grid.headings.size and 0 < lowest <= @grid.winds.size
  claim never panics except [spare_wind]
  claim identical(result.heading, @grid.headings[at])
  claim is_margin(result.worst.margin, @grid.winds, lowest, wind)
  claim every names: List<Text> {
    every levels: Levels {
      if @are_positions(listed, names)
          and @are_rows(rows, listed, levels)
          and levels.wind < lowest == @worst_height(names, at, levels) {
        @is_worst_margin(result.worst, names, at, at, levels, wind)
      }
    }
  }

  worst = @worst_margin(listed, i => rows[i][at], lowest, wind)
  WorstChoice { heading: @grid.headings[at], worst }
}

// height_of takes a position in `listed`, and `lowest` is the least that it returns.
fn Index.worst_margin(
  self,
  listed: [Size],
  height_of: fn(Size) -> Size,
  lowest: Size,
  wind: F64,
) -> WorstMargin {
  least = margin(@grid.winds, lowest, wind)
  WorstMargin {
    margin: least,
    limiting_cases: if least.is_top_of_grid { [] } else { @names_up_to(listed, height_of, lowest) },
  }
}

// Names the listed cases whose height is at most `most`.
fn Index.names_up_to(self, listed: [Size], height_of: fn(Size) -> Size, most: Size) -> List<Text> {
  proved require @is_selection(listed)
  claim every name in result {
    any i, at in listed { name == @cases.key_at(at) and height_of(i) <= most }
  }

  claim every i, at in listed { height_of(i) > most or result.has(@cases.key_at(at)) }
  claim @are_in_order(result)

  var names = List<Text>()
  for i, at in listed {
    if height_of(i) <= most { names.push(@cases.key_at(at)) }
  }

  names
}
