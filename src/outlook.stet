// The safe sector and the advice, for a list of failure cases.

part of holdfast

// There's a sector and advice just when the verdict holds.
pub data Outlook { verdict: WorstVerdict, sector: Sector? = none, advice: Advice? = none }

pub type Advice = turn(Turn) | stay

// The degrees are positive toward rising headings, and are over 180 if the short way is barred.
pub data Turn { degrees: F64, to: WorstChoice }

pub data BadEnough {}

BadEnough is Shown {
  fn text(self) -> Text {
    "the wind to spare that's enough has to be finite and not negative"
  }
}

// Gives the worst-case verdict at the ship's heading. If that holds, it also gives the widest
// unbroken arc around the heading on which it holds everywhere, and the advice. That's the
// shortest turn to the highest wind limit that can be reached without ever having a lower one than
// now. Of two that are equally short, to within 10⁻⁹°, it's the one toward rising degrees.
pub fn Index.safe_sector(self, failure_cases: [Text], heading: F64, weather: Weather) -> Outlook
    fails NoCases | UnknownCase | BadReading {
  claim never panics except [spare_wind]
  claim terminates
  claim succeeds == (@is_list(failure_cases) and are_readings(heading, weather))
  claim if succeeds {
    @is_outlook(result, failure_cases, situation_of(@grid, heading, weather))
  }

  @outlook(failure_cases, heading, weather, enough: none)
}

// This is `safe_sector` for a ship that only wants `enough` wind to spare, less 10⁻⁹ for rounding.
// If it has that, the advice is to stay. Otherwise it's the shortest turn to one of the grid's
// headings that does, without ever having a lower limit than now. A tie goes to the higher limit,
// and then toward rising degrees. If there's no such turn, the advice is `safe_sector`'s.
//
// It's a call of its own so that the callers of `safe_sector` don't have to handle BadEnough.
pub fn Index.safe_sector_with_enough(
  self,
  failure_cases: [Text],
  heading: F64,
  weather: Weather,
  enough: F64,
) -> Outlook fails NoCases | UnknownCase | BadReading | BadEnough {
  claim never panics except [spare_wind]
  claim terminates
  claim succeeds
    == (@is_list(failure_cases)
      and are_readings(heading, weather)
      and enough.is_finite()
      and enough >= 0.0)
  claim if succeeds {
    @is_outlook(result, failure_cases, situation_of(@grid, heading, weather))
  }

  claim if succeeds and has_enough(result.verdict, enough) { result.advice is some(:stay) }

  if not grids.is_magnitude(enough) { fail BadEnough {} }
  @outlook(failure_cases, heading, weather, enough)
}

// Both calls above are this one, with or without a figure, so their claims are proved here once.
fn Index.outlook(
  self,
  failure_cases: [Text],
  heading: F64,
  weather: Weather,
  enough: F64?,
) -> Outlook fails NoCases | UnknownCase | BadReading {
  claim never panics except [spare_wind]
  claim terminates
  claim succeeds == (@is_list(failure_cases) and are_readings(heading, weather))
  claim if succeeds {
    @is_outlook(result, failure_cases, situation_of(@grid, heading, weather))
  }

  claim if succeeds and enough is some(figure) and has_enough(result.verdict, figure) {
    result.advice is some(:stay)
  }

  listed = @positions_of(failure_cases)
  situation = situation_of(@grid, heading, weather) else return Outlook { verdict: :not_simulated }
  verdict = @worst_in(listed, situation)
  :holds(now) = verdict else return Outlook { verdict }

  Situation { place, levels, wind } = situation
  rows = @height_rows(listed, levels)
  lowest = lowest_in_each_column(rows)
  prove @are_worst_heights(lowest, failure_cases, levels)
  proof clear_is_the_same(self, lowest, failure_cases, levels)
  proof grids.axis_rises(@grid.winds)
  sector = turning.sector(@grid, lowest, place, levels.wind + 1)
  if enough is some(figure) and is_enough(now.margin, figure) {
    return Outlook { verdict, sector, advice: :stay }
  }

  route = @turn_for_more(lowest, place, wind, enough)
    else return Outlook { verdict, sector, advice: :stay }

  to = @worst_choice(listed, rows, route.end, lowest[route.end], wind)
  Outlook { verdict, sector, advice: :turn(Turn { degrees: route.degrees, to }) }
}

// Returns the nearest turn that gains enough, if there's a figure and such a turn, or else the
// best.
fn Index.turn_for_more(
  self,
  lowest: [Size],
  place: Place,
  wind: F64,
  enough: F64?,
) -> turning.Route? {
  proved require turning.are_heights(@grid.headings, lowest, place)
  proved require every height in lowest { height <= @grid.winds.size }
  claim never panics except [spare_wind]
  claim if result is some(route) { turning.is_safe_gain(@grid.headings, lowest, place, route) }

  if enough is some(figure) {
    now = turning.height_at(lowest, place)
    gains_enough =
      lowest.map(height => height > now and is_enough(margin(@grid.winds, height, wind), figure))
    nearest = turning.nearest_turn(@grid, lowest, gains_enough, place)
    if nearest is not none { return nearest }
  }

  turning.best_turn(@grid, lowest, place)
}

// Decimals round as floats, so 20 - 15.3 is a hair under 4.7. A margin may be this much short.
const wind_tolerance = 1e-9

fn is_enough(margin: Margin, figure: F64) -> Bool { margin.extra_wind >= figure - wind_tolerance }
