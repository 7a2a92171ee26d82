// How the tests ask their questions, and write the answers that they expect.

import holdfast { Advice, Index, Margin, Outlook, Turn, Verdict, Weather, WorstChoice, WorstMargin }
import ./plain_worst

pub fn wind_of(wind: F64) -> Weather { Weather { wind, current: 0.0, wave: 0.0 } }

// Asks about the index's first failure case.
pub fn judged(index: Index, heading: F64, wind: F64 = 15.0) -> Verdict {
  index.verdict(index.failure_cases()[0], heading, wind_of(wind))
}

// Asks about all of the index's failure cases.
pub fn outlook(index: Index, heading: F64, enough: F64? = none, wind: F64 = 15.0) -> Outlook {
  outlook_for(index, index.failure_cases(), heading, wind_of(wind), enough)
}

fn outlook_for(
  index: Index,
  names: [Text],
  heading: F64,
  weather: Weather,
  enough: F64?,
) -> Outlook {
  figure = enough else return index.safe_sector(names, heading, weather)
  index.safe_sector_with_enough(names, heading, weather, figure)
}

pub fn expect_plain_outlook(
  index: Index,
  names: [Text],
  heading: F64,
  weather: Weather,
  enough: F64? = none,
) {
  expect outlook_for(index, names, heading, weather, enough) == Outlook {
    verdict: plain_worst.verdict(index, names, heading, weather),
    sector: plain_worst.sector(index, names, heading, weather),
    advice: match enough {
      some(figure) => plain_worst.advice_with_enough(index, names, heading, weather, figure)
      none => plain_worst.advice(index, names, heading, weather)
    },
  }
}

pub fn holds(extra_wind: F64, wind_limit: F64, is_top_of_grid: Bool = false) -> Verdict {
  :holds(Margin { extra_wind, wind_limit, is_top_of_grid })
}

// The verdict in a wind of 15, where every run passes on the grid of `ships.index_with`.
pub const at_the_top = holds(25.0, 40.0, is_top_of_grid: true)

// The margin that the grid of `ships.index_with` gives for a limit.
pub fn limited(wind_limit: F64, limiting_cases: [Text], wind: F64 = 15.0) -> WorstMargin {
  is_top_of_grid = wind_limit == 40.0
  margin = Margin { extra_wind: wind_limit - wind, wind_limit, is_top_of_grid }
  WorstMargin { margin, limiting_cases }
}

pub fn turn(degrees: F64, heading: F64, worst: WorstMargin) -> Advice {
  :turn(Turn { degrees, to: WorstChoice { heading, worst } })
}
