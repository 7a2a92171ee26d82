// The questions about a list of failure cases, any one of which may come.

part of holdfast

// :loses_position names every listed case that does.
pub type WorstVerdict = holds(WorstMargin) | loses_position(List<Text>) | not_simulated

pub data WorstMargin {
  // The margin of the lowest wind limit.
  margin: Margin,

  // Every listed case with that limit. None is named at the top of the grid, where none failed.
  limiting_cases: List<Text>,
}

pub data NoCases {}

NoCases is Shown {
  fn text(self) -> Text { "the list of failure cases is empty" }
}

// Says whether the ship holds its position whichever of these failures comes. Here and in the other
// questions about a list, names come back in the order that they were added to the index.
pub fn Index.worst_verdict(
  self,
  failure_cases: [Text],
  heading: F64,
  weather: Weather,
) -> WorstVerdict fails NoCases | UnknownCase | BadReading {
  listed = @positions_of(failure_cases)
  around = grids.headings_around(@grid, heading)
  levels = grids.round_weather(@grid, weather) else return :not_simulated
  (before, after) = around else return :not_simulated

  heights = @heights_between(listed, before, after, levels)
  lowest = heights.min() else panic("a case is listed")
  if levels.wind < lowest {
    :holds(@worst_margin(listed, heights, lowest, weather.wind))
  } else {
    :loses_position(@names_up_to(listed, heights, levels.wind))
  }
}

// Returns where the named cases are in the index, in rising order and each once.
fn Index.positions_of(self, names: [Text]) -> List<Size> fails NoCases | UnknownCase {
  if names.is_empty() { fail NoCases {} }
  if names.filter(name => not @cases.has(name)).min() is some(name) { fail UnknownCase { name } }

  var positions = names.map(name => Size(@cases.position(name) else panic("each name is known")))
  positions.sort()
  positions.dedup()
  positions
}

// Returns each listed case's height, which is the lower of those at two headings.
fn Index.heights_between(
  self,
  listed: [Size],
  before: Size,
  after: Size,
  levels: grids.Levels,
) -> List<Size> {
  listed.map(at => @cases.value_at(at)[levels.wave].lower_height(before, after, levels.current))
}

// Takes each listed case's height, and the lowest of them.
fn Index.worst_margin(
  self,
  listed: [Size],
  heights: [Size],
  lowest: Size,
  wind: F64,
) -> WorstMargin {
  least = margin(@grid.winds, lowest, wind)
  WorstMargin {
    margin: least,
    limiting_cases: if least.is_top_of_grid { [] } else { @names_up_to(listed, heights, lowest) },
  }
}

// Names the listed cases whose height is at most `most`.
fn Index.names_up_to(self, listed: [Size], heights: [Size], most: Size) -> List<Text> {
  var names = List<Text>()
  for i, at in listed {
    if heights[i] <= most { names.push(@cases.key_at(at)) }
  }

  names
}
