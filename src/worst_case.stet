// The verdict for a list of failure cases, any one of which may come.

part of holdfast

// :loses_position names every listed case that does.
pub type WorstVerdict = holds(WorstMargin) | loses_position(List<Text>) | not_simulated

pub data WorstMargin {
  // The margin of the lowest wind limit.
  margin: Margin,

  // Every listed case with that limit. None is named at the top of the grid, where none failed.
  limiting_cases: List<Text>,
}

// Says whether the ship holds its position whichever of these failures comes. Here and in the other
// questions about a list, names come back in the order that they were added to the index.
pub fn Index.worst_verdict(
  self,
  failure_cases: [Text],
  heading: F64,
  weather: Weather,
) -> WorstVerdict fails NoCases | UnknownCase | BadReading {
  claim never panics except [spare_wind]
  claim terminates
  claim succeeds == (@is_list(failure_cases) and are_readings(heading, weather))
  claim if succeeds {
    @is_worst_verdict(result, failure_cases, situation_of(@grid, heading, weather))
  }

  listed = @positions_of(failure_cases)
  situation = situation_of(@grid, heading, weather) else return :not_simulated
  @worst_in(listed, situation)
}

fn Index.worst_in(self, listed: [Size], situation: Situation) -> WorstVerdict {
  proved require @is_selection(listed) and is_within(situation.levels, @grid)
  proved require situation.place.before < @grid.headings.size
    and situation.place.after < @grid.headings.size
  claim never panics except [spare_wind]
  claim every names: List<Text> {
    if @are_positions(listed, names) { @is_worst_verdict(result, names, situation) }
  }

  Situation { place, levels, wind } = situation
  heights = @heights_between(listed, place, levels)
  lowest = heights.min() else panic("a case is listed")
  if lowest <= levels.wind {
    return :loses_position(@names_up_to(listed, i => heights[i], levels.wind))
  }

  if levels.is_beyond_grid { return :not_simulated }
  :holds(@worst_margin(listed, i => heights[i], lowest, wind))
}
