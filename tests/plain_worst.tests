// Slow, plain versions of the questions about a list, written from their rules. They only ask for
// one case's verdict at one heading, which plain.tests checks against the raw table.

import holdfast {
  Advice, Index, Margin, Sector, Turn, Weather, WorstChoice, WorstMargin, WorstVerdict,
}
import ./plain

pub fn verdict(index: Index, names: [Text], heading: F64, weather: Weather) -> WorstVerdict {
  var losing = List<Text>(), holding = List<(Text, Margin)>(), is_simulated = true
  for name in index.failure_cases().filter(added => names.has(added)) {
    match index.verdict(name, heading, weather) {
      :holds(margin) => holding.push((name, margin))
      :loses_position => losing.push(name)
      :not_simulated => is_simulated = false
    }
  }

  if not losing.is_empty() { return :loses_position(losing) }
  if not is_simulated { return :not_simulated }
  (_, least) = holding.min_by(((_, margin)) => margin.wind_limit) else panic("no case is listed")
  limiting = holding.filter(((_, margin)) => margin == least and not margin.is_top_of_grid)
  :holds(WorstMargin { margin: least, limiting_cases: limiting.map(((name, _)) => name) })
}

pub fn best_headings(index: Index, names: [Text], weather: Weather) -> List<WorstChoice>? {
  if plain.is_beyond(index.grid, weather) { return none }

  var choices = List<WorstChoice>()
  for heading in index.grid.headings {
    if verdict(index, names, heading, weather) is :holds(worst) {
      choices.push(WorstChoice { heading, worst })
    }
  }

  choices.sorted_by(choice => (-choice.worst.margin.wind_limit, choice.heading))
}

// The grid's headings have to be multiples of 7.5°, and the ship's a multiple of this. A turn in
// these steps then meets each of the grid's headings, and some heading in each gap. Two turns that
// are within 10⁻⁹° of each other are then exactly as long.
const step = 3.75

// Lists each heading and its margin, turning one way for as long as the limit is at least `least`.
fn swept(
  index: Index,
  names: [Text],
  heading: F64,
  weather: Weather,
  way: F64,
  least: F64,
) -> List<WorstChoice> {
  var passed = List<WorstChoice>()
  for steps in 0..=96 {
    reached = (heading + way * step * F64(steps)).floor_mod(360.0)
    :holds(worst) = verdict(index, names, reached, weather) else break
    if worst.margin.wind_limit < least { break }
    passed.push(WorstChoice { heading: reached, worst })
  }

  passed
}

pub fn sector(index: Index, names: [Text], heading: F64, weather: Weather) -> Sector? {
  falling = swept(index, names, heading, weather, way: -1.0, least: 0.0)
  rising = swept(index, names, heading, weather, way: 1.0, least: 0.0)
  if rising.size > 96 { return :whole_circle }
  :arc((try falling.last()).heading, (try rising.last()).heading)
}

pub fn advice(index: Index, names: [Text], heading: F64, weather: Weather) -> Advice? {
  :holds(now) = verdict(index, names, heading, weather) else return none
  var turns = List<Turn>()
  for way in [-1.0, 1.0] {
    for steps, to in swept(index, names, heading, weather, way, least: now.margin.wind_limit) {
      if index.grid.headings.has(to.heading)
          and to.worst.margin.wind_limit > now.margin.wind_limit {
        turns.push(Turn { degrees: way * step * F64(steps), to })
      }
    }
  }

  best = turns.min_by(turn => (-turn.to.worst.margin.wind_limit, turn.degrees.abs(), -turn.degrees))
  if best is some(turn) { :turn(turn) } else { :stay }
}

pub fn advice_with_enough(
  index: Index,
  names: [Text],
  heading: F64,
  weather: Weather,
  enough: F64,
) -> Advice? {
  :holds(now) = verdict(index, names, heading, weather) else return none
  if now.margin.extra_wind >= enough - 1e-9 { return :stay }

  var turns = List<Turn>()
  for way in [-1.0, 1.0] {
    for steps, to in swept(index, names, heading, weather, way, least: now.margin.wind_limit) {
      if index.grid.headings.has(to.heading) and to.worst.margin.extra_wind >= enough - 1e-9 {
        turns.push(Turn { degrees: way * step * F64(steps), to })
      }
    }
  }

  best = turns.min_by(turn => (turn.degrees.abs(), -turn.to.worst.margin.wind_limit, -turn.degrees))
  if best is some(turn) { :turn(turn) } else { advice(index, names, heading, weather) }
}
