// Builds an index as an engineer would ashore, and then loads it as a display would on the bridge.

import holdfast {
  Advice, Cell, Grid, Index, Margin, Sector, StrayPass, Table, Weather, WorstMargin,
}
import ./vessel { Thrust }

fn main() {
  saved = build_index().to_bytes()
  index = Index.from_bytes(saved)
  results = index.grid.cell_count() * index.failure_cases().size
  Console.print("{results.with_commas()} results are stored in {saved.size.with_commas()} bytes.")

  (heading, weather) = (52.0, Weather { wind: 17.3, current: 0.85, wave: 2.8 })
  Console.print("\nNow at {describe(heading, weather)}")
  for failure_case in index.failure_cases() { show(index, failure_case, heading, weather) }

  show_worst_case(index, heading, weather)
  Console.print("\nAfter turning to 25°")
  show_worst_case(index, 25.0, weather)
  show_enough(index, 25.0, weather, enough: 5.0)
}

fn build_index() -> Index {
  grid = Grid.new(axis(24, 15.0), axis(81, 0.5), axis(21, 0.125), axis(17, 0.5))
  var index = Index.new(grid)

  intact = simulate_all(grid, Thrust { surge: 900.0, sway: 800.0 })
  index.add("intact", intact, stray => warn(grid, stray))

  // Suppose that one run passed by mistake.
  var weakened = simulate_all(grid, Thrust { surge: 450.0, sway: 380.0 })
  weakened.set(Cell { heading: 6, wind: 60, current: 8, wave: 6 }, passes: true)
  index.add("port switchboard lost", weakened, stray => warn(grid, stray))
  index
}

fn axis(count: Size, step: F64) -> List<F64> { List.filled_by(count, i => F64(i) * step) }

fn simulate_all(grid: Grid, thrust: Thrust) -> Table {
  Table.filled_by(grid, (heading, weather) => vessel.holds(thrust, heading, weather))
}

fn warn(grid: Grid, stray: StrayPass) {
  Console.print("Dropped the pass at {describe_cell(grid, stray.cell)},")
  Console.print("since a run failed at {describe_cell(grid, stray.milder_failure)}.")
}

fn show(index: Index, failure_case: Str, heading: F64, weather: Weather) {
  verdict = match index.verdict(failure_case, heading, weather) {
    :holds(margin) => "holds, with {spare(margin)} of wind to spare"
    :loses_position => "LOSES POSITION"
    :not_simulated => "NOT SIMULATED"
  }

  Console.print("\n{failure_case}: {verdict}")
  choices = index.best_headings(failure_case, weather) else return
  for choice in choices.first_items(8) {
    bar = "#".repeat(choice.margin.extra_wind.to_int_clamped(0, 24))
    Console.print(
      "  {choice.heading.to_fixed(0).pad_start(3)}° {bar.pad_end(24)} {spare(choice.margin)}"
    )
  }
}

fn show_worst_case(index: Index, heading: F64, weather: Weather) {
  outlook = index.safe_sector(index.failure_cases(), heading, weather)
  verdict = match outlook.verdict {
    :holds(worst) => "holds, with {describe_worst(worst)}"
    :loses_position(names) => "LOSES POSITION ({names.join(", ")})"
    :not_simulated => "NOT SIMULATED"
  }

  Console.print("\nworst case: {verdict}")
  if outlook.sector is some(sector) { Console.print("  safe sector: {describe_sector(sector)}") }
  if outlook.advice is some(advice) { Console.print("  advice: {describe_advice(advice)}") }
}

fn show_enough(index: Index, heading: F64, weather: Weather, enough: F64) {
  outlook = index.safe_sector_with_enough(index.failure_cases(), heading, weather, enough)
  advice = outlook.advice else return
  Console.print("  if {enough} m/s is enough: {describe_advice(advice)}")
}

fn describe_worst(worst: WorstMargin) -> Text {
  to_spare = "{spare(worst.margin)} of wind to spare"
  if worst.limiting_cases.is_empty() { return to_spare }
  "{to_spare} (limited by {worst.limiting_cases.join(", ")})"
}

fn describe_sector(sector: Sector) -> Text {
  match sector {
    :arc(from, to) => "{from}° to {to}°"
    :whole_circle => "the whole circle"
  }
}

fn describe_advice(advice: Advice) -> Text {
  :turn(turn) = advice else return "stay on this heading"
  sign = if turn.degrees > 0.0 { "+" } else { "" }
  "turn {sign}{turn.degrees}° to {turn.to.heading}°, for {describe_worst(turn.to.worst)}"
}

// This rounds down, so that the screen never shows more margin than there is.
fn spare(margin: Margin) -> Text {
  shown = ((margin.extra_wind * 10.0).floor() / 10.0).to_fixed(1)
  if margin.is_top_of_grid { "{shown} m/s or more" } else { "{shown} m/s" }
}

fn describe_cell(grid: Grid, cell: Cell) -> Text {
  describe(grid.headings[cell.heading], grid.weather_at(cell))
}

fn describe(heading: F64, weather: Weather) -> Text {
  "{heading}°, wind {weather.wind} m/s, current {weather.current} m/s, waves {weather.wave} m"
}
