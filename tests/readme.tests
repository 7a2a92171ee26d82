// README.md's examples.

import holdfast { Choice, Grid, Index, Margin, Table, Weather }
import system { FakeStdout }
import /src/helpers { spaced }
import ./asking { judged, wind_of }
import ./ships { damaged_ship, index_of }

test "the first example answers at its four headings, and not between them" {
  grid = Grid.new(spaced(4, 90.0), spaced(4, 10.0), spaced(3, 0.5), spaced(3, 2.0))
  results = Table.filled_by(grid, (heading, weather) => {
    load = weather.wind + 10.0 * weather.current + 2.0 * weather.wave
    load <= if heading == 0.0 or heading == 180.0 { 35.0 } else { 20.0 }
  })

  index = index_of(results, "intact")
  now = Weather { wind: 12.5, current: 0.3, wave: 1.2 }
  margin = Margin { extra_wind: 7.5, wind_limit: 20.0, is_top_of_grid: false }
  expect index.verdict("intact", 0.0, now) == :holds(margin)
  expect index.best_headings("intact", now)
    == [Choice { heading: 0.0, margin }, Choice { heading: 180.0, margin }]
  for wind in [5.0, 25.0] { expect judged(index, 45.0, wind) == :not_simulated }
}

fn show_worst_case(display: Index, now: Weather) {
  names: List<Text> = ["port", "starboard"]
  match display.worst_verdict(names, 75.0, now) {
    :holds(worst) => Console.print("75° holds up to {worst.margin.wind_limit}")
    :loses_position(losing) => Console.print("75° loses position by {losing.join(" and ")}")
    :not_simulated => Console.print("75° is outside the table")
  }

  if display.worst_best_headings(names, now) is some([best, ..]) {
    Console.print("{best.heading}° is best, and holds up to {best.worst.margin.wind_limit}")
  }

  outlook = display.safe_sector(names, 45.0, now)
  if outlook.sector is some(:arc(from, to)) { Console.print("safe from {from}° to {to}°") }
  if outlook.advice is some(:turn(turn)) {
    limiting = turn.to.worst.limiting_cases.join(" and ")
    Console.print("turn {turn.degrees}° to {turn.to.heading}°, limited by {limiting}")
  }
}

test "the second example prints what README.md says" {
  var stdout = FakeStdout.new()
  with Console = edit stdout { show_worst_case(damaged_ship(), wind_of(15.0)) }
  expect stdout.out.utf8_lossy() == """
    75° loses position by port
    180° is best, and holds up to 40
    safe from 300° to 60°
    turn -45° to 0°, limited by port and starboard

    """
}
