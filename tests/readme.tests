// README.md's example of the questions about a list.

import holdfast { Index, Weather }
import system { FakeStdout }
import ./asking { wind_of }
import ./ships { damaged_ship }

fn show_worst_case(display: Index, now: Weather) {
  names: List<Text> = ["port", "starboard"]
  match display.worst_verdict(names, 75.0, now) {
    :holds(worst) => Console.print("75° holds up to {worst.margin.wind_limit}")
    :loses_position(losing) => Console.print("75° loses position by {losing.join(" and ")}")
    :not_simulated => Console.print("75° is outside the table")
  }

  if display.worst_best_headings(names, now) is some([best, ..]) {
    Console.print("{best.heading}° is best, and holds up to {best.worst.margin.wind_limit}")
  }

  outlook = display.safe_sector(names, 45.0, now)
  if outlook.sector is some(:arc(from, to)) { Console.print("safe from {from}° to {to}°") }
  if outlook.advice is some(:turn(turn)) {
    limiting = turn.to.worst.limiting_cases.join(" and ")
    Console.print("turn {turn.degrees}° to {turn.to.heading}°, limited by {limiting}")
  }
}

test "the example prints what README.md says" {
  var stdout = FakeStdout.new()
  with Console = edit stdout { show_worst_case(damaged_ship(), wind_of(15.0)) }
  expect stdout.out.utf8_lossy() == """
    75° loses position by port
    180° is best, and holds up to 40
    safe from 300° to 60°
    turn -45° to 0°, limited by port and starboard

    """
}
