import holdfast { Grid, Index, Table, Weather }

// Your simulator goes here. This ship feels the weather most on its side.
fn holds_position(thrust: F64, heading: F64, weather: Weather) -> Bool {
  load = weather.wind + 10.0 * weather.current + 2.0 * weather.wave
  load * (1.0 + heading.to_radians().sin().abs()) <= thrust
}

// Ashore, build an index with a table for each failure case, and save it.
fn build() -> List<u8> {
  grid = Grid.new(
    headings: List.filled_by(24, i => 15.0 * F64(i)),
    winds: [0.0, 5.0, 10.0, 15.0, 20.0, 25.0, 30.0, 35.0, 40.0],
    currents: [0.0, 0.5, 1.0],
    waves: [0.0, 2.0, 4.0],
  )

  var index = Index.new(grid)
  for (name, thrust) in [("intact", 60.0), ("bow thruster lost", 45.0)] {
    results = Table.filled_by(grid, (heading, weather) => holds_position(thrust, heading, weather))
    index.add(name, results, stray => {
      Log.line("{stray.cell} passed, but {stray.milder_failure} failed")
    })
  }

  index.to_bytes()
}

// On the bridge, load the index, and ask about the heading and the weather that you measure.
fn main() {
  index = Index.from_bytes(build())
  (heading, weather) = (40.0, Weather { wind: 12.5, current: 0.3, wave: 1.2 })
  match index.verdict("intact", heading, weather) {
    :holds(margin) => Console.print("Intact, it holds with {margin.extra_wind} more wind to spare.")
    :loses_position => Console.print("Intact, it loses position.")
    :not_simulated => Console.print("This wasn't simulated.")
  }

  // Now ask about whichever failure is worst, and where to turn.
  outlook = index.safe_sector(index.failure_cases(), heading, weather)
  match outlook.verdict {
    :holds(worst) => Console.print("At worst, it has {worst.margin.extra_wind} to spare.")
    :loses_position(names) => Console.print("It loses position by {names.join(" and ")}.")
    :not_simulated => Console.print("This wasn't simulated.")
  }

  if outlook.sector is some(:arc(from, to)) { Console.print("It holds from {from}° to {to}°.") }
  if outlook.advice is some(:turn(turn)) {
    spare = turn.to.worst.margin.extra_wind
    Console.print("Turn {turn.degrees}° to {turn.to.heading}°, to have {spare} to spare.")
  }
}
