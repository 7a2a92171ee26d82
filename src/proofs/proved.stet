// What the proofs in proved.stet need on the way to its claims.

part of proved

proof fn allowed_is_safe(results: Table, weather: Weather) {
  claim every heading in 0..results.grid.headings.size {
    every wind: F64 {
      if rules.allows(results, heading, wind, weather.current, weather.wave) {
        nothing_failed(results, heading, Weather { ..weather, wind })
      }
    }
  }

  grids.axis_rises(results.grid.winds)
  grids.axis_rises(results.grid.currents)
  grids.axis_rises(results.grid.waves)
}

proof fn safe_is_allowed(results: Table, cell: Cell) {
  require results.grid.has(cell)

  spec weather = results.grid.weather_at(cell)
  claim if nothing_failed(results, cell.heading, weather) {
    rules.allows(results, cell.heading, weather.wind, weather.current, weather.wave)
  }

  grids.axis_rises(results.grid.winds)
  grids.axis_rises(results.grid.currents)
  grids.axis_rises(results.grid.waves)
  prove if nothing_failed(results, cell.heading, weather) {
    boundary.counts_as_pass(results, cell.heading, cell.wind, cell.current, cell.wave)
  }
}

proof fn neighbors_are_unique(a: [F64], b: [F64], heading: F64) {
  require grids.is_axis(a), a == b
  claim every from in 0..a.size {
    every to in 0..a.size {
      every other_from in 0..a.size {
        every other_to in 0..a.size {
          if circle.is_between(a, from, to, heading)
              and circle.is_between(b, other_from, other_to, heading) {
            from == other_from and to == other_to
          }
        }
      }
    }
  }

  grids.axis_rises(a)
}
