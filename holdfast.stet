// Stores pass-or-fail tables of a ship's ability to hold its position, as the boundary between
// passing and failing, and answers a display's questions from the stored bits.

pub module

part src/worst_case, src/ranking, src/outlook, src/listed
part src/terms, src/worst_terms, src/proofs/holdfast, src/proofs/worst_case

import ./src/boundary
import ./src/chain { Chain }
import ./src/circle { Place }
import ./src/format
import ./src/grid as grids
import ./src/rounding { Levels }
import ./src/rules { allows }
import ./src/steps { Shape }
import ./src/tables
import ./src/turning

pub type Axis = grids.Axis
pub type BadGrid = grids.BadGrid
pub type BadReading = grids.BadReading
pub type Cell = grids.Cell
pub type FreshInterval = chain.FreshInterval
pub type Grid = grids.Grid
pub type Sector = turning.Sector
pub type StrayPass = boundary.StrayPass
pub type Table = tables.Table
pub type Unreadable = format.Unreadable
pub type Weather = grids.Weather
pub type WrongSize = tables.WrongSize

// Only :holds is an approval. :not_simulated means that the heading is in too wide a gap, or that
// the weather is beyond the grid and the ship isn't known to lose position in it.
pub type Verdict = holds(Margin) | loses_position | not_simulated

pub data Margin {
  // How much more wind the ship could take, if the current and the waves stay as they are.
  extra_wind: F64,

  // The strongest wind that's approved, which is one of the grid's values.
  wind_limit: F64,

  // Whether no stronger wind was simulated, so that the real margin may be larger.
  is_top_of_grid: Bool,
}

pub type BadCase = duplicate(Text) | other_grid(Text)

BadCase is Shown {
  fn text(self) -> Text {
    match self {
      :duplicate(name) => "the index already has the failure case \"{name}\""
      :other_grid(name) => "the table for \"{name}\" isn't on the index's grid"
    }
  }
}

pub data UnknownCase { name: Text }

UnknownCase is Shown {
  fn text(self) -> Text { "the index has no failure case \"{@name}\"" }
}

// Each failure case has a chain of staircases for each wave height.
pub type Index {
  pub readonly grid: Grid,
  fresh_interval: FreshInterval,
  cases: Map<Text, List<Chain>>,
}
  claim format.all_cover_grid(@cases, @grid, @fresh_interval)

// A longer interval between fresh starts makes the index smaller, and a verdict slower.
pub fn Index.new(take grid: Grid, fresh_interval: FreshInterval = 16) -> Index {
  claim identical(result.grid, grid) and every name: Text { not result.has_case(name) }
  claim result.fresh_interval == fresh_interval

  Index { grid, fresh_interval, cases: Map() }
}

// Adds the table for a failure case, such as "intact" or "bow tunnel lost". A pass that lies beyond
// a failure in milder weather is given to report, and stored as a failure. To refuse such a table,
// have report fail. If this call fails, the index is left as it was.
pub fn Index.add<E>(edit self, failure_case: Str, results: Table, report: fn(StrayPass) fails E)
    fails BadCase | E {
  spec is_welcome = not (old self).has_case(failure_case) and results.grid == old @grid

  // A table is refused if its name is taken or it's on another grid, and otherwise only by report.
  claim if not is_welcome { fails BadCase }
  claim if E is nothing and is_welcome { succeeds }
  claim if fails { identical(self, old self) }

  // Each stray pass is reported once, with a failure that contradicts it, and nothing else is.
  claim before boundary.tell(stray, _) {
    boundary.is_explained(results, stray) and not boundary.was_told(stray.cell)
  }

  claim if succeeds {
    every cell: Cell { boundary.was_told(cell) == boundary.is_stray(results, cell) }
  }

  // The table's boundary is stored, and the other failure cases are left alone.
  claim if succeeds { @stores(failure_case, results) }
  claim if succeeds {
    @failure_cases() == (old self).failure_cases() + [failure_case]
  }

  claim @fresh_interval == old @fresh_interval
  claim identical(@grid, old @grid) and every other: Text {
    other == failure_case or identical(@cases.get(other), (old @cases).get(other))
  }

  if @cases.has(failure_case) { fail BadCase.duplicate(failure_case) }
  if results.grid != @grid { fail BadCase.other_grid(failure_case) }

  shape = Shape { winds: @grid.winds.size, currents: @grid.currents.size }
  var writers = List.filled(@grid.waves.size, chain.Writer.new(shape, @fresh_interval))
  for heading in 0..@grid.headings.size {
    invariant every cell: Cell {
      boundary.was_told(cell) == (cell.heading < heading and boundary.is_stray(results, cell))
    }

    invariant writers.size == @grid.waves.size
    invariant every writer in writers { writer.interval == @fresh_interval }
    invariant every wave, writer in writers { has_written(writer, shape, results, wave, heading) }

    staircases = boundary.staircases_at(results, heading)
    boundary.each_stray_pass(results, heading, staircases, report)
    for wave, stairs in take staircases {
      invariant writers.size == @grid.waves.size and every i, writer in writers {
        has_written(writer, shape, results, i, if i < wave { heading + 1 } else { heading })
      }

      writers[wave].push(stairs)
    }
  }

  var chains = List<Chain>()
  for wave, writer in take writers {
    invariant chains.size == wave and are_boundary(chains, results)
    invariant every stored in chains { format.is_on_grid(stored, @grid, @fresh_interval) }

    chains.push(writer.finish())
  }

  @cases[failure_case] = chains
}

pub fn Index.to_bytes(self) -> List<u8> {
  claim never panics

  format.encode(@grid, @fresh_interval, @cases)
}

// Loads what to_bytes wrote. It checks every staircase, and keeps them in their coded form.
pub fn Index.from_bytes(bytes: [u8]) -> Index fails Unreadable {
  claim never panics
  claim terminates
  claim if succeeds { format.has_checksum(bytes) }

  (grid, fresh_interval, cases) = format.decode(bytes)
  Index { grid, fresh_interval, cases }
}

// Whatever was saved can be loaded, and is the very same index.
pub proof fn saved_index_loads(index: Index) {
  claim if index.to_bytes() returns saved { Index.from_bytes(saved).is_same_as(index) }
}

// Returns the names in the order that they were added.
pub fn Index.failure_cases(self) -> List<Text> {
  claim every name: Text { result.has(name) == @has_case(name) }

  @cases.keys()
}

// Says whether the ship holds its position, and with what margin. Weather between grid values is
// rounded up, and a heading between two of the grid's gets the worse of their answers. If those two
// are 30.05° or more apart, it's :not_simulated. So is weather beyond the grid, unless the ship
// loses position with each such reading taken as its axis's top value.
pub fn Index.verdict(self, failure_case: Str, heading: F64, weather: Weather) -> Verdict
    fails UnknownCase | BadReading {
  claim never panics except [spare_wind]
  claim terminates
  claim succeeds == (@has_case(failure_case) and are_readings(heading, weather))

  // The answer is the one that the failure case's raw table gives.
  claim every results: Table {
    if succeeds and @stores(failure_case, results) {
      is_verdict(result, results, circle.place_of(@grid, heading), weather)
    }
  }

  chains = @cases.get(failure_case) else fail UnknownCase { name: failure_case }
  Situation { place, levels, wind } =
    situation_of(@grid, heading, weather) else return :not_simulated

  height = chains[levels.wave].lower_height(place.before, place.after, levels.current)
  proof grids.axis_rises(@grid.winds)
  prove every results: Table {
    if @stores(failure_case, results) {
      is_limited_by(results, place.before, place.after, @grid.capped(weather), height)
    }
  } by {
    heights_decide(chains, results, @grid.capped(weather), levels)
  }

  if height <= levels.wind { return :loses_position }
  if levels.is_beyond_grid { return :not_simulated }
  :holds(margin(@grid.winds, height, wind))
}

// A question's heading and weather, placed on the grid. Margins are from the wind that was
// measured.
data Situation { place: Place, levels: Levels, wind: F64 }

// Returns none if the heading is in too wide a gap. A broken reading fails even there.
inline fn situation_of(grid: Grid, heading: F64, weather: Weather) -> Situation? fails BadReading {
  claim succeeds == are_readings(heading, weather)
  claim if succeeds {
    identical(result?.place, circle.place_of(grid, heading))
      and if result is some(situation) {
        situation.levels == rounding.round_weather(grid, weather)
          and identical(situation.wind, weather.wind)
      }
  }

  place = circle.place_of(grid, heading)
  levels = rounding.round_weather(grid, weather)
  Situation { place: try place, levels, wind: weather.wind }
}

// Returns the margin for a wind that's within the lowest `height` wind levels.
fn margin(winds: [F64], height: Size, wind: F64) -> Margin {
  claim is_margin(result, winds, height, wind)

  wind_limit = winds[height - 1]
  extra_wind = spare_wind(wind, wind_limit)
  Margin { extra_wind, wind_limit, is_top_of_grid: height == winds.size }
}

fn spare_wind(wind: F64, limit: F64) -> F64 {
  difference = limit - wind
  if wind + difference <= limit { return difference }

  // The subtraction rounded up, so the wind plus the difference is just past the limit. The prover
  // can't follow nextafter, so its answer is checked.
  smaller = difference.nextafter(0.0)
  if wind + smaller <= limit { smaller } else { panic("rounding is off by one step at most") }
}
