import holdfast {
  BadCase, BadReading, Cell, Choice, Grid, Index, Margin, StrayPass, Table, UnknownCase, Verdict,
  Weather,
}
import math { pi }
import random
import /src/helpers { grid_of, rough_table, spaced }
import ./asking { holds, judged }
import ./plain
import ./ships { four_winds, index_of }

// Head or stern to the weather, this ship holds a load of 30. At any other heading, it holds 20.
fn small_table(count: Size = 4) -> Table {
  headings = spaced(count, 360.0 / F64(count))
  grid = Grid.new(headings, [5.0, 10.0, 20.0, 30.0], [0.0, 1.0], [0.0, 2.0])
  Table.filled_by(grid, (heading, weather) => {
    load = weather.wind + 10.0 * weather.current + 5.0 * weather.wave
    load <= if heading == 0.0 or heading == 180.0 { 30.0 } else { 20.0 }
  })
}

test "verdicts, worked by hand" {
  (heading, wind, current, wave, expected) = each(
    (0.0, 12.0, 0.0, 0.0, holds(18.0, 30.0, is_top_of_grid: true)),
    (0.0, 12.0, 0.1, 0.0, holds(8.0, 20.0)),
    (359.0, 20.0, 0.0, 0.0, holds(0.0, 20.0)),
    (1.0, 20.1, 0.0, 0.0, :loses_position),
    (0.0, 12.0, 0.1, 0.1, :loses_position),
    (90.0, 0.0, 1.0, 2.0, :loses_position),
    (0.0, 30.1, 0.0, 0.0, :not_simulated),
  )

  index = index_of(small_table(count: 12))
  expect index.verdict("pod", heading, Weather { wind, current, wave }) == expected
}

test "bits are read from the lowest, by wind and then by heading" {
  index = index_of(Table.from_bits(Grid.new([0.0, 30.0], four_winds, [0.0], [0.0]), [0b0000_0111]))
  expect judged(index, 0.0) == holds(15.0, 30.0)
  expect judged(index, 30.0) == :loses_position
}

test "in the bits, the current varies faster than the waves" {
  grid = Grid.new([0.0], [10.0, 20.0], [0.0, 1.0], [0.0, 1.0])
  index = index_of(Table.from_bits(grid, [0b0001_1111]))
  (current, wave, expected) = each(
    (0.0, 0.0, holds(15.0, 20.0, is_top_of_grid: true)),
    (1.0, 0.0, holds(15.0, 20.0, is_top_of_grid: true)),
    (0.0, 1.0, holds(5.0, 10.0)),
    (1.0, 1.0, :loses_position),
  )

  expect index.verdict("pod", 0.0, Weather { wind: 5.0, current, wave }) == expected
}

const calm = Weather { wind: 0.0, current: 0.0, wave: 0.0 }

test "each failure case has its own answers" {
  var index = index_of(small_table())
  index.add("blackout", Table.new(index.grid), stray => fail stray)
  expect index.failure_cases() == ["pod", "blackout"]
  expect index.verdict("pod", 0.0, calm) is :holds(_)
  expect index.verdict("blackout", 0.0, calm) == :loses_position
  expect index.verdict("Pod", 0.0, calm) fails UnknownCase { name: "Pod" }
}

test "a broken reading gets no verdict" {
  index = index_of(small_table())
  expect index.verdict("pod", F64.nan(), Weather { ..calm, wind: 99.0 }) fails BadReading {
    axis: :heading,
  }

  expect index.verdict("pod", 0.0, Weather { ..calm, current: -3.0 }) fails BadReading {
    axis: :current,
  }
}

test "a pass beyond a failure is reported, and isn't approved" {
  var results = small_table(), index = Index.new(results.grid), strays = List<StrayPass>()
  cell = Cell { heading: 1, wind: 3, current: 1, wave: 0 }
  results.set(cell, true)
  index.add("pod", results, stray => strays.push(stray))
  expect strays == [StrayPass { cell, milder_failure: Cell { ..cell, wind: 2 } }]
  expect index.verdict("pod", 90.0, Weather { wind: 30.0, current: 1.0, wave: 0.0 })
    == :loses_position
}

test "a table that's refused leaves the index as it was" {
  var index = index_of(small_table()), flawed = small_table()
  flawed.set(Cell { heading: 3, wind: 0, current: 0, wave: 0 }, false)
  expect index.add("flawed", flawed, stray => fail stray) fails StrayPass { .. }
  expect index.add("pod", flawed, _ => {}) fails BadCase.duplicate("pod")

  // This grid has the same sizes, but other values.
  expect index.add("other", Table.new(grid_of(4, 4, 2, 2)), _ => {}) fails BadCase.other_grid(
    "other"
  )
  expect index.failure_cases() == ["pod"]
  expect index.verdict("pod", 270.0, calm) is :holds(_)
}

test "a table is refused if any one axis differs, by a value or in length" {
  var index = index_of(small_table())
  grid = copy index.grid
  var axes = [copy grid.headings, copy grid.winds, copy grid.currents, copy grid.waves]
  edit axis = axes[each(0..4)]
  last = axis.size - 1
  match each(0..3) {
    0 => axis[last] += 0.5
    1 => axis.push(axis[last] + 0.5)
    else => axis.truncate(last)
  }

  other = Table.new(Grid.new(axes[0], axes[1], axes[2], axes[3]))
  expect index.add("other", other, _ => {}) fails BadCase.other_grid("other")
  expect index.failure_cases() == ["pod"]
}

// The stern is pi as a 32-bit float, which is 180.000005°.
test "a half table from 32-bit radians approves nothing on the other side" {
  headings = spaced(7, pi / 6.0).map(radians => F64(F32(radians)).to_degrees())
  index = index_of(Table.filled_by(Grid.new(headings, [10.0], [0.0], [0.0]), (_, _) => true))
  expect index.verdict("pod", 100.0, calm) is :holds(_)
  expect index.verdict("pod", 270.0, calm) == :not_simulated
}

test "the wind plus its margin still holds, though decimals round" {
  var rounded_up = 0
  for tenths in 1..100 {
    limit = F64(tenths) / 10.0
    index = index_of(Table.from_bits(Grid.new([0.0], [limit, 99.0], [0.0], [0.0]), [0b01]))
    for milder in 0..=tenths {
      wind = F64(milder) / 10.0
      :holds(margin) = index.verdict("pod", 0.0, Weather { ..calm, wind }) else panic("refused")
      expect index.verdict("pod", 0.0, Weather { ..calm, wind: wind + margin.extra_wind })
        is :holds(_)
      expect margin.extra_wind >= (limit - wind).nextafter(0.0)
      expect index.best_headings("pod", Weather { ..calm, wind })
        == [Choice { heading: 0.0, margin }]
      rounded_up += Int(wind + (limit - wind) > limit)
    }
  }

  expect rounded_up > 0
}

type Few = Int where 1 <= it <= 12
type Flips = Int where 0 <= it <= 12

// Returns weather that's on the grid of `grid_of`, between its values or just beyond them.
fn some_weather(grid: Grid, edit rng: random.Rng) -> Weather {
  Weather {
    wind: F64(rng.below(4 * grid.winds.size - 2)) / 4.0,
    current: F64(rng.below(4 * grid.currents.size - 2)) / 4.0,
    wave: F64(rng.below(4 * grid.waves.size - 2)) / 4.0,
  }
}

test "verdicts match the plain version" (seed: u32, headings: Few, interval: Few, flips: Flips) {
  // It takes twelve headings to bring them within 30° of each other.
  for count in [headings, 11 + headings] {
    results = rough_table(grid_of(count, winds: 12, currents: 4, waves: 3), seed, flips)
    expect_plain_verdicts(results, interval, seed)
  }
}

// Each bit of `chosen` puts a heading on the grid, so there are gaps of every size. They're
// multiples of 45°, then of 9° and of 7.5°, with the pattern repeated to fill the circle.
test "uneven headings match the plain version" (seed: u32, chosen: u8) {
  for repeats in [1, 5, 6] {
    var headings = List<F64>()
    for i in 0..8 * repeats {
      is_chosen = ((chosen | 1) >> (i % 8)) & 1 == 1
      if is_chosen { headings.push((20.0 + 45.0 * F64(i)) / F64(repeats)) }
    }

    grid = Grid.new(headings, spaced(12, 1.0), [0.0, 0.3, 2.0], [0.5, 1.0])
    expect_plain_verdicts(rough_table(grid, seed, flips: 3), interval: 3, seed: seed)
  }
}

// A row of winds or a staircase is longer than one load here, and a patch's count is wider.
test "an index of many winds and currents keeps every height" {
  (winds, currents) = each((57, 64), (130, 65), (64, 130), (200, 257))
  grid = grid_of(headings: 8, winds: winds, currents: currents, waves: 2)
  var built = Index.new(grid, fresh_interval: 5)
  results = Table.filled_by(grid, (heading, weather) => {
    weather.wind <= sloping_limit(grid, heading, weather)
  })

  built.add("wide", results, stray => fail stray)
  index = Index.from_bytes(built.to_bytes())
  for heading in grid.headings {
    for current in grid.currents {
      weather = Weather { wind: 0.0, current, wave: 1.0 }
      expect index.verdict("wide", heading, weather) is :holds(margin)
        and margin.wind_limit == sloping_limit(grid, heading, weather)
    }
  }
}

fn sloping_limit(grid: Grid, heading: F64, weather: Weather) -> F64 {
  (F64(grid.winds.size - 1) - heading / 45.0 - weather.current / 4.0 - weather.wave).floor()
}

fn expect_plain_verdicts(results: Table, interval: Few, seed: u32) {
  var index = Index.new(results.grid, interval), rng = random.new(seed)
  index.add("rough", results, _ => {})
  for _ in 0..100 {
    heading = F64(rng.below(144)) * 2.5
    weather = some_weather(results.grid, edit rng)
    expected: Verdict = match plain.answer(results, heading, weather) {
      :holds_up_to(limit) => :holds(margin_up_to(limit, weather))
      :loses_position => :loses_position
      :not_simulated => :not_simulated
    }

    expect index.verdict("rough", heading + 360.0 * F64(rng.below(3) - 1), weather) == expected
  }
}

fn margin_up_to(wind_limit: F64, weather: Weather) -> Margin {
  Margin { extra_wind: wind_limit - weather.wind, wind_limit, is_top_of_grid: wind_limit == 11.0 }
}

fn best(wind: F64, current: F64) -> List<F64>? {
  choices = try index_of(small_table()).best_headings("pod", Weather { wind, current, wave: 0.0 })
  choices.map(choice => choice.heading)
}

test "best headings, worked by hand" {
  expect best(10.0, 0.0) == [0.0, 180.0, 90.0, 270.0]
  expect best(20.1, 0.0) == [0.0, 180.0]
  expect best(20.1, 0.1) == []
  expect best(30.1, 0.0) is none
  expect best(-1.0, 0.0) fails BadReading { axis: :wind }
  expect index_of(small_table()).best_headings("other", calm) fails UnknownCase { name: "other" }
}

test "best headings match the plain version" (seed: u32, interval: Few, flips: Flips) {
  results = rough_table(grid_of(headings: 36, winds: 12, currents: 3, waves: 2), seed, flips)
  var index = Index.new(results.grid, interval), rng = random.new(seed)
  index.add("rough", results, _ => {})
  for _ in 0..10 {
    weather = some_weather(results.grid, edit rng)
    answers =
      results.grid.headings.map(heading => (heading, plain.answer(results, heading, weather)))
    var expected = List<Choice>()
    for limit in reverse results.grid.winds {
      for (heading, answer) in answers {
        if answer == :holds_up_to(limit) {
          expected.push(Choice { heading, margin: margin_up_to(limit, weather) })
        }
      }
    }

    choices = index.best_headings("rough", weather)
    if plain.is_beyond(results.grid, weather) {
      expect choices is none
    } else {
      expect choices == expected
    }
  }
}
