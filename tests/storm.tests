// The verdict in weather that's beyond the grid.

import holdfast { Cell, Grid, Index, Outlook, Table, Verdict, Weather, WorstVerdict }
import /src/helpers { spaced }
import ./asking { holds, judged, wind_of }
import ./ships { four_winds, index_of, index_with, one_case }

// Asks about one case in all four ways. None of these verdicts has a sector or advice.
fn expect_verdict(index: Index, heading: F64, weather: Weather, expected: Verdict) {
  expect index.verdict("pod", heading, weather) == expected
  expect_losing(index, heading, weather, if expected is :loses_position { ["pod"] } else { [] })
}

// Lists every case. If none is to be named, the verdict has to be :not_simulated.
fn expect_losing(index: Index, heading: F64, weather: Weather, losing: [Text]) {
  names = index.failure_cases().reversed()
  verdict: WorstVerdict = if losing.is_empty() { :not_simulated } else { :loses_position(losing) }
  expect index.worst_verdict(names, heading, weather) == verdict
  expect index.safe_sector(names, heading, weather) == Outlook { verdict }
  expect index.safe_sector_with_enough(names, heading, weather, 0.0) == Outlook { verdict }
}

fn strong_astern() -> Index { one_case([10, 10, 10, 10, 10, 10, 40, 10, 10, 10, 10, 10]) }

test "a ship that loses position in the strongest wind loses it in a stronger one" {
  index = strong_astern()
  expect_verdict(index, 0.0, wind_of(each(40.0, 41.0, 1e300)), :loses_position)
  expect_verdict(index, 165.0, wind_of(41.0), :loses_position)
  expect_verdict(index, 180.0, wind_of(41.0), :not_simulated)
}

test "a current and waves beyond the grid are taken as its top values" {
  (index, rough) = (strong_astern(), Weather { wind: 15.0, current: 9.0, wave: 9.0 })
  expect_verdict(index, 0.0, rough, :loses_position)
  expect_verdict(index, 0.0, Weather { ..rough, wind: 10.0 }, :not_simulated)
}

test "waves beyond the grid are judged by its highest, and not by its calm" {
  grid = Grid.new([0.0], four_winds, [0.0], [0.0, 2.0])
  index =
    index_of(Table.filled_by(grid, (_, weather) => weather.wave == 0.0 or weather.wind <= 20.0))
  expect judged(index, 0.0, wind: 25.0) == holds(15.0, 40.0, is_top_of_grid: true)
  expect_verdict(index, 0.0, Weather { wind: 25.0, current: 0.0, wave: 3.0 }, :loses_position)
  expect_verdict(index, 0.0, Weather { wind: 15.0, current: 0.0, wave: 3.0 }, :not_simulated)
}

test "a stray pass in the strongest wind doesn't turn the alarm off" {
  results = Table.from_bits(Grid.new([0.0], four_winds, [0.0], [0.0]), [0b1011])
  var built = Index.new(results.grid), strays = List<Cell>()
  built.add("pod", results, stray => strays.push(stray.cell))
  expect strays == [Cell { heading: 0, wind: 3, current: 0, wave: 0 }]

  index = if each(true, false) { built } else { Index.from_bytes(built.to_bytes()) }
  expect_verdict(index, 0.0, wind_of(41.0), :loses_position)
  expect_verdict(index, 0.0, Weather { wind: 25.0, current: 0.0, wave: 9.0 }, :loses_position)
  expect_verdict(index, 0.0, Weather { wind: 15.0, current: 0.0, wave: 9.0 }, :not_simulated)
}

test "both kinds of best headings say that the weather is beyond the grid" {
  expect strong_astern().best_headings("pod", wind_of(41.0)) is none
  expect strong_astern().worst_best_headings(["pod"], wind_of(41.0)) is none
}

test "beyond the grid, a list names just the cases that lose position at its edge" {
  grid = Grid.new(spaced(12, 30.0), four_winds, [0.0, 1.0], [0.0])
  var index = Index.new(grid)
  for (name, limit) in [("port", 20.0), ("starboard", 30.0)] {
    results = Table.filled_by(grid, (_, weather) => weather.current == 0.0 or weather.wind <= limit)
    index.add(name, results, stray => fail stray)
  }

  expect_losing(index, 0.0, Weather { wind: 15.0, current: 2.0, wave: 0.0 }, [])
  expect_losing(index, 0.0, Weather { wind: 25.0, current: 2.0, wave: 0.0 }, ["port"])
  expect_losing(index, 0.0, Weather { wind: 35.0, current: 2.0, wave: 0.0 }, ["port", "starboard"])
  expect_losing(index, 0.0, Weather { wind: 41.0, current: 0.0, wave: 0.0 }, [])
  expect_losing(index, 0.0, Weather { wind: 41.0, current: 0.5, wave: 0.0 }, ["port", "starboard"])
}

test "a heading in a wide gap isn't simulated in any weather" {
  index = index_with(spaced(4, 90.0), [("pod", [10, 10, 10, 10])])
  expect_verdict(index, 45.0, wind_of(41.0), :not_simulated)
  expect_verdict(index, 0.0, wind_of(41.0), :loses_position)
}
