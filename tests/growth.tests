// No call's work may grow faster than the table. One axis here is so long that a call which went
// over it again for each of its values would pass a test's limit on steps.

import holdfast { Axis, Cell, Grid, Index, Table, Weather }
import /src/helpers { grid_of }

const long = 200_000

type Failures = nowhere | everywhere | in_a_calm | in_the_strongest_wind | in_every_third_run

fn table_with(grid: Grid, failures: Failures) -> Table {
  var runs = 0
  Table.filled_by(grid, (_, weather) => {
    runs += 1
    is_still_water = weather.current == 0.0 and weather.wave == 0.0
    not match failures {
      :nowhere => false
      :everywhere => true
      :in_a_calm => is_still_water and weather.wind == 0.0
      :in_the_strongest_wind => is_still_water and weather.wind == F64(grid.winds.size - 1)
      :in_every_third_run => runs % 3 == 0
    }
  })
}

test "work grows with the table, along any axis and wherever the runs fail" {
  axis = each(Axis.all)
  grid = grid_of(
    headings: if axis == :heading { long } else { 1 },
    winds: if axis == :wind { long } else { 2 },
    currents: if axis == :current { long } else { 1 },
    waves: if axis == :wave { long } else { 1 },
  )

  var built = Index.new(grid)
  built.add("long", table_with(grid, each(Failures.all)), _ => {})
  index = Index.from_bytes(built.to_bytes())

  weather = Weather { wind: 0.0, current: F64(grid.currents.size - 1), wave: 0.0 }
  choices = index.best_headings("long", weather) else panic("off the grid")
  approved = grid.headings.count(heading => index.verdict("long", heading, weather) is :holds(_))
  expect choices.size == approved

  expect index.worst_best_headings(["long"], weather) is some(worst) and worst.size == approved
  outlook = index.safe_sector(["long"], 0.0, weather)
  expect outlook.verdict == index.worst_verdict(["long"], 0.0, weather)
}

// Every case has the same limit, so each one is named wherever it can be.
fn tied_cases(count: Size, headings: Size) -> Index {
  grid = grid_of(headings, winds: 2, currents: 1, waves: 1)
  results = table_with(grid, :in_the_strongest_wind)
  var index = Index.new(grid)
  for i in 0..count { index.add("case {i}", results, stray => fail stray) }
  index
}

fn expect_all_named(index: Index, listed: [Text], named: [Text]) {
  calm = Weather { wind: 0.0, current: 0.0, wave: 0.0 }
  expect index.worst_verdict(listed, 0.0, calm) is :holds(worst) and worst.limiting_cases == named
  expect index.worst_best_headings(listed, calm) is some(choices)
    and choices.size == index.grid.headings.size
    and choices.all(choice => choice.worst.limiting_cases == named)
  expect index.safe_sector(listed, 0.0, calm).advice is some(:stay)
}

test "work grows with the list, and not with its square or with the cases that it leaves out" {
  index = tied_cases(long / 4, headings: 1)
  names = index.failure_cases()
  expect_all_named(index, names.reversed(), names)
  for name in names { expect_all_named(index, [name], [name]) }
}

test "a case is read once, however often it's listed" {
  index = tied_cases(1, headings: long / 4)
  expect_all_named(index, List.filled(long, "case 0"), ["case 0"])
}
