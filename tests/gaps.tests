// What's answered between headings, by how far apart they are.

import holdfast { Grid, Index, Margin, Table, Verdict, Weather }

fn spaced(count: Size, step: F64) -> List<F64> { List.filled_by(count, i => F64(i) * step) }

// The winds are 10 and 20, with no current or waves.
fn index_with(headings: [F64], passes: fn(F64, Weather) -> Bool) -> Index {
  grid = Grid.new(headings, [10.0, 20.0], [0.0], [0.0])
  var index = Index.new(grid)
  index.add("intact", Table.filled_by(grid, passes), stray => fail stray)
  index
}

fn all_passing(headings: [F64]) -> Index { index_with(headings, (_, _) => true) }

fn judged(index: Index, heading: F64, wind: F64 = 15.0) -> Verdict {
  index.verdict("intact", heading, Weather { wind, current: 0.0, wave: 0.0 })
}

fn holds(extra_wind: F64, wind_limit: F64) -> Verdict {
  :holds(Margin { extra_wind, wind_limit, is_top_of_grid: wind_limit == 20.0 })
}

test "a table of 0° to 190° approves nothing on the other side" {
  index = all_passing(spaced(20, 10.0))
  for heading in [270.0, 191.0, 359.0, -90.0] { expect judged(index, heading) == :not_simulated }
  for heading in [0.0, 185.0, 190.0] { expect judged(index, heading) == holds(5.0, 20.0) }

  choices = index.best_headings("intact", Weather { wind: 15.0, current: 0.0, wave: 0.0 })
  expect choices.map(best => best.map(choice => choice.heading)) == spaced(20, 10.0)
}

type Tenths = Int where 0 <= it < 3600
type Step = Int where 1 <= it <= 400

// The grid is laid out in tenths of a degree, so each gap is known without any rounding. Every
// other heading fails in the stronger wind.
test "only a gap of 30° or less is answered, wherever it lies" (start: Tenths, steps: List<Step>) {
  var marks: List<Int> = [start]
  for step in steps {
    next = marks[marks.size - 1] + step
    if next < start + 3600 { marks.push(next) }
  }

  weak = marks.chunks(2).map(pair => degrees(pair[0]))
  index = index_with(marks.map(degrees).sorted(), (heading, weather) => {
    weather.wind == 10.0 or not weak.has(heading)
  })

  for i, from in marks {
    to = marks.get(i + 1) else (start + 3600)
    expect (judged(index, degrees(from)) is :holds(_)) == (i % 2 == 1)
    for inside in from + 1..to {
      answers = [8.0, 15.0].map(wind => judged(index, degrees(inside), wind))
      if to - from <= 300 {
        expect answers == [holds(2.0, 10.0), :loses_position]
      } else {
        expect answers == [Verdict.not_simulated, :not_simulated]
      }
    }
  }
}

fn degrees(tenths: Int) -> F64 { F64(tenths % 3600) / 10.0 }
