// What's answered between headings, by how far apart they are.

import codec
import holdfast { Choice, Grid, Index, Margin, Sector, Table, Verdict, Weather }
import /src/helpers { spaced }
import ./asking { at_the_top, holds, judged, outlook, wind_of }
import ./ships { Tenths, all_passing, degrees, index_of, index_with, one_case }

fn one_sided_ship() -> Index {
  grid = Grid.new(spaced(20, 10.0), [10.0, 20.0], [0.0], [0.0])
  index_of(Table.filled_by(grid, (_, _) => true), "intact")
}

test "a table of 0° to 190° approves nothing on the other side" {
  expect_one_side(one_sided_ship())
}

test "an index that was saved under the half-circle limit follows today's" {
  hex = """
    484653540110140000000000000000000000000000244000000000000034400000000000003e4000
    0000000000444000000000000049400000000000004e400000000000805140000000000000544000
    0000000080564000000000000059400000000000805b400000000000005e40000000000040604000
    000000008061400000000000c0624000000000000064400000000000406540000000000080664000
    00000000c06740020000000000002440000000000000344001000000000000000001000000000000
    00000106696e746163740b0f000000000000003c00007e78a730
    """
  saved = codec.from_hex(hex.replace("\n", "")) else panic("not hex")
  index = Index.from_bytes(saved)
  expect_one_side(index)
  expect index.to_bytes() == saved and one_sided_ship().to_bytes() == saved
}

fn expect_one_side(index: Index) {
  for heading in [270.0, 191.0, 359.0, -90.0] { expect judged(index, heading) == :not_simulated }
  for heading in [0.0, 185.0, 190.0] {
    expect judged(index, heading) == holds(5.0, 20.0, is_top_of_grid: true)
  }

  choices = index.best_headings("intact", wind_of(15.0))
  expect choices.map(best => best.map(choice => choice.heading)) == spaced(20, 10.0)
}

test "a heading in a 30° gap gets the worse of its neighbors' answers" {
  index = one_case([10, 20, 20, 20, 20, 20, 20, 20, 20, 20, 20, 20])
  for heading in [15.0, 345.0] {
    expect judged(index, heading, wind: 8.0) == holds(2.0, 10.0)
    expect judged(index, heading) == :loses_position
  }

  expect judged(index, 45.0, wind: 8.0) == holds(12.0, 20.0)
}

test "the limit is 30.05°" {
  index = all_passing([0.0, 30.04, 60.1])
  expect judged(index, 15.0) == at_the_top
  expect judged(index, 45.0) == :not_simulated
  expect judged(index, 60.1) == at_the_top
  expect judged(all_passing([0.0, 30.05]), 15.0) == :not_simulated
}

test "a gap that's written as 30.05° is measured as a float" {
  (narrow, wide) = (all_passing([10.0, 40.05]), all_passing([0.0, 30.05]))
  expect judged(narrow, 25.0) == at_the_top
  expect outlook(narrow, 25.0).sector == Sector.arc(10.0, 40.05)
  expect outlook(wide, 0.0).sector == Sector.arc(0.0, 0.0)
}

test "the limit is the same across north" {
  heading = each(355.0, 5.0)
  expect judged(all_passing([10.0, 339.96]), heading) == at_the_top
  expect judged(all_passing([10.0, 339.94]), heading) == :not_simulated
  expect judged(all_passing([10.0, 339.95]), heading) == :not_simulated
}

test "a 30° grid from radians to three places covers the circle" {
  headings = spaced(12, 30.0).map(heading => heading.to_radians().round_to(3).to_degrees())
  index = all_passing(headings)
  for heading in 0..360 { expect judged(index, F64(heading)) == at_the_top }
}

test "a coarse grid answers at its own headings, and not between them" {
  grid = Grid.new(spaced(4, 90.0), spaced(4, 10.0), spaced(3, 0.5), spaced(3, 2.0))
  results = Table.filled_by(grid, (heading, weather) => {
    load = weather.wind + 10.0 * weather.current + 2.0 * weather.wave
    load <= if heading == 0.0 or heading == 180.0 { 35.0 } else { 20.0 }
  })

  index = index_of(results, "intact")
  now = Weather { wind: 12.5, current: 0.3, wave: 1.2 }
  margin = Margin { extra_wind: 7.5, wind_limit: 20.0, is_top_of_grid: false }
  expect index.verdict("intact", 0.0, now) == :holds(margin)
  expect index.best_headings("intact", now)
    == [Choice { heading: 0.0, margin }, Choice { heading: 180.0, margin }]
  for wind in [5.0, 25.0] { expect judged(index, 45.0, wind) == :not_simulated }
}

type Step = Int where 1 <= it <= 400

// Every other heading fails in the stronger wind.
test "only a gap of 30° or less is answered, wherever it lies" (start: Tenths, steps: List<Step>) {
  var marks: List<Int> = [start]
  for step in steps {
    next = marks[marks.size - 1] + step
    if next < start + 3600 { marks.push(next) }
  }

  weak = marks.chunks(2).map(pair => degrees(pair[0]))
  headings = marks.map(degrees).sorted()
  limits = headings.map(heading => if weak.has(heading) { 10 } else { 40 })
  index = index_with(headings, [("pod", limits)])

  for i, from in marks {
    to = marks.get(i + 1) else (start + 3600)
    expect (judged(index, degrees(from)) is :holds(_)) == (i % 2 == 1)
    for inside in from + 1..to {
      answers = [8.0, 15.0].map(wind => judged(index, degrees(inside), wind))
      if to - from <= 300 {
        expect answers == [holds(2.0, 10.0), :loses_position]
      } else {
        expect answers == [Verdict.not_simulated, :not_simulated]
      }
    }
  }
}
