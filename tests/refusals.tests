// Which fault a question reports when it has several, and in what words.

import holdfast { Grid, Index, Table, Weather }
import ./asking { wind_of }
import ./ships { all_passing, four_winds }

const broken = Weather { wind: -1.0, current: -1.0, wave: -1.0 }

// Returns the text of a call's failure.
fn refusal<E: Shown>(call: fn() fails E) -> Text {
  call() catch e { return "{e}" }
  panic("the call should fail")
}

test "an index with no failure cases loads, and refuses questions until it has one" {
  grid = Grid.new([0.0], four_winds, [0.0], [0.0])
  saved = Index.new(grid).to_bytes()
  expect saved.size == 71

  var index = Index.from_bytes(saved)
  (heading, weather) = each((0.0, wind_of(15.0)), (F64.nan(), broken))
  expect refusal(() => { _ = index.verdict("pod", heading, weather) })
    == `the index has no failure case "pod"`
  expect refusal(() => { _ = index.worst_verdict([], heading, weather) })
    == "the list of failure cases is empty"

  index.add("pod", Table.new(grid), _ => {})
  expect refusal(() => index.add("pod", Table.new(grid), _ => {}))
    == `the index already has the failure case "pod"`
}

test "a broken heading is reported first, and then the wind, the current and the waves" {
  index = all_passing([0.0])
  (heading, weather, expected) = each(
    (F64.nan(), broken, "the heading has to be finite"),
    (0.0, broken, "the wind has to be finite and not negative"),
    (0.0, Weather { ..broken, wind: 1.0 }, "the current has to be finite and not negative"),
    (90.0, Weather { ..wind_of(99.0), wave: -1.0 }, "the wave has to be finite and not negative"),
  )

  expect refusal(() => { _ = index.verdict("pod", heading, weather) }) == expected
  expect refusal(() => { _ = index.worst_verdict(["pod"], heading, weather) }) == expected
  expect refusal(() => { _ = index.safe_sector(["pod"], heading, weather) }) == expected
}
