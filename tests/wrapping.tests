// Headings that are below 0°, or are 360° or more.

import holdfast { Advice, Index, Outlook, Sector }
import random
import ./asking { at_the_top, judged, limited, outlook, wind_of }
import ./ships { degrees, fiftieths, index_with }

test "a heading of the grid's holds, however it's written" {
  (index, heading) = (fiftieths(10, [(7.2, 40)]), each(7.2, 367.2, 727.2, -352.8))
  expect judged(index, heading) == at_the_top
  expect outlook(index, heading) == Outlook {
    verdict: :holds(limited(40.0, [])),
    sector: Sector.arc(7.2, 7.2),
    advice: Advice.stay,
  }
}

test "a heading that's only near one of the grid's needs both neighbors" {
  expect judged(fiftieths(10, [(7.2, 40)]), each(367.200001, 7.199999999999989)) == :loses_position
}

test "a ship on the best heading isn't told to turn by a hair" {
  index = fiftieths(20, [(7.2, 40)])
  expect judged(index, 367.2) == at_the_top
  expect outlook(index, 367.2).advice == Advice.stay
}

test "a wrapped heading finds its run beside a wide gap, and across north" {
  index = index_with([0.0, 97.2], [("pod", [40, 40])])
  for heading in [457.2, -1e-12] { expect judged(index, heading) == at_the_top }
  for heading in [457.200001, -0.000001] { expect judged(index, heading) == :not_simulated }
}

fn expect_same_answers(index: Index, heading: F64, same: F64) {
  (names, weather) = (index.failure_cases(), wind_of(15.0))
  expect judged(index, heading) == judged(index, same)
  expect index.worst_verdict(names, heading, weather) == index.worst_verdict(names, same, weather)
  expect outlook(index, heading) == outlook(index, same)
  expect outlook(index, heading, enough: 10.0) == outlook(index, same, enough: 10.0)
}

// The headings are in tenths of a degree, with gaps that are narrow and wide.
test "whole turns never change the answers at one of the grid's headings" (seed: u32) {
  var rng = random.new(seed), marks = List<Int>(), at = rng.below(400)
  while at < 3600 {
    marks.push(at)
    at += 1 + rng.below(400)
  }

  limits = marks.map(_ => 10 + 10 * rng.below(4))
  index = index_with(marks.map(degrees), [("pod", limits)])
  for tenths in marks {
    for turns in [-1, 1, 2, rng.below(2001) - 1000] {
      expect_same_answers(index, F64(tenths + 3600 * turns) / 10.0, degrees(tenths))
    }
  }
}

// A hair is 2^-32 degrees, so sums with it are exact. Four are under 10⁻⁹, and five are over.
type Hairs = Int where -8 <= it <= 8

fn offset(heading: F64, hairs: Int) -> F64 { heading + F64(hairs) / F64(1 << 32) }

test "just a wrapped heading counts as the nearest run within 10⁻⁹°" (runs: [Hairs; 3]) {
  middle = each(0.0, 97.25)
  var headings = runs.map(hairs => offset(middle, hairs).floor_mod(360.0)).sorted()
  headings.dedup()
  index = index_with(headings, [("pod", List.filled_by(headings.size, i => [30, 40, 20][i]))])

  for hairs in -14..=14 {
    nearest = runs.min_by(run => ((run - hairs).abs(), -run)) else panic("there are three runs")
    counts_as = if (nearest - hairs).abs() <= 4 { nearest } else { hairs }
    for turns in [-2.0, 2.0] {
      written = offset(middle + 360.0 * turns, hairs)
      expect_same_answers(index, written, offset(middle, counts_as).floor_mod(360.0))
    }

    // As it's given, a heading beyond the runs is in the wide gap, however near it is.
    is_among_runs = runs.any(run => run <= hairs) and runs.any(run => run >= hairs)
    expect (judged(index, offset(middle, hairs).floor_mod(360.0)) is :holds(_)) == is_among_runs
  }
}
