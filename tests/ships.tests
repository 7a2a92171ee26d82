// The indexes that the tests ask about.

import holdfast { Grid, Index, Table, Weather }
import random
import /src/helpers { rough_table, spaced }

// The table may have no stray pass.
pub fn index_of(results: Table, name: Str = "pod") -> Index {
  var index = Index.new(results.grid)
  index.add(name, results, stray => fail stray)
  index
}

pub const four_winds: List<F64> = [10.0, 20.0, 30.0, 40.0]

// Each case is given as the strongest wind that passes at each heading. The grid has the four
// winds, and no current or waves.
pub fn index_with(headings: [F64], cases: [(Text, List<Int>)]) -> Index {
  grid = Grid.new(headings, four_winds, [0.0], [0.0])
  var index = Index.new(grid)
  for (name, limits) in cases {
    results = Table.filled_by(grid, (heading, weather) => {
      weather.wind <= F64(limits[headings.find(heading) else panic("off the grid")])
    })

    index.add(name, results, stray => fail stray)
  }

  index
}

pub fn one_case(limits: [Int]) -> Index { index_with(spaced(12, 30.0), [("pod", copy limits)]) }

pub fn all_passing(headings: [F64]) -> Index {
  index_with(headings, [("pod", List.filled(headings.size, 40))])
}

// A grid that's laid out in whole tenths of a degree has gaps and turns that are known exactly.
pub type Tenths = Int where 0 <= it < 3600

pub fn degrees(tenths: Int) -> F64 { F64(tenths.floor_mod(3600)) / 10.0 }

// The headings are 0°, 7.2° and so on, as they're written in decimals. Each has the usual limit,
// unless it's listed with another.
pub fn fiftieths(usual: Int, others: [(F64, Int)]) -> Index {
  headings = List.filled_by(50, i => F64(72 * i) / 10.0)
  var limits = List.filled(50, usual)
  for (heading, limit) in others {
    limits[headings.find(heading) else panic("off the grid")] = limit
  }

  index_with(headings, [("pod", limits)])
}

pub const all_three: List<Text> = ["intact", "port", "starboard"]

pub fn damaged_ship() -> Index {
  index_with(spaced(12, 30.0), [
    ("intact", [40, 40, 40, 40, 40, 40, 40, 40, 40, 40, 40, 40]),
    ("port", [30, 20, 20, 10, 10, 30, 40, 40, 20, 20, 20, 30]),
    ("starboard", [30, 30, 20, 20, 20, 20, 40, 30, 10, 10, 20, 20]),
  ])
}

// Four rough failure cases, whose names aren't in alphabetical order. Headings are multiples of
// 7.5°, and the grid may start anywhere, be coarse, or have gaps that are too wide.
pub fn random_ship(edit rng: random.Rng) -> Index {
  longest_step = [1, 4, 4, 4, 5, 8, 60][rng.below(7)]
  var headings = List<F64>(), at = rng.below(2) * rng.below(min(longest_step, 48))
  while at < 48 {
    headings.push(7.5 * F64(at))
    at += longest_step - rng.below(min(longest_step, 3))
  }

  grid = Grid.new(headings, spaced(6, 1.0), spaced(2, 1.0), spaced(2, 1.0))
  var index = Index.new(grid, fresh_interval: 1 + rng.below(8))
  for name in ["pod", "bow", "stern", "aft"] {
    index.add(name, rough_table(grid, u32(rng.below(1 << 32)), flips: rng.below(6)), _ => {})
  }

  index
}

pub data Bump { at: Int where 0 <= it < 12, tens: Int where 1 <= it <= 4 }

// A circle that's mostly level has the ties and the long turns that a rough one seldom does.
pub fn bumpy_ship(bumps: [Bump]) -> Index {
  var limits = List.filled(12, 20)
  for bump in bumps { limits[bump.at] = 10 * bump.tens }
  one_case(limits)
}

// The list is in any order, and may have repeats.
pub fn random_list(index: Index, edit rng: random.Rng) -> List<Text> {
  names = index.failure_cases()
  List.filled_by(1 + rng.below(5), _ => copy names[rng.below(names.size)])
}

// This is usually mild, so that the ship often holds, and now and then it's beyond the grid.
pub fn random_weather(edit rng: random.Rng) -> Weather {
  wind = F64(rng.below(1 + rng.below(14))) / 2.0
  Weather { wind, current: F64(rng.below(3)) / 2.0, wave: F64(rng.below(2)) }
}
