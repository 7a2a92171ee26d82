// What the proofs about one failure case need on the way to their claims.

part of holdfast

// Whether a writer has been given one wave height's staircases, for the first `headings` headings.
spec fn has_written(
  writer: chain.Writer,
  shape: Shape,
  results: Table,
  wave: Int,
  headings: Int,
) -> Bool {
  writer.shape == shape
    and writer.pushed.size == headings
    and every heading, stairs in writer.pushed {
      every current, height in stairs {
        boundary.is_height(results, heading, current, wave, height)
      }
    }
}

spec fn is_limited_by(results: Table, from: Int, to: Int, weather: Weather, height: Int) -> Bool {
  0 <= height <= results.grid.winds.size and every wind: F64 {
    both_allow(results, from, to, weather, wind)
      == (height > 0 and wind <= results.grid.winds[height - 1])
  }
}

// Whether these are just the headings before `end` that are above the wind's level, with their
// heights.
spec fn are_above(found: [(Size, Size)], stored: Chain, levels: Levels, end: Int) -> Bool {
  (every item in found {
    item.0 < end and levels.wind < item.1 == stored.height(item.0, levels.current)
  })
    and every heading in 0..end {
      if levels.wind < stored.height(heading, levels.current) {
        found.any(item => item.0 == heading)
      }
    }
}

// A stored height says just which winds the table allows at its heading.
proof fn heights_decide(chains: [Chain], results: Table, weather: Weather, levels: Levels) {
  require are_boundary(chains, results), levels.wave < chains.size
  require rounding.is_rounded_up(results.grid.currents, weather.current, levels.current)
  require rounding.is_rounded_up(results.grid.waves, weather.wave, levels.wave)

  spec stored = chains[levels.wave]
  claim every heading in 0..results.grid.headings.size {
    is_limited_by(results, heading, heading, weather, stored.height(heading, levels.current))
  } by {
    rules.height_decides(results, heading, weather, levels, stored.height(heading, levels.current))
  }
}

// A verdict follows the stored heights, in which the questions about a list are claimed. Unlike the
// claim on `verdict`, this needs no table.
internal proof fn verdict_follows_heights(index: Index, name: Str, heading: F64, weather: Weather) {
  claim if index.verdict(name, heading, weather) returns verdict
      and situation_of(index.grid, heading, weather) returns situation {
    if situation is some(Situation { place, levels, wind }) {
      height = index.height_between(name, place.before, place.after, levels)
      match verdict {
        :holds(shown) => levels.wind < height
          and not levels.is_beyond_grid
          and is_margin(shown, index.grid.winds, height, wind)
        :loses_position => height <= levels.wind
        :not_simulated => levels.wind < height and levels.is_beyond_grid
      }
    } else {
      verdict is :not_simulated
    }
  }
}
