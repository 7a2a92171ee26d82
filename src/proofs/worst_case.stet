// What the proofs of the questions about a list need on the way to their claims.

part of holdfast

// Whether these are some cases' positions in the index, in rising order.
spec fn Index.is_selection(self, listed: [Size]) -> Bool {
  listed.size > 0 and (every at in listed { at < @cases.size }) and every j in 0..listed.size {
    every i in 0..j { listed[i] < listed[j] }
  }
}

spec fn Index.are_positions(self, listed: [Size], names: [Text]) -> Bool {
  @is_selection(listed)
    and (every at in listed { names.has(@cases.key_at(at)) })
    and every name in names {
      any at in listed { @cases.key_at(at) == name }
    }
}

spec fn Index.are_rows(self, rows: [List<Size>], listed: [Size], levels: Levels) -> Bool {
  @is_selection(listed) and rows.size == listed.size and every i, row in rows {
    row.size == @grid.headings.size and every at, height in row {
      height <= @grid.winds.size and height == @height(@cases.key_at(listed[i]), at, levels)
    }
  }
}

spec fn Index.are_worst_heights(self, lowest: [Size], names: [Text], levels: Levels) -> Bool {
  lowest.size == @grid.headings.size and every at, height in lowest {
    height <= @grid.winds.size and height == @worst_height(names, at, levels)
  }
}

spec fn is_within(levels: Levels, grid: Grid) -> Bool {
  levels.wind < grid.winds.size
    and levels.current < grid.currents.size
    and levels.wave < grid.waves.size
}

// Whether this is the lowest height in one column of the first `count` rows.
spec fn is_lowest(rows: [List<Size>], count: Int, at: Int, height: Int) -> Bool {
  0 <= count <= rows.size
    and (every i in 0..count { 0 <= at < rows[i].size and height <= rows[i][at] })
    and any i in 0..count { height == rows[i][at] }
}

proof fn clear_is_the_same(index: Index, lowest: [Size], names: [Text], levels: Levels) {
  require index.are_worst_heights(lowest, names, levels)
  claim every heading: F64 {
    every least: Int {
      turning.is_clear(index.grid.headings, lowest, heading, least)
        == index.is_clear(names, heading, levels, least)
    }
  }
}

// At a heading that's clear up to some height, each listed case holds up to that height's wind.
internal proof fn clear_heading_holds(
  index: Index,
  names: [Text],
  name: Text,
  heading: F64,
  weather: Weather,
) {
  require names.has(name)
  claim if 0.0 <= heading < 360.0
      and rounding.round_weather(index.grid, weather) returns levels
      and not levels.is_beyond_grid
      and index.verdict(name, heading, weather) returns verdict {
    every least in levels.wind + 1..=index.grid.winds.size {
      if index.is_clear(names, heading, levels, least) {
        verdict is :holds(own) and own.wind_limit >= index.grid.winds[least - 1]
      }
    }
  }

  grids.axis_rises(index.grid.winds)
}

// A stronger current or higher waves never raise a case's height.
internal proof fn heights_never_rise(index: Index, name: Text, results: Table) {
  require index.stores(name, results)
  claim every at in 0..index.grid.headings.size {
    every milder: Levels {
      every worse: Levels {
        if is_within(worse, index.grid)
            and milder.current <= worse.current
            and milder.wave <= worse.wave {
          index.height(name, at, worse) <= index.height(name, at, milder)
        }
      }
    }
  }
}

// At one of the grid's headings, a list's verdict comes from the heights there alone.
internal proof fn run_is_judged_alone(index: Index, names: [Text], at: Size, weather: Weather) {
  require at < index.grid.headings.size

  spec heading = index.grid.headings[at]
  claim if index.worst_verdict(names, heading, weather) returns verdict
      and rounding.round_weather(index.grid, weather) returns levels {
    lowest = index.worst_height(names, at, levels)
    if verdict is :holds(worst) {
      levels.wind < lowest and is_margin(worst.margin, index.grid.winds, lowest, weather.wind)
    } else {
      lowest <= levels.wind or index.grid.is_exceeded_by(weather)
    }
  }

  prove if circle.place_of(index.grid, heading) returns found {
    found is some(place) and place.before == at and place.after == at
  }
}
