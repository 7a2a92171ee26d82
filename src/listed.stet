// Reads the heights of a list of failure cases, and names the cases that are lowest. Each question
// about a list is built on these.

part of holdfast

pub data NoCases {}

NoCases is Shown {
  fn text(self) -> Text { "the list of failure cases is empty" }
}

// Returns where the named cases are in the index, in rising order and each once.
fn Index.positions_of(self, names: [Text]) -> List<Size> fails NoCases | UnknownCase {
  claim never panics
  claim succeeds == @is_list(names)
  claim if succeeds { @are_positions(result, names) }

  if names.is_empty() { fail NoCases {} }
  var positions = names.map(name => Size(@cases.position(name) else fail @first_unknown(names)))
  positions.sort()
  positions.dedup()
  positions
}

// Takes the name that sorts first, so that the list's order makes no difference.
fn Index.first_unknown(self, names: [Text]) -> UnknownCase {
  UnknownCase {
    name: names.filter(name => not @cases.has(name)).min() else panic("a name is unknown"),
  }
}

// Returns each listed case's height, which is the lower of those on either side of the ship.
fn Index.heights_between(self, listed: [Size], place: Place, levels: Levels) -> List<Size> {
  proved require @is_selection(listed) and is_within(levels, @grid)
  proved require place.before < @grid.headings.size and place.after < @grid.headings.size
  claim never panics
  claim result.size == listed.size and every i, at in listed {
    result[i] == @height_between(@cases.key_at(at), place.before, place.after, levels)
      and result[i] <= @grid.winds.size
  }

  listed.map(at => {
    @cases.value_at(at)[levels.wave].lower_height(place.before, place.after, levels.current)
  })
}

// Returns a row for each listed case, with its height at each heading.
fn Index.height_rows(self, listed: [Size], levels: Levels) -> List<List<Size>> {
  proved require @is_selection(listed) and is_within(levels, @grid)
  claim never panics
  claim @are_rows(result, listed, levels)

  listed.map(at => @cases.value_at(at)[levels.wave].heights_at(levels.current))
}

fn lowest_in_each_column(rows: [List<Size>]) -> List<Size> {
  proved require rows.size > 0 and every row in rows { row.size == rows[0].size }
  claim never panics
  claim result.size == rows[0].size
    and every at, height in result { is_lowest(rows, rows.size, at, height) }

  var lowest = copy rows[0]
  for i in 1..rows.size {
    for at, height in rows[i] { lowest[at] = min(lowest[at], height) }
  }

  lowest
}

fn Index.worst_choice(
  self,
  listed: [Size],
  rows: [List<Size>],
  at: Size,
  lowest: Size,
  wind: F64,
) -> WorstChoice {
  proved require @is_selection(listed)
    and rows.size == listed.size
    and every row in rows { at < row.size }
  proved require at < @grid.headings.size and 0 < lowest <= @grid.winds.size
  claim never panics except [spare_wind]
  claim identical(result.heading, @grid.headings[at])
  claim is_margin(result.worst.margin, @grid.winds, lowest, wind)
  claim every names: List<Text> {
    every levels: Levels {
      if @are_positions(listed, names)
          and @are_rows(rows, listed, levels)
          and levels.wind < lowest == @worst_height(names, at, levels) {
        @is_worst_margin(result.worst, names, at, at, levels, wind)
      }
    }
  }

  worst = @worst_margin(listed, i => rows[i][at], lowest, wind)
  WorstChoice { heading: @grid.headings[at], worst }
}

// height_of takes a position in `listed`, and `lowest` is the least that it returns.
fn Index.worst_margin(
  self,
  listed: [Size],
  height_of: fn(Size) -> Size,
  lowest: Size,
  wind: F64,
) -> WorstMargin {
  least = margin(@grid.winds, lowest, wind)
  WorstMargin {
    margin: least,
    limiting_cases: if least.is_top_of_grid { [] } else { @names_up_to(listed, height_of, lowest) },
  }
}

// Names the listed cases whose height is at most `most`.
fn Index.names_up_to(self, listed: [Size], height_of: fn(Size) -> Size, most: Size) -> List<Text> {
  proved require @is_selection(listed)
  claim every name in result {
    any i, at in listed { name == @cases.key_at(at) and height_of(i) <= most }
  }

  claim every i, at in listed { height_of(i) > most or result.has(@cases.key_at(at)) }
  claim @are_in_order(result)

  var names = List<Text>()
  for i, at in listed {
    if height_of(i) <= most { names.push(@cases.key_at(at)) }
  }

  names
}
