// These aren't rules. A function that takes a closure is proved only for those that this package
// passes it, so these calls have `filled_by` proved, and `add` with a `report` that fails.

part of proved

pub fn filled_up_to(grid: grids.Grid, limit: F64) -> Table {
  Table.filled_by(grid, (_, weather) => weather.wind <= limit)
}

pub fn add_unless_flawed(edit index: Index, name: Str, results: Table) {
  index.add(name, results, stray => fail stray)
}
