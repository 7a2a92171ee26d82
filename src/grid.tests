test "a grid's axes have to rise, and to be in range" {
  expect Grid.new([], [0.0], [0.0], [0.0]) fails :empty(:heading)
  expect Grid.new([0.0, 360.0], [0.0], [0.0], [0.0]) fails :out_of_range(:heading)
  expect Grid.new([0.0], [1.0, 1.0], [0.0], [0.0]) fails :not_rising(:wind)
  expect Grid.new([0.0], [0.0], [2.0, 1.0], [0.0]) fails :not_rising(:current)
  bad = each(-1.0, F64.nan(), F64.infinity())
  expect Grid.new([0.0], [0.0], [0.0], [bad]) fails :out_of_range(:wave)
}

test "a grid whose cells can't be counted is refused" {
  axis = List.filled_by(each(20_000, 70_000), i => F64(i) / 1000.0)
  expect Grid.new(axis, axis, axis, axis) fails :too_many_cells
}
