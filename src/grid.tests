fn with_headings(headings: [F64]) -> Grid {
  Grid.new(headings, winds: [5.0, 10.0, 20.0], currents: [0.0, 0.5], waves: [1.0, 2.0, 4.0])
}

test "a grid's axes have to rise, and to be in range" {
  expect Grid.new([], [0.0], [0.0], [0.0]) fails :empty(:heading)
  expect Grid.new([0.0, 360.0], [0.0], [0.0], [0.0]) fails :out_of_range(:heading)
  expect Grid.new([0.0], [1.0, 1.0], [0.0], [0.0]) fails :not_rising(:wind)
  expect Grid.new([0.0], [0.0], [2.0, 1.0], [0.0]) fails :not_rising(:current)
  bad = each(-1.0, F64.nan(), F64.infinity())
  expect Grid.new([0.0], [0.0], [0.0], [bad]) fails :out_of_range(:wave)
}

test "a grid whose cells can't be counted is refused" {
  axis = List.filled_by(each(20_000, 70_000), i => F64(i) / 1000.0)
  expect Grid.new(axis, axis, axis, axis) fails :too_many_cells
}

fn rounded(wind: F64, current: F64, wave: F64) -> Levels? {
  round_weather(with_headings([0.0]), Weather { wind, current, wave })
}

test rounded {
  10.0, 0.5, 4.0                => Levels { wind: 1, current: 1, wave: 2 }
  10.000001, 0.000001, 1.000001 => Levels { wind: 2, current: 1, wave: 1 }
  0.0, -0.0, 0.0                => Levels { wind: 0, current: 0, wave: 0 }
  20.1, 0.0, 0.0                => none
  0.0, 0.6, 0.0                 => none
  0.0, 0.0, 4.1                 => none
}

test "a broken reading is refused, even beside one that's beyond the grid" {
  bad = each(-0.1, F64.nan(), F64.infinity())
  expect rounded(bad, 0.0, 0.0) fails BadReading { axis: :wind }
  expect rounded(99.0, bad, 0.0) fails BadReading { axis: :current }
  expect rounded(99.0, 0.0, bad) fails BadReading { axis: :wave }
  expect around([0.0], F64.nan()) fails BadReading { axis: :heading }
}

fn around(headings: [F64], heading: F64) -> (Size, Size)? {
  headings_around(with_headings(headings), heading)
}

// These are 10°, 40° and so on to 340°.
const all_around: List<F64> = List.filled_by(12, i => 10.0 + 30.0 * F64(i))

test "a heading lies between its neighbors, around the circle" {
  expect around(all_around, each(130.0, 490.0, -230.0)) == (4, 4)
  expect around(all_around, 130.1) == (4, 5)
  expect around(all_around, each(341.0, 360.0, 0.0, 9.0, -1e-20)) == (11, 0)
}

test "just a gap under 30.05° has neighbors, wherever it lies" {
  for tenths in 1..3500 {
    gap = F64(tenths) / 10.0
    expect around([10.0, 10.0 + gap], 10.05) == if tenths <= 300 { (0, 1) } else { none }
    expect around([0.0, 360.0 - gap], 359.95) == if tenths <= 300 { (1, 0) } else { none }
  }
}

test "a heading in a wide gap has no neighbors, but a run beside one is its own" {
  expect around([0.0, 90.0, 180.0], 270.0) is none
  expect around([0.0, 180.0, 270.0], 90.0) is none
  expect around([0.0, 90.0, 180.0], 180.0) == (2, 2)
  expect around([45.0], 45.0) == (0, 0) and around([45.0], 46.0) is none
}

test "a wide gap has no neighbors wherever it starts, across north or not" {
  for tenths in 0..1800 {
    (head, stern) = (F64(tenths) / 10.0, F64(tenths + 1800) / 10.0)
    expect around([head, stern], head + 90.0) is none
    expect around([head, head + 90.0, stern], stern + 90.0) is none
  }
}

// The ways that a simulator may have kept its headings, before they became 64-bit degrees.
type Storage = degrees_32 | radians_32 | radians_64 | degrees_text(Places) | radians_text(Places)
type Places = Int where 3 <= it <= 9
type Hundredths = Int where 0 <= it < 36_000

fn stored(degrees: F64, storage: Storage) -> F64 {
  read_back = match storage {
    :degrees_32 => F64(F32(degrees))
    :radians_32 => F64(F32(degrees).to_radians()).to_degrees()
    :radians_64 => degrees.to_radians().to_degrees()
    :degrees_text(places) => degrees.round_to(places)
    :radians_text(places) => degrees.to_radians().round_to(places).to_degrees()
  }

  read_back.floor_mod(360.0)
}

test "a half table covers just its own side, however it was stored" (
  start: Hundredths,
  storage: Storage,
) {
  head = F64(start) / 100.0
  headings = List.filled_by(7, i => stored(head + 30.0 * F64(i), storage)).sorted()
  for turn in 1..180 {
    expect around(headings, head + F64(turn)) is not none
    expect around(headings, head - F64(turn)) is none
  }
}

type Turns = Int where -(1 << 40) <= it <= 1 << 40

// Quarters of a degree are exact as floats, so wrapping has nothing to round.
test "whole turns don't change a heading's neighbors" (quarters: u16, turns: Turns) {
  heading = F64(quarters % 1440) / 4.0
  neighbors = around(all_around, heading) else panic("the headings are close enough")
  expect around(all_around, heading + 360.0 * F64(turns)) == neighbors
}

// The claim on headings_around says nothing unless this holds.
test "any finite heading wraps onto the circle" (bits: u64) {
  heading = F64.from_bits(bits)
  if heading.is_finite() { expect 0.0 <= heading.floor_mod(360.0) < 360.0 }
}
