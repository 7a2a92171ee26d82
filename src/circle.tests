fn around(headings: [F64], heading: F64) -> (Size, Size)? {
  place = try place_of(Grid.new(headings, [0.0], [0.0], [0.0]), heading)
  (place.before, place.after)
}

// These are 10°, 40° and so on to 340°.
const all_around: List<F64> = List.filled_by(12, i => 10.0 + 30.0 * F64(i))

test "a heading that isn't finite is refused" {
  expect around([0.0], each(F64.nan(), F64.infinity())) fails BadReading { axis: :heading }
}

test "a heading lies between its neighbors, around the circle" {
  expect around(all_around, each(130.0, 490.0, -230.0)) == (4, 4)
  expect around(all_around, 130.1) == (4, 5)
  expect around(all_around, each(341.0, 360.0, 0.0, 9.0, -1e-20)) == (11, 0)
}

test "just a gap under 30.05° has neighbors, wherever it lies" {
  for tenths in 1..3500 {
    gap = F64(tenths) / 10.0
    expect around([10.0, 10.0 + gap], 10.05) == if tenths <= 300 { (0, 1) } else { none }
    expect around([0.0, 360.0 - gap], 359.95) == if tenths <= 300 { (1, 0) } else { none }
  }
}

test "a heading in a wide gap has no neighbors, but a run beside one is its own" {
  expect around([0.0, 90.0, 180.0], 270.0) is none
  expect around([0.0, 180.0, 270.0], 90.0) is none
  expect around([0.0, 90.0, 180.0], 180.0) == (2, 2)
  expect around([45.0], 45.0) == (0, 0) and around([45.0], 46.0) is none
}

test "a wide gap has no neighbors wherever it starts, across north or not" {
  for tenths in 0..1800 {
    (head, stern) = (F64(tenths) / 10.0, F64(tenths + 1800) / 10.0)
    expect around([head, stern], head + 90.0) is none
    expect around([head, head + 90.0, stern], stern + 90.0) is none
  }
}

// The ways that a simulator may have kept its headings, before they became 64-bit degrees.
type Storage = degrees_32 | radians_32 | radians_64 | degrees_text(Places) | radians_text(Places)
type Places = Int where 3 <= it <= 9
type Hundredths = Int where 0 <= it < 36_000

fn stored(degrees: F64, storage: Storage) -> F64 {
  read_back = match storage {
    :degrees_32 => F64(F32(degrees))
    :radians_32 => F64(F32(degrees).to_radians()).to_degrees()
    :radians_64 => degrees.to_radians().to_degrees()
    :degrees_text(places) => degrees.round_to(places)
    :radians_text(places) => degrees.to_radians().round_to(places).to_degrees()
  }

  read_back.floor_mod(360.0)
}

test "a half table covers just its own side, however it was stored" (
  start: Hundredths,
  storage: Storage,
) {
  head = F64(start) / 100.0
  headings = List.filled_by(7, i => stored(head + 30.0 * F64(i), storage)).sorted()
  for turn in 1..180 {
    expect around(headings, head + F64(turn)) is not none
    expect around(headings, head - F64(turn)) is none
  }
}

type Turns = Int where -(1 << 40) <= it <= 1 << 40

// Quarters of a degree are exact as floats, so wrapping has nothing to round.
test "whole turns don't change a heading's neighbors" (quarters: u16, turns: Turns) {
  heading = F64(quarters % 1440) / 4.0
  neighbors = around(all_around, heading) else panic("the headings are close enough")
  expect around(all_around, heading + 360.0 * F64(turns)) == neighbors
}

// The claim on place_of says nothing unless this holds.
test "any finite heading wraps onto the circle" (bits: u64) {
  heading = F64.from_bits(bits)
  if heading.is_finite() { expect 0.0 <= heading.floor_mod(360.0) < 360.0 }
}
