// What a chain's bits mean, read a field at a time from the very first record. Only claims use
// this, and it shares no code with the writer and readers in chain.stet, which has the format.

import cursor/low_bits { number_at }
import ./steps { Shape }
import ./stream

pub spec fn tag_at(bits: [u8], at: Int) -> Int {
  claim 0 <= result <= 7

  number_at(bits, at, 3)
}

pub spec fn count_width(shape: Shape) -> Int {
  opaque

  claim result == u64(shape.currents).bit_width()
  claim 0 <= result <= 48 and shape.currents < 1 << result

  u64(shape.currents).bit_width()
}

pub spec fn count_at(bits: [u8], shape: Shape, at: Int) -> Int {
  number_at(bits, at + 3, count_width(shape))
}

// Field 0 of a patch is its bias, and the others are its moves.
pub spec fn field_at(bits: [u8], shape: Shape, at: Int, field: Int) -> Int {
  number_at(bits, at + 3 + count_width(shape) + field * tag_at(bits, at), tag_at(bits, at))
}

pub spec fn record_end(bits: [u8], shape: Shape, at: Int) -> Int {
  claim result >= at + 3

  if tag_at(bits, at) == 7 { return at + 3 + shape.winds + shape.currents }
  at + 3 + count_width(shape) + (1 + count_at(bits, shape, at)) * tag_at(bits, at)
}

pub spec fn record_start(bits: [u8], shape: Shape, heading: Int) -> Int {
  decreases heading
  claim result >= 0

  if heading <= 0 {
    0
  } else {
    record_end(bits, shape, record_start(bits, shape, heading - 1))
  }
}

pub proof fn starts_rise(bits: [u8], shape: Shape, earlier: Int, later: Int) {
  require earlier <= later
  claim record_start(bits, shape, earlier) <= record_start(bits, shape, later)
}

// The height that the record at `at` gives a current, if the record before it gave `previous`.
pub spec fn next_height(bits: [u8], shape: Shape, at: Int, current: Int, previous: Int) -> Int {
  if tag_at(bits, at) == 7 {
    return steps.traced_height(bits, at + 3, shape.winds, current)
  }

  if current >= count_at(bits, shape, at) { return previous }
  previous + field_at(bits, shape, at, 1 + current) - field_at(bits, shape, at, 0)
}

pub spec fn height_in(bits: [u8], shape: Shape, heading: Int, current: Int) -> Int {
  decreases heading + 1

  if heading < 0 { return 0 }
  previous = height_in(bits, shape, heading - 1, current)
  next_height(bits, shape, record_start(bits, shape, heading), current, previous)
}

// Whether `starts` has the position of every fresh start.
pub spec fn has_fresh_starts(
  bits: [u8],
  shape: Shape,
  interval: Int,
  headings: Int,
  starts: [Int],
) -> Bool {
  (starts.size - 1) * interval < headings <= starts.size * interval
    and every i, start in starts { start == record_start(bits, shape, i * interval) }
}

// Whether a record, if it's step bits, has just one step across for each current.
pub spec fn has_a_step_for_each(bits: [u8], shape: Shape, at: Int) -> Bool {
  tag_at(bits, at) != 7 or stream.ones(bits, at + 3, record_end(bits, shape, at)) == shape.currents
}

// Whether a heading's record is well formed, and leaves a staircase that's within the grid.
pub spec fn is_valid_record(bits: [u8], shape: Shape, interval: Int, heading: Int) -> Bool {
  at = record_start(bits, shape, heading)
  may_be_patch = interval > 0 and heading % interval != 0
  is_well_formed = has_a_step_for_each(bits, shape, at)
    and (tag_at(bits, at) == 7 or (may_be_patch and count_at(bits, shape, at) <= shape.currents))
  is_well_formed and every current in 0..shape.currents {
    ceiling = if current == 0 { shape.winds } else { height_in(bits, shape, heading, current - 1) }
    0 <= height_in(bits, shape, heading, current) <= min(ceiling, shape.winds)
  }
}

pub spec fn has_valid_records(bits: [u8], shape: Shape, interval: Int, headings: Int) -> Bool {
  every heading in 0..headings { is_valid_record(bits, shape, interval, heading) }
}

pub spec fn is_chain(bits: [u8], shape: Shape, interval: Int, headings: Int) -> Bool {
  has_valid_records(bits, shape, interval, headings)
    and stream.ends_at(bits, record_start(bits, shape, headings))
}
