// A staircase written out as step bits.
//
// The bits trace its outline, from above the strongest wind at the weakest current. A 0 steps down
// one wind level, and a 1 steps across one current. So with 4 winds, the heights 3, 3, 1 are
// 0 1 1 0 0 1 0, and every staircase on one grid has the same length.

part proofs/steps

import cursor/low_bits { bit_at }
import ./select { ones_below, select }
import ./stream { ones }

// No list of currents is that long. The limit lets a patch's first fields fit in one load.
pub data Shape { winds: Size, currents: Size } where currents < 1 << 48

// One load gives at least this many bits, wherever in a byte it starts.
const chunk_bits = 56

pub fn size_in_bits(shape: Shape) -> Int { shape.winds + shape.currents }

// What step bits mean. This traces the outline from bit `at`, where it's `level` high, and gives
// the height of the step across that has `rank` others before it. That's -1 if it falls below 0
// first.
pub spec fn traced_height(bits: [u8], at: Int, level: Int, rank: Int) -> Int {
  decreases level + rank + 1
  claim -1 <= result <= max(level, -1)

  if level < 0 or rank < 0 { return -1 }
  if bit_at(bits, at) == 0 { return traced_height(bits, at + 1, level - 1, rank) }
  if rank == 0 { level } else { traced_height(bits, at + 1, level, rank - 1) }
}

pub spec fn has_heights(bits: [u8], start: Int, winds: Int, heights: [Int]) -> Bool {
  every current, height in heights {
    height >= 0 and height == traced_height(bits, start, winds, current)
  }
}

pub fn write(edit writer: low_bits.Writer, shape: Shape, heights: [Size]) {
  spec start = old writer.position()
  claim writer.position() == start + shape.winds + heights.size
  claim every bits: List<u8> {
    if stream.starts_with(bits, writer) {
      stream.starts_with(bits, old writer)
        and has_heights(bits, start, shape.winds, heights)
        and ones(bits, start, writer.position()) == heights.size
    }
  }

  var level = shape.winds
  for current, height in heights {
    invariant writer.position() == start + shape.winds - level + current and level <= shape.winds
    invariant every bits: List<u8> {
      if stream.starts_with(bits, writer) {
        stream.starts_with(bits, old writer)
          and ones(bits, start, writer.position()) == current
          and has_heights(bits, start, shape.winds, heights[..current])
      }
    }

    spec from = writer.position()
    write_zeros(edit writer, level - height)
    spec step = writer.position()
    stream.put(edit writer, 1, 1)
    prove every bits: List<u8> {
      if stream.starts_with(bits, writer) {
        ones(bits, start, step + 1) == current + 1
          and traced_height(bits, start, shape.winds, current) == height
      }
    } by {
      stream.ones_add_up(bits, start, from, step)
      trace_skips(bits, start, step, shape.winds, current)
    }

    level = height
  }

  spec last = writer.position()
  write_zeros(edit writer, level)
  prove every bits: List<u8> {
    if stream.starts_with(bits, writer) { ones(bits, start, last + level) == heights.size }
  } by {
    stream.ones_add_up(bits, start, last, last + level)
  }
}

inline fn write_zeros(edit writer: low_bits.Writer, count: Size) {
  spec start = old writer.position()
  claim writer.position() == start + count
  claim every bits: List<u8> {
    if stream.starts_with(bits, writer) {
      stream.starts_with(bits, old writer) and ones(bits, start, start + count) == 0
    }
  }

  for done in 0..count by 32 {
    invariant writer.position() == start + done
    invariant every bits: List<u8> {
      if stream.starts_with(bits, writer) {
        stream.starts_with(bits, old writer) and ones(bits, start, start + done) == 0
      }
    }

    width = min(count - done, 32)
    stream.put(edit writer, 0, width)
    prove every bits: List<u8> {
      if stream.starts_with(bits, writer) { ones(bits, start, start + done + width) == 0 }
    } by {
      stream.zero_has_no_ones(bits, start + done, width)
      stream.ones_add_up(bits, start, start + done, start + done + width)
    }
  }
}

// Reads all the heights of the staircase that begins at bit `start`. Returns false unless it has
// just one step across for each current.
pub fn read_all(bits: [u8], start: Int, shape: Shape, edit heights: [Int]) -> Bool {
  require heights.size == shape.currents
  spec end = start + shape.winds + shape.currents
  claim result == (ones(bits, start, end) == shape.currents)
  claim if result { has_heights(bits, start, shape.winds, heights) }
  claim if result {
    every i in 1..heights.size { heights[i] <= heights[i - 1] }
  }

  var current = 0
  for offset in 0..size_in_bits(shape) by chunk_bits {
    invariant is_read_to(bits, start, offset, shape, heights, current)

    width = min(size_in_bits(shape) - offset, chunk_bits)
    var chunk = stream.load(bits, start + offset, width)
    spec whole = chunk
    spec var done = 0
    while chunk != 0 {
      decreases heights.size - current
      invariant 0 <= done <= width and chunk == (whole >> done) <<% done
      invariant is_read_to(bits, start, offset + done, shape, heights, current)
      invariant current == ones(bits, start, start + offset) + ones_below(whole, done)

      spec step = chunk.trailing_zeros()
      proof lowest_bit_is_next(whole, done, width)
      proof chunk_has_ones(whole, bits, start, start + offset, step)
      prove bit_at(bits, start + offset + step) == 1
      proof stream.ones_add_up(bits, start, start + offset + step + 1, end)
      if current >= heights.size { return false }
      proof trace_skips(bits, start, start + offset + step, shape.winds, current)
      heights[current] = shape.winds - (offset + chunk.trailing_zeros() - current)
      current += 1
      chunk &= chunk - 1
      spec done = step + 1
    }

    proof chunk_has_ones(whole, bits, start, start + offset, width)
  }

  prove every i in 1..shape.currents {
    traced_height(bits, start, shape.winds, i) <= traced_height(bits, start, shape.winds, i - 1)
  } by {
    outline_falls(bits, start, shape.winds, i)
  }

  current == heights.size
}

// Whether the first `count` heights are those of the steps in the first `offset` bits.
spec fn is_read_to(
  bits: [u8],
  start: Int,
  offset: Int,
  shape: Shape,
  heights: [Int],
  count: Int,
) -> Bool {
  count == ones(bits, start, start + offset) and count <= heights.size and every i in 0..count {
    heights[i] >= shape.winds - (offset - count)
      and max(heights[i], -1) == traced_height(bits, start, shape.winds, i)
  }
}

// Returns one height of the staircase that begins at bit `start`, without working out the others.
pub inline fn height_at(bits: [u8], start: Int, shape: Shape, current: Size) -> Int {
  proved require 0 <= start <= 1 << 60 and current < ones(bits, start, start + size_in_bits(shape))
  claim never panics
  claim max(result, -1) == traced_height(bits, start, shape.winds, current)

  var rank: Int = current
  for offset in 0..size_in_bits(shape) by chunk_bits {
    invariant rank >= 0 and rank == current - ones(bits, start, start + offset)

    chunk = stream.load(bits, start + offset, chunk_bits)
    if rank < chunk.count_ones() {
      step = select(chunk, rank)
      prove step < chunk_bits and bit_at(bits, start + offset + step) == 1
      proof chunk_has_ones(chunk, bits, start, start + offset, step)
      proof trace_skips(bits, start, start + offset + step, shape.winds, current)
      steps_down = offset + step - current
      return shape.winds - steps_down
    }

    proof chunk_has_ones(chunk, bits, start, start + offset, chunk_bits)

    rank -= chunk.count_ones()
  }

  panic("a staircase has a step for each current")
}
