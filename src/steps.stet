// A staircase written out as step bits.
//
// The bits trace its outline, from above the strongest wind at the weakest current. A 0 steps down
// one wind level, and a 1 steps across one current. So with 4 winds, the heights 3, 3, 1 are
// 0 1 1 0 0 1 0, and every staircase on one grid has the same length.

import cursor/low_bits
import ./select { select }

pub data Shape { winds: Size, currents: Size }

// One load gives at least this many bits, wherever in a byte it starts.
const chunk_bits = 56

pub fn size_in_bits(shape: Shape) -> Int { shape.winds + shape.currents }

pub fn write(edit writer: low_bits.Writer, shape: Shape, heights: [Size]) {
  var level = shape.winds
  for height in heights {
    write_zeros(edit writer, level - height)
    writer.put(1, 1)
    level = height
  }

  write_zeros(edit writer, level)
}

inline fn write_zeros(edit writer: low_bits.Writer, count: Size) {
  for done in 0..count by 32 { writer.put(0, min(count - done, 32)) }
}

// Reads all the heights of the staircase that begins at bit `start`. Returns false unless it has
// just one step across for each current.
pub fn read_all(bits: [u8], start: Int, shape: Shape, edit heights: [Int]) -> Bool {
  require heights.size == shape.currents

  var current = 0
  for offset in 0..size_in_bits(shape) by chunk_bits {
    width = min(size_in_bits(shape) - offset, chunk_bits)
    var chunk = low_bits.peek_at(bits, start + offset) & ((u64(1) << width) - 1)
    while chunk != 0 {
      decreases heights.size - current

      if current >= heights.size { return false }
      heights[current] = shape.winds - (offset + chunk.trailing_zeros() - current)
      current += 1
      chunk &= chunk - 1
    }
  }

  current == heights.size
}

// Returns one height of the staircase that begins at bit `start`, without working out the others.
// The bits have to come from `write`, or to have passed `read_all`.
pub inline fn height_at(bits: [u8], start: Int, shape: Shape, current: Size) -> Int {
  var rank: Int = current
  for offset in 0..size_in_bits(shape) by chunk_bits {
    chunk = low_bits.peek_at(bits, start + offset) & ((u64(1) << chunk_bits) - 1)
    if rank < chunk.count_ones() {
      steps_down = offset + select(chunk, rank) - current
      return shape.winds - steps_down
    }

    rank -= chunk.count_ones()
  }

  panic("a staircase has a step for each current")
}
