// Reads and writes the fields of a stream of bits, with claims that say which bits those are.

import cursor/low_bits { Writer, bit_at, number_at, written_bit }

// Whether these bytes start with all that a writer has written. Claims about writing are made for
// all such bytes, so they hold whatever is written later.
pub spec fn starts_with(bits: [u8], writer: Writer) -> Bool {
  opaque

  every at in 0..writer.position() {
    bit_at(bits, at) == written_bit(writer.out, writer.out.size, writer.buffer, at)
  }
}

pub inline fn put(edit writer: Writer, value: Int, width: Int) {
  require 0 <= width <= 32
  proved require 0 <= value < 1 << width
  spec start = old writer.position()
  claim writer.position() == start + width
  claim every bits: List<u8> {
    if starts_with(bits, writer) {
      starts_with(bits, old writer) and number_at(bits, start, width) == value
    }
  }

  writer.put(value, width)
  prove writer.number_at(start, width) == value
  prove every bits: List<u8> {
    if starts_with(bits, writer) { number_at(bits, start, width) == value }
  } by {
    low_bits.written_number_reads_back(
      bits, writer.out, writer.out.size, writer.buffer, start, width,
    )
  }
}

pub fn finish(take writer: Writer) -> List<u8> {
  claim starts_with(result, old writer) and ends_at(result, old writer.position())

  writer.align()
  writer.finish()
}

// Whether a position is followed only by the zeros that fill the last byte.
pub spec fn ends_at(bits: [u8], end: Int) -> Bool {
  bits.size == end.ceil_div(8) and every at in end..8 * bits.size { bit_at(bits, at) == 0 }
}

pub inline fn is_end(bits: [u8], position: Int) -> Bool {
  claim result == ends_at(bits, position)

  if position.ceil_div(8) != bits.size { return false }
  padding = load(bits, position, 7)
  prove (padding == 0) == every i in 0..7 { not has_bit(padding, i) }
  prove every at in position..position + 7 {
    bit_at(bits, at) == Int(has_bit(padding, at - position))
  }

  padding == 0
}

// How many bits are set, from one position up to another.
pub spec fn ones(bits: [u8], from: Int, to: Int) -> Int {
  decreases to - from
  claim 0 <= result <= max(to - from, 0)

  if to <= from { 0 } else { ones(bits, from, to - 1) + bit_at(bits, to - 1) }
}

pub proof fn ones_add_up(bits: [u8], from: Int, middle: Int, to: Int) {
  require from <= middle <= to
  claim ones(bits, from, to) == ones(bits, from, middle) + ones(bits, middle, to)
}

pub proof fn zero_has_no_ones(bits: [u8], start: Int, width: Int) {
  require width >= 0, number_at(bits, start, width) == 0
  decreases width
  claim ones(bits, start, start + width) == 0

  if width > 0 {
    zero_has_no_ones(bits, start + 1, width - 1)
    ones_add_up(bits, start, start + 1, start + width)
  }
}

// Returns `width` bits as a number. One load gives at least 57, wherever in a byte it starts.
pub inline fn load(bits: [u8], start: Int, width: Int) -> u64 {
  require 0 <= width <= 57
  claim result == number_at(bits, start, width)
  claim low_bits.word_matches(result, bits, start, 0, width) and result >> width == 0

  word = low_bits.peek_at(bits, start)
  proof low_bits.buffer_has_number(word, bits, start, 64 - (start & 7), width)
  prove low_bits.word_matches(word, bits, start, 0, 57)
  word & ((u64(1) << width) - 1)
}
