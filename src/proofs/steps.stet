// Lemmas that tie the counting of bits in a word to the tracing of an outline.

part of steps

// The outline can be traced from any later bit, given how many steps across came before it.
proof fn trace_skips(bits: [u8], start: Int, at: Int, winds: Int, current: Int) {
  require start <= at, ones(bits, start, at) <= current
  decreases at - start

  spec across = ones(bits, start, at)
  claim traced_height(bits, start, winds, current)
    == traced_height(bits, at, winds - (at - start - across), current - across)

  if at > start { trace_skips(bits, start, at - 1, winds, current) }
}

proof fn chunk_has_ones(chunk: u64, bits: [u8], start: Int, at: Int, width: Int) {
  require start <= at, 0 <= width <= 56, low_bits.word_matches(chunk, bits, at, 0, width)
  decreases width
  claim ones(bits, start, at + width) == ones(bits, start, at) + ones_below(chunk, width)

  if width > 0 {
    chunk_has_ones(chunk, bits, start, at, width - 1)
    one_more_bit(chunk, width - 1)
  }
}

proof fn one_more_bit(word: u64, at: Int) {
  require 0 <= at < 56
  claim ones_below(word, at + 1) == ones_below(word, at) + Int(has_bit(word, at)) by { cases at }
}

proof fn lowest_bit_is_next(whole: u64, done: Int, width: Int) {
  require 0 <= done <= width <= 56, whole >> width == 0, (whole >> done) <<% done != 0

  spec rest = (whole >> done) <<% done
  spec step = rest.trailing_zeros()
  claim done <= step < width and has_bit(whole, step)
  claim ones_below(whole, step) == ones_below(whole, done) by { cases done }
  claim ones_below(whole, step + 1) == ones_below(whole, done) + 1 by { cases done }
  claim rest & (rest - 1) == (whole >> (step + 1)) <<% (step + 1) by { cases done }
}

proof fn outline_falls(bits: [u8], at: Int, level: Int, rank: Int) {
  require rank > 0
  claim traced_height(bits, at, level, rank) <= traced_height(bits, at, level, rank - 1)
}
