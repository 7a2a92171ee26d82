// Finds a word's set bit by its rank, which is how many other set bits are below it.

const low_bit_of_each_byte: u64 = 0x0101_0101_0101_0101
const high_bit_of_each_byte: u64 = 0x8080_8080_8080_8080

// How many of a word's lowest `width` bits are set.
pub spec fn ones_below(word: u64, width: Int) -> Int {
  if 0 <= width < 64 { (word & ((u64(1) <<% width) -% 1)).count_ones() } else { word.count_ones() }
}

pub spec fn has_rank(word: u64, position: Int, rank: Int) -> Bool {
  has_bit(word, position) and ones_below(word, position) == rank
}

// Returns the position of the set bit that has `rank` others below it, with no branch.
pub inline fn select(word: u64, rank: Int) -> Int {
  require 0 <= rank < word.count_ones()
  claim has_rank(word, result, rank)

  totals = running_totals(word)
  whole_bytes = bytes_up_to(totals, rank)
  skipped = 8 * whole_bytes
  prove ((totals <<% 8) >> skipped) & 0xff == ones_below(word, skipped) by { cases whole_bytes }
  rank_in_byte = rank - Int(((totals <<% 8) >> skipped) & 0xff)
  byte = (word >> skipped) & 0xff
  proof counts_add_up(word, whole_bytes, 8)
  prove 0 <= rank_in_byte < byte.count_ones()
  position = Int(in_byte.positions[8 * Int(byte) + rank_in_byte])
  prove position < 8 and has_rank(byte, position, rank_in_byte)
  proof counts_add_up(word, whole_bytes, position)
  prove has_bit(word, skipped + position) by { cases whole_bytes }
  skipped + position
}

spec fn byte_at(word: u64, at: Int) -> u64 {
  if 0 <= at < 8 { (word >> (8 * at)) & 0xff } else { 0 }
}

// Each byte of the result counts the set bits in that byte and all those below it.
inline fn running_totals(word: u64) -> u64 {
  claim every at in 0..8 { byte_at(result, at) == ones_below(word, 8 * at + 8) }
  claim is_rising(result)

  pairs = word -% ((word >> 1) & 0x5555_5555_5555_5555)
  nibbles = (pairs & 0x3333_3333_3333_3333) + ((pairs >> 2) & 0x3333_3333_3333_3333)
  bytes = (nibbles + (nibbles >> 4)) & 0x0f0f_0f0f_0f0f_0f0f
  bytes *% low_bit_of_each_byte
}

spec fn is_rising(totals: u64) -> Bool {
  byte_at(totals, 7) <= 64 and every at in 0..7 { byte_at(totals, at) <= byte_at(totals, at + 1) }
}

// Counts the totals that are no more than the rank. One subtraction compares it with all eight.
inline fn bytes_up_to(totals: u64, rank: Int) -> Int {
  proved require is_rising(totals) and 0 <= rank < byte_at(totals, 7)
  claim 0 <= result < 8
  claim every at in 0..8 { (at < result) == (byte_at(totals, at) <= rank) }

  ranks = (u64(rank) * low_bit_of_each_byte) | high_bit_of_each_byte
  flags = (ranks -% totals) & high_bit_of_each_byte
  proof bytes_do_not_borrow(totals, u64(rank))
  proof count_of_flags(flags)
  flags.count_ones()
}

proof fn bytes_do_not_borrow(totals: u64, rank: u64) {
  require rank < 64, totals & high_bit_of_each_byte == 0

  spec differences = ((rank *% low_bit_of_each_byte) | high_bit_of_each_byte) -% totals
  claim every at in 0..8 {
    has_bit(differences & high_bit_of_each_byte, 8 * at + 7) == (byte_at(totals, at) <= rank)
  } by {
    cases at
  }
}

// If only a word's lowest bytes have their high bit set, its count of set bits says which those
// are.
proof fn count_of_flags(flags: u64) {
  require flags & ~high_bit_of_each_byte == 0
  require every at in 0..7 {
    has_bit(flags, 8 * at + 7) or not has_bit(flags, 8 * at + 15)
  }

  claim every at in 0..8 { (at < flags.count_ones()) == has_bit(flags, 8 * at + 7) } by bits
}

proof fn counts_add_up(word: u64, at: Int, width: Int) {
  require 0 <= at < 8, 0 <= width <= 8
  claim ones_below(word, 8 * at + width)
    == ones_below(word, 8 * at) + ones_below(byte_at(word, at), width)
}

// Item 8 * byte + rank is the position of the set bit that has that rank.
type ByteTable { positions: List<u8> }
  claim @positions.size == 256 * 8
  claim every item, position in @positions { is_entry(item, position) }

spec fn is_entry(item: Int, position: Int) -> Bool {
  byte = u64.wrap(item / 8)
  item % 8 >= byte.count_ones() or (position < 8 and has_rank(byte, position, item % 8))
}

const in_byte: ByteTable = ByteTable.new()

fn ByteTable.new() -> ByteTable {
  ByteTable { positions: List.filled_by(256 * 8, item => position_in_byte(u8(item / 8), item % 8)) }
}

fn position_in_byte(byte: u8, rank: Int) -> u8 {
  require 0 <= rank < 8
  claim if rank < u64(byte).count_ones() { result < 8 and has_rank(byte, result, rank) }

  var rest = byte
  for _ in 0..rank { rest &= rest -% 1 }
  u8(rest.trailing_zeros())
}
