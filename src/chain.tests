import random

fn chain_of(winds: Size, interval: FreshInterval, staircases: List<List<Size>>) -> Chain {
  require staircases.all(heights => heights.all(height => height <= winds))
  require staircases.all(heights => heights.reversed().is_sorted())

  var writer = Writer.new(Shape { winds, currents: staircases[0].size }, interval)
  for heights in staircases { writer.push(heights) }
  writer.finish()
}

// Packs a string of 0s and 1s, which are in the order of the stream.
fn packed(digits: Str) -> List<u8> {
  var writer = low_bits.Writer.new()
  for digit in digits.bytes {
    if digit != ' ' { writer.put(Int(digit == '1'), 1) }
  }

  writer.finish()
}

test "the records, worked by hand" {
  chain = chain_of(winds: 8, interval: 3, staircases: [[7, 7, 1], [8, 6, 1], [8, 6, 1], [8, 6, 1]])
  fresh = "111 01100000010"
  moved = "010 01 10 01 00"  // The width is 2, the count 2 and the bias 1. The moves are +1 and -1.
  same = "000 00"
  fresh_again = "111 10010000010"
  expect chain.bits == packed("{fresh} {moved} {same} {fresh_again}")
  expect chain.fresh_starts == [0, 30]
}

test "a staircase that's unlike its neighbor is written as step bits" {
  expect chain_of(4, 16, [[4, 4, 4], [0, 0, 0]]).bits == packed("111 1110000 111 0000111")
}

fn expect_read_back(winds: Size, interval: FreshInterval, staircases: List<List<Size>>) {
  chain = chain_of(winds, interval, staircases)
  expect Chain.from_bits(chain.bits, chain.shape, interval, staircases.size) == chain
  for current in 0..staircases[0].size {
    for first in 0..staircases.size {
      var next = first
      chain.each_height(first, staircases.size - 1, current, (heading, height) => {
        expect heading == next and height == staircases[heading][current]
        next += 1
      })

      expect next == staircases.size
    }
  }
}

test "a rise and a fall of every size, up to those too wide for a patch" {
  for change in 0..=130 {
    expect_read_back(300, 16, [[150, 9], [150 + change, 9], [150, 9]])
  }
}

test "a patch can reach the last current, however many there are" {
  power = 1 << each(1..=16)
  for currents in [power - 1, power, power + 1] {
    flat = List.filled(currents, Size(20))
    var dipped = copy flat
    dipped[currents - 1] = 19
    chain = chain_of(40, 16, [flat, dipped, flat])

    // The second and third records are patches, with a bias and a move of one bit for each current.
    patch_size = 3 + currents.to_radix(2, 1).size + 1 + currents
    expect chain.bits.size == (3 + 40 + currents + 2 * patch_size).ceil_div(8)
    expect Chain.from_bits(chain.bits, chain.shape, 16, headings: 3) == chain
    expect [0, 1, 2].map(at => chain.lower_height(at, at, currents - 1)) == [20, 19, 20]
  }
}

type Few = Int where 1 <= it <= 20

test "any staircases read back, from any heading" (seed: u32, interval: Few, headings: Few) {
  var rng = random.new(seed), staircases = List<List<Size>>()
  winds = 1 + rng.below(200)
  var heights = List.filled_by(1 + rng.below(40), _ => Size(rng.below(winds + 1)))
  for _ in 0..headings {
    reach = (1 << rng.below(7)) - 1
    for edit height in heights {
      height = (height + rng.below(2 * reach + 1) - reach).clamp(0, winds)
    }

    heights = heights.sorted().reversed()
    staircases.push(heights)
  }

  expect_read_back(winds, interval, staircases)
}

fn is_accepted(digits: Str) -> Bool {
  Chain.from_bits(packed(digits), Shape { winds: 2, currents: 2 }, interval: 2, headings: 2)
    is not none
}

test is_accepted {
  "111 0110 100 10 0 1"    => true
  "000 00 000 00"          => false  // The fresh start is a patch.
  "111 0111 000 00"        => false  // There are too many steps across.
  "111 0100 000 00"        => false  // There are too few.
  "111 0110 000 11"        => false  // The patch covers three currents.
  "111 1100 100 10 0 1"    => false  // A height rises above the strongest wind.
  "111 0011 100 01 1 1 0"  => false  // A height falls below 0.
  "111 0110 100 01 0 0 1"  => false  // The stronger current has the greater height.
  "111 0110 0"             => false  // The patch is cut short.
  "111 0110 000 00 1"      => false  // The padding isn't zero.
  "111 0110 000 00 0000 0" => false  // There's a spare byte.
}
