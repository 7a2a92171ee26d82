// The saved form of an index. Counts and lengths are LEB128, and other numbers are little-endian.
//
//   4 bytes   "HFST"
//   1 byte    the version, which is 1
//   1 byte    the interval between fresh starts
//   4 axes    headings, winds, currents and waves. Each is a count and that many 64-bit floats
//   a count   of failure cases. Each has a length and a UTF-8 name, and then a length and a chain
//             (chain.stet) for each wave height
//   4 bytes   the CRC-32 of all that's before

import crc
import cursor { Cursor }
import leb128
import ./chain { Chain, FreshInterval }
import ./grid { Grid }
import ./steps { Shape }

const magic = "HFST"
const version: u8 = 1
const checksum_size = 4

// :damaged means that the checksum is wrong. With :malformed it's right, but the contents aren't.
pub type Unreadable = not_an_index | unknown_version(u8) | damaged | malformed

Unreadable is Shown {
  fn text(self) -> Text {
    match self {
      :not_an_index => "this isn't a holdfast index"
      :unknown_version(found) => "the index has version {found}, and only {version} can be read"
      :damaged => "the index is damaged or cut short"
      :malformed => "the index wasn't written correctly"
    }
  }
}

pub type Cases = Map<Text, List<Chain>>

// Whether there's a chain for each wave height, with a staircase of the right shape at each
// heading.
pub spec fn covers_grid(chains: [Chain], grid: Grid) -> Bool {
  chains.size == grid.waves.size and every chain in chains {
    chain.headings == grid.headings.size
      and chain.shape.winds == grid.winds.size
      and chain.shape.currents == grid.currents.size
  }
}

pub fn encode(grid: Grid, interval: FreshInterval, cases: Cases) -> List<u8> {
  var output = copy magic.bytes
  output.extend([version, u8(interval)])
  put_axis(edit output, grid.headings)
  put_axis(edit output, grid.winds)
  put_axis(edit output, grid.currents)
  put_axis(edit output, grid.waves)

  leb128.put(edit output, u64(cases.size))
  for name, chains in cases {
    cursor.put_length_prefixed(edit output, name)
    for chain in chains { cursor.put_length_prefixed(edit output, chain.bits) }
  }

  output.put_le32(crc.crc32(0, output))
  output
}

fn put_axis(edit output: List<u8>, values: [F64]) {
  leb128.put(edit output, u64(values.size))
  for value in values { output.put_le64(value.bits()) }
}

pub fn decode(input: [u8]) -> (Grid, FreshInterval, Cases) fails Unreadable {
  claim if succeeds {
    every _, chains in result.2 { covers_grid(chains, result.0) }
  }

  if not input.starts_with(magic) { fail :not_an_index }
  start = magic.size + 1
  end = input.size - checksum_size
  if end < start { fail :damaged }
  if input[magic.size] != version { fail :unknown_version(input[magic.size]) }
  if crc.crc32(0, input[..end]) != input.load_le32(end) { fail :damaged }

  read_contents(input[start..end]) catch _ { fail :malformed }
}

fn read_contents(contents: [u8]) -> (Grid, FreshInterval, Cases) {
  claim if succeeds {
    every _, chains in result.2 { covers_grid(chains, result.0) }
  }

  var reader = cursor.new(contents)
  interval = FreshInterval.of(reader.u8()) else fail Unreadable.malformed
  headings = read_axis(edit reader)
  winds = read_axis(edit reader)
  currents = read_axis(edit reader)
  waves = read_axis(edit reader)
  grid = Grid.new(headings, winds, currents, waves)

  shape = Shape { winds: winds.size, currents: currents.size }
  var cases = Cases()
  for _ in 0..reader.varint_size() {
    invariant every _, chains in cases { covers_grid(chains, grid) }

    name = reader.length_prefixed().utf8() else fail Unreadable.malformed
    if cases.has(name) { fail Unreadable.malformed }
    cases[name] = waves.map(_ => {
      bits = reader.length_prefixed()
      Chain.from_bits(bits, shape, interval, headings.size) else fail Unreadable.malformed
    })
  }

  if not reader.is_at_end() { fail Unreadable.malformed }
  (grid, interval, cases)
}

fn read_axis(edit reader: Cursor) -> List<F64> {
  count = reader.varint_size()
  reader.bytes(8 * count).load_le64s(bits => F64.from_bits(bits))
}
