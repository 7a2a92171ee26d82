// The saved form of an index. Counts and lengths are LEB128, and other numbers are little-endian.
//
//   4 bytes   "HFST"
//   1 byte    the version, which is 1
//   1 byte    the interval between fresh starts
//   4 axes    headings, winds, currents and waves. Each is a count and that many 64-bit floats
//   a count   of failure cases. Each has a length and a UTF-8 name, and then a length and a chain
//             (chain.stet) for each wave height
//   4 bytes   the CRC-32 of all that's before

import crc
import cursor { Cursor }
import leb128
import ./chain { Chain, FreshInterval }
import ./grid { Grid }
import ./steps { Shape }

const magic = "HFST"
const version: u8 = 1
const checksum_size = 4

// :damaged means that the checksum is wrong. With :malformed it's right, but the contents aren't.
pub type Unreadable = not_an_index | unknown_version(u8) | damaged | malformed

Unreadable is Shown {
  fn text(self) -> Text {
    match self {
      :not_an_index => "this isn't a holdfast index"
      :unknown_version(found) => "the index has version {found}, and only {version} can be read"
      :damaged => "the index is damaged or cut short"
      :malformed => "the index wasn't written correctly"
    }
  }
}

pub type Cases = Map<Text, List<Chain>>
pub type Contents = (Grid, FreshInterval, Cases)

pub spec fn are_same(a: Contents, b: Contents) -> Bool {
  identical(a.0, b.0) and a.1 == b.1 and identical(a.2.entry_list(), b.2.entry_list())
}

// Whether there's a chain for each wave height, with a staircase of the right shape at each
// heading.
pub spec fn covers_grid(chains: [Chain], grid: Grid, interval: Int) -> Bool {
  chains.size == grid.waves.size and every chain in chains { is_on_grid(chain, grid, interval) }
}

pub spec fn is_on_grid(chain: Chain, grid: Grid, interval: Int) -> Bool {
  chain.headings == grid.headings.size
    and chain.shape.winds == grid.winds.size
    and chain.shape.currents == grid.currents.size
    and chain.interval == interval
}

pub spec fn all_cover_grid(cases: Cases, grid: Grid, interval: Int) -> Bool {
  every _, chains in cases { covers_grid(chains, grid, interval) }
}

// Each part of the format has a spec function that gives its bytes. Its writer claims to append
// those, and its reader claims that if they come next, it returns the same value.

pub spec fn saved_form(grid: Grid, interval: FreshInterval, cases: Cases) -> [u8] {
  magic.bytes + [version, u8(interval)] + grid_bytes(grid) + cases_bytes(cases)
}

// Whether these bytes are an index's saved form, followed by its checksum.
pub spec fn is_saved(bytes: [u8], grid: Grid, interval: FreshInterval, cases: Cases) -> Bool {
  has_checksum(bytes) and bytes[..bytes.size - 4] == saved_form(grid, interval, cases)
}

pub spec fn has_checksum(bytes: [u8]) -> Bool {
  bytes.size >= 4 and bytes.le32(bytes.size - 4) == crc.crc32_of(0, bytes[..bytes.size - 4])
}

spec fn grid_bytes(grid: Grid) -> [u8] {
  axis_bytes(grid.headings)
    + axis_bytes(grid.winds)
    + axis_bytes(grid.currents)
    + axis_bytes(grid.waves)
}

spec fn axis_bytes(values: [F64]) -> [u8] {
  opaque

  leb128.encoding(values.size) + values.flat_map(float_bytes)
}

spec fn float_bytes(value: F64) -> [u8] {
  claim result.size == 8 and result.load_le64(0) == value.bits()

  n = value.bits()
  [
    u8.wrap(n),
    u8.wrap(n >> 8),
    u8.wrap(n >> 16),
    u8.wrap(n >> 24),
    u8.wrap(n >> 32),
    u8.wrap(n >> 40),
    u8.wrap(n >> 48),
    u8.wrap(n >> 56),
  ]
}

spec fn cases_bytes(cases: Cases) -> [u8] {
  leb128.encoding(cases.size) + cases.entry_list().flat_map(case_bytes)
}

spec fn case_bytes(entry: MapEntry<Text, List<Chain>>) -> [u8] {
  with_length(entry.key.bytes) + entry.value.flat_map(chain_bytes)
}

spec fn chain_bytes(chain: Chain) -> [u8] { with_length(chain.bits) }

spec fn with_length(bytes: [u8]) -> [u8] { leb128.encoding(bytes.size) + bytes }

pub fn encode(grid: Grid, interval: FreshInterval, cases: Cases) -> List<u8> {
  claim is_saved(result, grid, interval, cases)

  var output = copy magic.bytes
  output.extend([version, u8(interval)])
  put_axis(edit output, grid.headings)
  put_axis(edit output, grid.winds)
  put_axis(edit output, grid.currents)
  put_axis(edit output, grid.waves)
  put_cases(edit output, cases)
  output.put_le32(crc.crc32(0, output))
  output
}

fn put_axis(edit output: List<u8>, values: [F64]) {
  claim output == old output + axis_bytes(values)

  leb128.put(edit output, u64(values.size))
  for i, value in values {
    invariant output
      == old output + leb128.encoding(values.size) + values[..i].flat_map(float_bytes)

    output.put_le64(value.bits())
  }
}

fn put_cases(edit output: List<u8>, cases: Cases) {
  claim output == old output + cases_bytes(cases)

  leb128.put(edit output, u64(cases.size))
  for name, chains in cases {
    invariant output
      == old output
        + leb128.encoding(cases.size)
        + cases.entry_list()[..cases.size - _rest.size()].flat_map(case_bytes)

    cursor.put_length_prefixed(edit output, name)
    put_chains(edit output, chains)
  }
}

fn put_chains(edit output: List<u8>, chains: [Chain]) {
  claim output == old output + chains.flat_map(chain_bytes)

  for chain in chains { cursor.put_length_prefixed(edit output, chain.bits) }
}

pub fn decode(input: [u8]) -> Contents fails Unreadable {
  claim if succeeds {
    has_checksum(input) and all_cover_grid(result.2, result.0, result.1)
  }

  claim every saved: Contents {
    if all_cover_grid(saved.2, saved.0, saved.1) and is_saved(input, saved.0, saved.1, saved.2) {
      succeeds and are_same(result, saved)
    }
  }

  if not input.starts_with(magic) { fail :not_an_index }
  start = magic.size + 1
  end = input.size - checksum_size
  if end < start { fail :damaged }
  if input[magic.size] != version { fail :unknown_version(input[magic.size]) }
  if crc.crc32(0, input[..end]) != input.load_le32(end) { fail :damaged }

  read_contents(input[start..end]) catch _ { fail :malformed }
}

fn read_contents(contents: [u8]) -> Contents {
  claim if succeeds { all_cover_grid(result.2, result.0, result.1) }
  claim every saved: Contents {
    if all_cover_grid(saved.2, saved.0, saved.1)
        and contents == [u8(saved.1)] + grid_bytes(saved.0) + cases_bytes(saved.2) {
      succeeds and are_same(result, saved)
    }
  }

  var reader = cursor.new(contents)
  interval = FreshInterval.of(reader.u8()) else fail Unreadable.malformed
  grid = read_grid(edit reader)
  cases = read_cases(edit reader, grid, interval)
  if not reader.is_at_end() { fail Unreadable.malformed }
  (grid, interval, cases)
}

fn read_grid(edit reader: Cursor) -> Grid {
  claim every grid: Grid {
    if (old reader.rest).starts_with(grid_bytes(grid)) {
      succeeds and identical(result, grid) and old reader.rest == grid_bytes(grid) + reader.rest
    }
  }

  headings = read_axis(edit reader)
  winds = read_axis(edit reader)
  currents = read_axis(edit reader)
  waves = read_axis(edit reader)
  Grid.new(headings, winds, currents, waves)
}

fn read_axis(edit reader: Cursor) -> List<F64> {
  claim every values: List<F64> {
    if (old reader.rest).starts_with(axis_bytes(values)) {
      succeeds and identical(result, values) and old reader.rest == axis_bytes(values) + reader.rest
    }
  }

  prove every values: List<F64> { has_floats(values.flat_map(float_bytes), values) } by {
    floats_read_back(values)
  }

  count = reader.varint_size()
  reader.bytes(8 * count).load_le64s(bits => F64.from_bits(bits))
}

spec fn has_floats(bytes: [u8], values: [F64]) -> Bool {
  bytes.size == 8 * values.size
    and every i, value in values { bytes.load_le64(8 * i) == value.bits() }
}

proof fn floats_read_back(values: [F64]) {
  claim has_floats(values.flat_map(float_bytes), values)

  if values.size > 0 { floats_read_back(values[..values.size - 1]) }
}

fn read_cases(edit reader: Cursor, grid: Grid, interval: FreshInterval) -> Cases {
  claim if succeeds { all_cover_grid(result, grid, interval) }
  claim every saved: Cases {
    if all_cover_grid(saved, grid, interval) and (old reader.rest).starts_with(cases_bytes(saved)) {
      succeeds
        and identical(result.entry_list(), saved.entry_list())
        and old reader.rest == cases_bytes(saved) + reader.rest
    }
  }

  var cases = Cases()
  count = reader.varint_size()
  for i in 0..count {
    invariant all_cover_grid(cases, grid, interval)
    invariant every saved: Cases {
      if all_cover_grid(saved, grid, interval)
          and (old reader.rest).starts_with(cases_bytes(saved)) {
        count == saved.size
          and identical(cases.entry_list(), saved.entry_list()[..i])
          and old reader.rest
            == leb128.encoding(count) + saved.entry_list()[..i].flat_map(case_bytes) + reader.rest
      }
    }

    (name, chains) = read_case(edit reader, grid, interval)
    if cases.has(name) { fail Unreadable.malformed }
    cases[name] = chains
  }

  cases
}

fn read_case(edit reader: Cursor, grid: Grid, interval: FreshInterval) -> (Text, List<Chain>) {
  claim if succeeds { covers_grid(result.1, grid, interval) }
  claim every saved: MapEntry<Text, List<Chain>> {
    if covers_grid(saved.value, grid, interval)
        and (old reader.rest).starts_with(case_bytes(saved)) {
      succeeds
        and result.0 == saved.key
        and identical(result.1, saved.value)
        and old reader.rest == case_bytes(saved) + reader.rest
    }
  }

  name = reader.length_prefixed().utf8() else fail Unreadable.malformed
  (name, read_chains(edit reader, grid, interval))
}

fn read_chains(edit reader: Cursor, grid: Grid, interval: FreshInterval) -> List<Chain> {
  claim if succeeds { covers_grid(result, grid, interval) }
  claim every saved: List<Chain> {
    if covers_grid(saved, grid, interval)
        and (old reader.rest).starts_with(saved.flat_map(chain_bytes)) {
      succeeds
        and identical(result, saved)
        and old reader.rest == saved.flat_map(chain_bytes) + reader.rest
    }
  }

  var chains = List<Chain>()
  for wave in 0..grid.waves.size {
    invariant chains.size == wave and every chain in chains { is_on_grid(chain, grid, interval) }
    invariant every saved: List<Chain> {
      if covers_grid(saved, grid, interval)
          and (old reader.rest).starts_with(saved.flat_map(chain_bytes)) {
        identical(chains[..], saved[..wave])
          and old reader.rest == saved[..wave].flat_map(chain_bytes) + reader.rest
      }
    }

    chains.push(read_chain(edit reader, grid, interval))
  }

  chains
}

fn read_chain(edit reader: Cursor, grid: Grid, interval: FreshInterval) -> Chain {
  claim if succeeds { is_on_grid(result, grid, interval) }
  claim every saved: Chain {
    if is_on_grid(saved, grid, interval) and (old reader.rest).starts_with(chain_bytes(saved)) {
      succeeds and identical(result, saved) and old reader.rest == chain_bytes(saved) + reader.rest
    }
  }

  shape = Shape { winds: grid.winds.size, currents: grid.currents.size }
  bits = reader.length_prefixed()
  Chain.from_bits(bits, shape, interval, grid.headings.size) else fail Unreadable.malformed
}
