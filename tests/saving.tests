import codec
import crc
import holdfast { Index, Table, Weather }
import /src/helpers { cells_of, grid_of, rough_table, spaced }
import ./asking { wind_of }
import ./ships { all_three, damaged_ship }

fn sample(seed: u32) -> Index {
  grid = grid_of(headings: 7, winds: 9, currents: 3, waves: 2)
  var index = Index.new(grid, fresh_interval: 1 + seed % 8)
  index.add("pod 0", rough_table(grid, seed, flips: 0), _ => {})
  index.add("pod 1", rough_table(grid, seed, flips: 4), _ => {})
  index
}

// Indexes that are already saved depend on these bytes.
test "the format, worked by hand" {
  grid = grid_of(headings: 1, winds: 2, currents: 1, waves: 1)
  var index = Index.new(grid)
  index.add("ok", Table.from_bits(grid, [0b01]), stray => fail stray)

  (zero, one) = ("0000000000000000", "000000000000f03f")
  axes = "01 {zero} 02 {zero} {one} 01 {zero} 01 {zero}"
  expected = "48465354 01 10 {axes} 01 02 6f6b 01 17 bcf4f5d5"
  expect codec.hex(index.to_bytes()) == expected.replace(" ", "")
}

// Each heading has the same staircase, which takes 16 bits as a fresh start and 4 as a patch.
test "fresh starts come as often as was asked" {
  (interval, fresh_starts) = each((1, 256), (2, 128), (16, 16), (255, 2))
  grid = grid_of(headings: 256, winds: 12, currents: 1, waves: 1)
  var index = Index.new(grid, interval)
  index.add("", Table.new(grid), stray => fail stray)

  saved = index.to_bytes()
  chain_size = (16 * fresh_starts + 4 * (256 - fresh_starts)) / 8
  expect saved[5] == interval

  // The case also takes a byte for its name's length, and two for its chain's.
  expect saved.size == Index.new(grid).to_bytes().size + 3 + chain_size
}

test "a loaded index gives the same answers" (seed: u32) {
  index = sample(seed)
  loaded = Index.from_bytes(index.to_bytes())
  expect loaded.grid == index.grid and loaded.failure_cases() == ["pod 0", "pod 1"]
  for name in loaded.failure_cases() {
    for cell in cells_of(index.grid) {
      heading = index.grid.headings[cell.heading]
      weather = Weather { wind: F64(cell.wind), current: F64(cell.current), wave: F64(cell.wave) }
      expect loaded.verdict(name, heading, weather) == index.verdict(name, heading, weather)
    }
  }
}

test "an index from before the questions about a list answers them, and saves as the same bytes" {
  hex = """
    4846535401100c00000000000000000000000000003e400000000000004e40000000000080564000
    00000000005e400000000000c0624000000000008066400000000000406a400000000000006e4000
    00000000e070400000000000c072400000000000a074400400000000000024400000000000003440
    0000000000003e4000000000000044400100000000000000000100000000000000000306696e7461
    6374070f00000000000004706f7274091719647091c209400a0973746172626f61726409179001c0
    4376042900dcad1c00
    """
  saved = codec.from_hex(hex.replace("\n", "")) else panic("not hex")
  (loaded, built) = (Index.from_bytes(saved), damaged_ship())
  expect loaded.to_bytes() == saved and built.to_bytes() == saved

  weather = wind_of(each(5.0, 15.0, 25.0, 35.0, 50.0))
  expect loaded.worst_best_headings(all_three, weather)
    == built.worst_best_headings(all_three, weather)
  for heading in spaced(72, 5.0) {
    expect loaded.worst_verdict(all_three, heading, weather)
      == built.worst_verdict(all_three, heading, weather)
    expect loaded.safe_sector(all_three, heading, weather)
      == built.safe_sector(all_three, heading, weather)
  }
}

test "an index can be saved between its failure cases" {
  grid = sample(3).grid
  var saved = Index.new(grid, fresh_interval: 4).to_bytes()
  for pod in 0..2 {
    var index = Index.from_bytes(saved)
    index.add("pod {pod}", rough_table(grid, seed: 3, flips: 4 * pod), _ => {})
    saved = index.to_bytes()
  }

  expect saved == sample(3).to_bytes()
}

test "an index that's cut short or added to is refused" {
  saved = sample(3).to_bytes()
  for size in 0..4 { expect Index.from_bytes(saved[..size]) fails :not_an_index }
  for size in 4..saved.size { expect Index.from_bytes(saved[..size]) fails :damaged }
  expect Index.from_bytes(saved + [0]) fails :damaged
}

fn flipped(take bytes: List<u8>, bit: Size) -> List<u8> {
  bytes[bit / 8] ^= u8(1) << (bit % 8)
  bytes
}

test "any flipped bit is noticed" {
  saved = sample(3).to_bytes()
  for bit in 0..32 {
    expect Index.from_bytes(flipped(saved, bit)) fails :not_an_index
  }

  for bit in 32..40 {
    expect Index.from_bytes(flipped(saved, bit)) fails :unknown_version(_)
  }

  for bit in 40..8 * saved.size { expect Index.from_bytes(flipped(saved, bit)) fails :damaged }
}

fn with_checksum(take contents: List<u8>) -> List<u8> {
  contents.put_le32(crc.crc32(0, contents))
  contents
}

test "with a checksum to match, a change is refused or leaves an index that answers" {
  saved = sample(3).to_bytes()
  contents = copy saved[..saved.size - 4]
  expect Index.from_bytes(with_checksum(contents + [0])) fails :malformed
  for bit in 40..8 * contents.size {
    forged = with_checksum(flipped(contents, bit))
    index = Index.from_bytes(forged) catch :malformed { continue }
    expect index.to_bytes() == forged
    for name in index.failure_cases() {
      for wave in index.grid.waves {
        for current in index.grid.currents {
          expect index.best_headings(name, Weather { wind: 0.0, current, wave }) is not none
        }
      }
    }
  }
}

test "a huge count in a small file takes no memory" {
  contents = codec.from_hex("484653540110ffffffffffff7f") else panic("not hex")
  expect Index.from_bytes(with_checksum(contents)) fails :malformed
}
