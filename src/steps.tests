test "the step bits, worked by hand" {
  var writer = low_bits.Writer.new()
  write(edit writer, Shape { winds: 4, currents: 3 }, [3, 3, 1])
  expect writer.pending == 7
  expect writer.finish() == [0b0100110]
}

fn expect_heights_read_back(winds: Size, heights: [Size], start: Size) {
  shape = Shape { winds, currents: heights.size }
  var writer = low_bits.Writer.new()

  // The set bits on both sides mustn't be taken for steps.
  writer.put(-1, start)
  write(edit writer, shape, heights)
  writer.put(-1, 32)
  bits = writer.finish()
  for current, height in heights { expect height_at(bits, start, shape, current) == height }
}

test "each height is read from the bits" (numbers: List<u8>, start: u8) {
  heights = numbers.map(number => Size(number)).sorted().reversed()
  expect_heights_read_back(255, heights, start % 8)
}

test "flat staircases and cliffs, at the edges of a load" {
  size = each(1, 55, 56, 57, 64, 112, 113)
  for start in 0..8 {
    for cliff in [0, size / 2, size] {
      expect_heights_read_back(
        size,
        List.filled_by(size, i => Size(if i < cliff { size } else { 0 })),
        start,
      )
    }
  }
}
