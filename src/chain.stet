// The staircases of one wave height, at each heading in turn, as a stream of bits.
//
// Each staircase is a record, whose fields are written lowest bit first. It starts with a 3-bit
// tag.
//
//   Tag 7        Step bits follow (steps.stet).
//   Tags 0 to 6  A patch on the previous staircase follows, and the tag is its width:
//                  count   how many currents it covers, in enough bits for the number of currents
//                  bias    width bits
//                  moves   count fields of width bits. A height changes by its field minus the bias
//
// Every record's length is known from its first few bits, and a patch's fields have one width, so
// following one current from a staircase to the next takes two loads. At regular intervals there's
// a fresh start, which is always step bits, so a read never has to go back far.

import cursor/low_bits
import ./steps { Shape }

const tag_bits = 3
const steps_tag = 7

// How many headings there are from one fresh start to the next. It's saved in a byte.
pub type FreshInterval = Int where 1 <= it <= 255

pub type Chain {
  shape: Shape,
  interval: FreshInterval,
  pub readonly bits: List<u8>,
  fresh_starts: List<Int>,  // These are positions in bits.
}

pub type Writer {
  shape: Shape,
  interval: FreshInterval,
  output: low_bits.Writer,
  fresh_starts: List<Int> = [],
  previous: List<Size> = [],
  written: Size = 0,
}

pub fn Writer.new(shape: Shape, interval: FreshInterval) -> Writer {
  Writer { shape, interval, output: low_bits.Writer.new() }
}

// Adds the next heading's staircase, as a patch if one is allowed here and is shorter.
pub fn Writer.push(edit self, take heights: List<Size>) {
  require heights.size == @shape.currents

  is_fresh = @written % @interval == 0
  if is_fresh { @fresh_starts.push(8 * @output.out.size + @output.pending) }
  if not is_fresh and plan_patch(@shape, @previous, heights) is some(patch) {
    @output.put(patch.width, tag_bits)
    @output.put(patch.count, count_bits(@shape))
    @output.put(patch.bias, patch.width)
    for i in 0..patch.count {
      @output.put(heights[i] - @previous[i] + patch.bias, patch.width)
    }
  } else {
    @output.put(steps_tag, tag_bits)
    steps.write(edit @output, @shape, heights)
  }

  @previous = heights
  @written += 1
}

pub fn Writer.finish(take self) -> Chain {
  Writer { shape, interval, output, fresh_starts, .. } = take self
  Chain { shape, interval, bits: output.finish(), fresh_starts }
}

data Patch { width: Int, count: Int, bias: Int }

// Returns the narrowest patch between two staircases, or none if step bits should be used.
fn plan_patch(shape: Shape, from: [Size], to: [Size]) -> Patch? {
  require from.size == to.size

  var lowest = 0, highest = 0, count = to.size
  while count > 0 and to[count - 1] == from[count - 1] { count -= 1 }
  for i in 0..count {
    lowest = min(lowest, to[i] - from[i])
    highest = max(highest, to[i] - from[i])
  }

  patch = Patch { width: u64(highest - lowest).bit_width(), count, bias: -lowest }
  is_shorter = move_offset(shape, patch, count) < steps.size_in_bits(shape)
  if patch.width < steps_tag and is_shorter { patch } else { none }
}

inline fn count_bits(shape: Shape) -> Int { u64(shape.currents).bit_width() }

// Returns where a current's field is, counting from the end of the tag.
inline fn move_offset(shape: Shape, patch: Patch, current: Int) -> Int {
  count_bits(shape) + (1 + current) * patch.width
}

inline fn low_field(word: u64, width: Int) -> Int { Int(word & ((u64(1) << width) - 1)) }

// Takes the first bits of a record, and returns none if it has step bits.
inline fn patch_in(head: u64, shape: Shape) -> Patch? {
  width = low_field(head, tag_bits)
  if width == steps_tag { return none }
  count = low_field(head >> tag_bits, count_bits(shape))
  Patch { width, count, bias: low_field(head >> (tag_bits + count_bits(shape)), width) }
}

// Returns how a current's height changes, in the patch whose tag ends at `body`.
inline fn move_at(bits: [u8], body: Int, shape: Shape, patch: Patch, current: Size) -> Int {
  low_field(low_bits.peek_at(bits, body + move_offset(shape, patch, current)), patch.width)
    - patch.bias
}

// Checks bits that came from outside, and finds their fresh starts. Returns none unless they hold a
// valid staircase for each heading, and then only the zeros that fill the last byte.
pub fn Chain.from_bits(
  bits: [u8],
  shape: Shape,
  interval: FreshInterval,
  headings: Size,
) -> Chain? {
  var position = 0, fresh_starts = List<Int>(), heights = List.filled(shape.currents, 0)
  for heading in 0..headings {
    is_fresh = heading % interval == 0
    if is_fresh { fresh_starts.push(position) }
    body = position + tag_bits
    if patch_in(low_bits.peek_at(bits, position), shape) is some(patch) {
      if is_fresh or patch.count > shape.currents { return none }
      for current in 0..patch.count {
        heights[current] += move_at(bits, body, shape, patch, current)
      }

      if not is_staircase(heights, shape) { return none }
      position = body + move_offset(shape, patch, patch.count)
    } else {
      if not steps.read_all(bits, body, shape, edit heights) { return none }
      position = body + steps.size_in_bits(shape)
    }
  }

  if position.ceil_div(8) != bits.size or low_bits.peek_at(bits, position) != 0 { return none }
  Chain { shape, interval, bits, fresh_starts }
}

fn is_staircase(heights: [Int], shape: Shape) -> Bool {
  var level: Int = shape.winds
  for height in heights {
    if height > level { return false }
    level = height
  }

  level >= 0
}

// Calls visit with each heading from first to last, and its staircase's height at one current.
pub inline fn Chain.each_height(
  self,
  first: Size,
  last: Size,
  current: Size,
  visit: fn(Size, Size),
) {
  require current < @shape.currents

  var position = @fresh_starts[first / @interval], height = 0
  for heading in first - first % @interval..last + 1 {
    body = position + tag_bits
    if patch_in(low_bits.peek_at(@bits, position), @shape) is some(patch) {
      if current < patch.count { height += move_at(@bits, body, @shape, patch, current) }
      position = body + move_offset(@shape, patch, patch.count)
    } else {
      height = steps.height_at(@bits, body, @shape, current)
      position = body + steps.size_in_bits(@shape)
    }

    if heading >= first { visit(heading, height) }
  }
}

// Returns the lower of two headings' heights at one current. Neighbors share one walk.
pub fn Chain.lower_height(self, before: Size, after: Size, current: Size) -> Size {
  var lowest = @shape.winds
  if before <= after <= before + 1 {
    @each_height(before, after, current, (_, height) => { lowest = min(lowest, height) })
  } else {
    for heading in [before, after] {
      @each_height(heading, heading, current, (_, height) => { lowest = min(lowest, height) })
    }
  }

  lowest
}
