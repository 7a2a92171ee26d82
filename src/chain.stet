// The staircases of one wave height, at each heading in turn, as a stream of bits.
//
// Each staircase is a record, whose fields are written lowest bit first. It starts with a 3-bit
// tag.
//
//   Tag 7        Step bits follow (steps.stet).
//   Tags 0 to 6  A patch on the previous staircase follows, and the tag is its width:
//                  count   how many currents it covers, in enough bits for the number of currents
//                  bias    width bits
//                  moves   count fields of width bits. A height changes by its field minus the bias
//
// Every record's length is known from its first few bits, and a patch's fields have one width, so
// following one current from a staircase to the next takes two loads. At regular intervals there's
// a fresh start, which is always step bits, so a read never has to go back far.

part proofs/chain

import cursor/low_bits
import ./records { height_in, record_start }
import ./steps { Shape }
import ./stream

const tag_bits = 3
const steps_tag = 7

// How many headings there are from one fresh start to the next. It's saved in a byte.
pub type FreshInterval = Int where 1 <= it <= 255

pub type Chain {
  pub readonly shape: Shape,
  pub readonly headings: Size,
  pub readonly interval: FreshInterval,
  pub readonly bits: List<u8>,
  fresh_starts: List<Int>,  // These are positions in bits.
}
  claim records.has_fresh_starts(@bits, @shape, @interval, @headings, @fresh_starts)
  claim records.is_chain(@bits, @shape, @interval, @headings)

pub spec fn Chain.height(self, heading: Int, current: Int) -> Int {
  height_in(@bits, @shape, heading, current)
}

pub type Writer {
  pub readonly shape: Shape,
  pub readonly interval: FreshInterval,
  output: low_bits.Writer,
  fresh_starts: List<Int> = [],
  previous: List<Size> = [],
  written: Size = 0,
  pub readonly pushed: ProofOnly<List<List<Size>>> = proof_only([]),
}
  claim @pushed.size == @written and (@written == 0 or @previous == @pushed[@written - 1])
  claim every heights in @pushed { fits(heights, @shape) }
  claim every bits: List<u8> {
    if stream.starts_with(bits, @output) {
      record_start(bits, @shape, @written) == @output.position()
        and records.has_fresh_starts(bits, @shape, @interval, @written, @fresh_starts)
        and records.has_valid_records(bits, @shape, @interval, @written)
        and has_staircases(bits, @shape, @pushed)
    }
  }

pub fn Writer.new(shape: Shape, interval: FreshInterval) -> Writer {
  claim result.shape == shape and result.interval == interval and result.pushed.size == 0

  Writer { shape, interval, output: low_bits.Writer.new() }
}

// Adds the next heading's staircase, as a patch if one is allowed here and is shorter.
pub fn Writer.push(edit self, take heights: List<Size>) {
  require heights.size == @shape.currents
  proved require fits(heights, @shape)
  claim @shape == old @shape and @interval == old @interval
  claim @pushed == old @pushed + [old heights]

  spec start = @output.position()
  is_fresh = @written % @interval == 0
  if is_fresh { @fresh_starts.push(8 * @output.out.size + @output.pending) }
  if not is_fresh and plan_patch(@shape, @previous, heights) is some(patch) {
    write_patch(edit @output, @shape, patch, @previous, heights)
  } else {
    write_steps(edit @output, @shape, heights)
  }

  prove every bits: List<u8> {
    if stream.starts_with(bits, @output) {
      stream.starts_with(bits, old @output)
        and record_start(bits, @shape, @written + 1) == @output.position()
        and records.is_valid_record(bits, @shape, @interval, @written)
        and every current, height in heights {
          height_in(bits, @shape, @written, current) == height
        }
    }
  }

  @pushed = proof_only(@pushed + [heights])
  @previous = heights
  @written += 1
}

inline fn write_steps(edit output: low_bits.Writer, shape: Shape, heights: [Size]) {
  proved require heights.size == shape.currents
  spec start = old output.position()
  claim every bits: List<u8> {
    if stream.starts_with(bits, output) {
      stream.starts_with(bits, old output)
        and records.tag_at(bits, start) == 7
        and records.record_end(bits, shape, start) == output.position()
        and steps.has_heights(bits, start + 3, shape.winds, heights)
        and stream.ones(bits, start + 3, output.position()) == shape.currents
    }
  }

  stream.put(edit output, steps_tag, tag_bits)
  steps.write(edit output, shape, heights)
}

inline fn write_patch(
  edit output: low_bits.Writer,
  shape: Shape,
  patch: Patch,
  from: [Size],
  to: [Size],
) {
  proved require to.size == shape.currents and leads(patch, from, to)
  spec start = old output.position()
  claim every bits: List<u8> {
    if stream.starts_with(bits, output) {
      stream.starts_with(bits, old output)
        and is_patch_at(bits, shape, start, patch)
        and records.record_end(bits, shape, start) == output.position()
        and every current, height in to {
          records.next_height(bits, shape, start, current, from[current]) == height
        }
    }
  }

  stream.put(edit output, patch.width, tag_bits)
  stream.put(edit output, patch.count, count_bits(shape))
  stream.put(edit output, patch.bias, patch.width)
  for i in 0..patch.count {
    invariant output.position() == start + 3 + records.count_width(shape) + (1 + i) * patch.width
    invariant every bits: List<u8> {
      if stream.starts_with(bits, output) {
        stream.starts_with(bits, old output)
          and is_patch_at(bits, shape, start, patch)
          and every current in 0..i {
            records.field_at(bits, shape, start, 1 + current)
              == to[current] - from[current] + patch.bias
          }
      }
    }

    stream.put(edit output, to[i] - from[i] + patch.bias, patch.width)
  }
}

pub fn Writer.finish(take self) -> Chain {
  claim result.shape == old @shape and result.interval == old @interval
  claim result.headings == old @pushed.size
  claim has_staircases(result.bits, result.shape, old @pushed)

  Writer { shape, interval, output, fresh_starts, written, .. } = take self
  Chain { shape, headings: written, interval, bits: stream.finish(output), fresh_starts }
}

data Patch { width: Int, count: Int, bias: Int }

// Returns the narrowest patch between two staircases, or none if step bits should be used.
fn plan_patch(shape: Shape, from: [Size], to: [Size]) -> Patch? {
  require from.size == to.size
  claim if result is some(patch) { leads(patch, from, to) }

  var lowest = 0, highest = 0, count = to.size
  while count > 0 and to[count - 1] == from[count - 1] { count -= 1 }
  for i in 0..count {
    invariant lowest <= 0 <= highest and every j in 0..i { lowest <= to[j] - from[j] <= highest }

    lowest = min(lowest, to[i] - from[i])
    highest = max(highest, to[i] - from[i])
  }

  patch = Patch { width: u64(highest - lowest).bit_width(), count, bias: -lowest }
  is_shorter = move_offset(shape, patch, count) < steps.size_in_bits(shape)
  if patch.width < steps_tag and is_shorter { patch } else { none }
}

inline fn count_bits(shape: Shape) -> Int {
  claim result == records.count_width(shape)

  u64(shape.currents).bit_width()
}

// Returns where a current's field is, counting from the end of the tag.
inline fn move_offset(shape: Shape, patch: Patch, current: Int) -> Int {
  count_bits(shape) + (1 + current) * patch.width
}

inline fn low_field(word: u64, width: Int) -> Int {
  claim result == word & low_bits.low_mask(width)

  Int(word & ((u64(1) << width) - 1))
}

// Reads the first fields of the record at `at` with one load, and returns none if it has step bits.
inline fn patch_at(bits: [u8], at: Int, shape: Shape) -> Patch? {
  claim if result is some(patch) {
    is_patch_at(bits, shape, at, patch)
  } else {
    records.tag_at(bits, at) == 7
  }

  head = low_bits.peek_at(bits, at)
  prove low_bits.word_matches(head, bits, at, 0, 57)
  width = low_field(head, tag_bits)
  proof low_bits.field_is_number(head, bits, at, 0, 3)
  if width == steps_tag { return none }
  proof low_bits.field_is_number(head, bits, at, 3, records.count_width(shape))
  proof low_bits.field_is_number(head, bits, at, 3 + records.count_width(shape), width)
  count = low_field(head >> tag_bits, count_bits(shape))
  Patch { width, count, bias: low_field(head >> (tag_bits + count_bits(shape)), width) }
}

// Returns how a current's height changes, in the patch whose tag ends at `body`.
inline fn move_at(bits: [u8], body: Int, shape: Shape, patch: Patch, current: Size) -> Int {
  proved require is_patch_at(bits, shape, body - 3, patch)
  claim result == records.field_at(bits, shape, body - 3, 1 + current) - patch.bias

  Int(stream.load(bits, body + move_offset(shape, patch, current), patch.width)) - patch.bias
}

// Checks bits that came from outside, and finds their fresh starts. Returns none unless they hold a
// valid staircase for each heading, and then only the zeros that fill the last byte.
pub fn Chain.from_bits(
  bits: [u8],
  shape: Shape,
  interval: FreshInterval,
  headings: Size,
) -> Chain? {
  claim (result is not none) == records.is_chain(bits, shape, interval, headings)
  claim if result is some(chain) {
    chain.bits == bits
      and chain.shape == shape
      and chain.interval == interval
      and chain.headings == headings
  }

  var position = 0, fresh_starts = List<Int>(), heights = List.filled(shape.currents, 0)
  for heading in 0..headings {
    invariant position == record_start(bits, shape, heading) and heights.size == shape.currents
    invariant every current, height in heights {
      height == height_in(bits, shape, heading - 1, current)
    }

    invariant every height in heights { 0 <= height <= shape.winds }
    invariant records.has_fresh_starts(bits, shape, interval, heading, fresh_starts)
    invariant records.has_valid_records(bits, shape, interval, heading)

    spec earlier_starts = fresh_starts
    spec previous = heights
    prove if records.is_chain(bits, shape, interval, headings) {
      records.is_valid_record(bits, shape, interval, heading)
    }

    proof records.starts_rise(bits, shape, heading, headings)
    if position > 8 * bits.size { return none }
    is_fresh = heading % interval == 0
    if is_fresh { fresh_starts.push(position) }
    body = position + tag_bits
    if patch_at(bits, position, shape) is some(patch) {
      if is_fresh or patch.count > shape.currents { return none }
      for current in 0..patch.count {
        invariant heights.size == shape.currents and every i, height in heights {
          height == if i < current { height_in(bits, shape, heading, i) } else { previous[i] }
        }

        heights[current] += move_at(bits, body, shape, patch, current)
      }

      if not is_staircase(heights, shape) { return none }
      position = body + move_offset(shape, patch, patch.count)
    } else {
      if not steps.read_all(bits, body, shape, edit heights) { return none }
      position = body + steps.size_in_bits(shape)
    }

    prove every current, height in heights { height == height_in(bits, shape, heading, current) }
    prove records.is_valid_record(bits, shape, interval, heading)
    proof fresh_starts_grow(bits, shape, interval, heading, earlier_starts, fresh_starts)
  }

  if not stream.is_end(bits, position) { return none }
  Chain { shape, headings, interval, bits, fresh_starts }
}

fn is_staircase(heights: [Int], shape: Shape) -> Bool {
  claim result == is_falling(heights, shape.winds)

  var level: Int = shape.winds
  for at, height in heights {
    invariant level == if at == 0 { shape.winds } else { heights[at - 1] }

    if height > level { return false }
    level = height
  }

  level >= 0
}

// Calls visit with each heading from first to last, and its staircase's height at one current.
pub inline fn Chain.each_height(
  self,
  first: Size,
  last: Size,
  current: Size,
  visit: fn(Size, Size),
) {
  require current < @shape.currents, first <= last < @headings

  // The walk to the first heading is a loop of its own, so a proof can count the calls of visit.
  var position = @fresh_starts[first / @interval], height = 0
  prove first - first % @interval == first / @interval * @interval
  prove (first - first % @interval) % @interval == 0
  prove records.is_valid_record(@bits, @shape, @interval, first - first % @interval)
  for heading in first - first % @interval..first {
    invariant @is_ready_for(heading, current, position, height)

    proof has_record(self, heading, current)
    @follow(current, edit position, edit height)
  }

  for heading in first..last + 1 {
    invariant @is_ready_for(heading, current, position, height)

    proof has_record(self, heading, current)
    @follow(current, edit position, edit height)
    prove height == @height(heading, current)
    visit(heading, height)
  }
}

// Follows one current's height through the record at `position`, and moves on to the next record.
inline fn Chain.follow(self, current: Size, edit position: Int, edit height: Int) {
  proved require current < @shape.currents and 0 <= height <= @shape.winds
  proved require 0 <= position <= 8 * @bits.size
    and records.has_a_step_for_each(@bits, @shape, position)
  spec next = records.next_height(@bits, @shape, old position, current, old height)
  claim never panics
  claim position == records.record_end(@bits, @shape, old position)
  claim if next >= 0 { height == next }

  body = position + tag_bits
  if patch_at(@bits, position, @shape) is some(patch) {
    if current < patch.count { height += move_at(@bits, body, @shape, patch, current) }
    position = body + move_offset(@shape, patch, patch.count)
  } else {
    height = steps.height_at(@bits, body, @shape, current)
    position = body + steps.size_in_bits(@shape)
  }
}

// Returns every heading's height at one current, in one walk.
pub fn Chain.heights_at(self, current: Size) -> List<Size> {
  proved require @headings > 0 and current < @shape.currents
  claim never panics
  claim result.size == @headings
  claim every heading, height in result { height == @height(heading, current) <= @shape.winds }

  var heights = List.filled(@headings, Size(0))
  spec var next = 0
  @each_height(0, @headings - 1, current, (heading, height) => {
    // The headings come in order, so each height is set once.
    prove heading == next and height == @height(heading, current)
    heights[heading] = height
    spec next += 1
  })

  heights
}

// Returns the lower of two headings' heights at one current. Neighbors share one walk.
pub fn Chain.lower_height(self, before: Size, after: Size, current: Size) -> Size {
  proved require before < @headings and after < @headings and current < @shape.currents
  claim never panics
  claim result == min(@height(before, current), @height(after, current))

  if before <= after <= before + 1 { return @lowest_height(before, after, current) }
  min(@lowest_height(before, before, current), @lowest_height(after, after, current))
}

inline fn Chain.lowest_height(self, first: Size, last: Size, current: Size) -> Size {
  claim every heading in first..last + 1 { result <= @height(heading, current) }
  claim any heading in first..last + 1 { result == @height(heading, current) }

  var lowest = @shape.winds
  spec var next: Int = first
  @each_height(first, last, current, (_, height) => {
    invariant every heading in first..next { lowest <= @height(heading, current) }
    invariant if next == first {
      lowest == @shape.winds
    } else {
      any heading in first..next { lowest == @height(heading, current) }
    }

    lowest = min(lowest, height)
    spec next += 1
  })

  lowest
}
