// What the proofs in chain.stet need to tie its code to records.stet.

part of chain

pub spec fn fits(heights: [Size], shape: Shape) -> Bool {
  heights.size == shape.currents and is_falling(heights, shape.winds)
}

spec fn is_falling(heights: [Int], winds: Int) -> Bool {
  (every height in heights { 0 <= height <= winds })
    and every i in 1..heights.size { heights[i] <= heights[i - 1] }
}

pub spec fn has_staircases(bits: [u8], shape: Shape, staircases: [List<Size>]) -> Bool {
  every heading, heights in staircases {
    every current, height in heights { height_in(bits, shape, heading, current) == height }
  }
}

// Whether a patch covers every change between two staircases, and each of its fields fits.
spec fn leads(patch: Patch, from: [Size], to: [Size]) -> Bool {
  0 <= patch.width < 7
    and 0 <= patch.count <= to.size == from.size
    and 0 <= patch.bias < 1 << patch.width
    and (every i in 0..patch.count { 0 <= to[i] - from[i] + patch.bias < 1 << patch.width })
    and every i in patch.count..to.size { to[i] == from[i] }
}

spec fn is_patch_at(bits: [u8], shape: Shape, at: Int, patch: Patch) -> Bool {
  patch.width == records.tag_at(bits, at) < 7
    and patch.count == records.count_at(bits, shape, at)
    and patch.bias == records.field_at(bits, shape, at, 0)
}

// Whether a walk is at a heading's record, and has the height before it if that's needed.
spec fn Chain.is_ready_for(self, heading: Int, current: Int, position: Int, height: Int) -> Bool {
  position == record_start(@bits, @shape, heading)
    and 0 <= height <= @shape.winds
    and (records.tag_at(@bits, position) == 7 or height == @height(heading - 1, current))
}

proof fn fresh_starts_grow(
  bits: [u8],
  shape: Shape,
  interval: Int,
  heading: Int,
  before: [Int],
  after: [Int],
) {
  require interval > 0, heading >= 0
  require records.has_fresh_starts(bits, shape, interval, heading, before)
  require after
    == if heading % interval == 0 { before + [record_start(bits, shape, heading)] } else { before }
  claim records.has_fresh_starts(bits, shape, interval, heading + 1, after)
}

proof fn has_record(chain: Chain, heading: Int, current: Int) {
  require 0 <= heading < chain.headings, 0 <= current < chain.shape.currents

  spec start = record_start(chain.bits, chain.shape, heading)
  claim start <= 8 * chain.bits.size and records.has_a_step_for_each(chain.bits, chain.shape, start)
  claim 0 <= chain.height(heading, current) <= chain.shape.winds

  records.starts_rise(chain.bits, chain.shape, heading, chain.headings)
}
