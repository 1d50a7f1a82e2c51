// Moves the fields of a run of like items with vector shuffles, 64 bytes at a time.
//
// One shuffle spreads a window of the source over a vector of the target, or gathers it when
// narrowing. The same shuffle copies each long's top byte into its new upper half, where a compare
// turns it into the sign extension, and a mask clears the padding.
import ./plan { Pair, Slot }
import ./schema { Width }

pub const vector_size = 64

// A lane's control is the position of a byte in the window, and one of these. With neither, it's 0.
const keep: u8 = 0x40  // The lane takes that byte.
const sign: u8 = 0x80  // The lane is filled with that byte's top bit.

// The window and the vector start at `source` and `target`, counting from the start of the group.
data Step { source: u32, target: u32, controls: [u8; vector_size] = [0; vector_size] }

// `has_gaps` is true if some padding is too long for the steps to reach.
pub type Shuffle { steps: List<Step>, has_gaps: Bool }

// The slots are those of a group of items, in order.
pub fn Shuffle.new(slots: [Slot], from: Width, target_size: Size) -> Shuffle {
  var steps = List<Step>()
  for slot in slots {
    size = Pair { source: slot.scalar.size(from), target: slot.scalar.size(from.other()) }
    end = slot.offset.plus(size)
    if not (steps.last() is some(step) and end.minus(step.offset()).larger() <= vector_size) {
      steps.push(Step { source: u32(slot.offset.source), target: u32(slot.offset.target) })
    }

    steps[steps.size - 1].add(slot, size)
  }

  var reach = 0, has_gaps = false
  for step in steps {
    if step.target > reach { has_gaps = true }
    reach = Int(step.target) + vector_size
  }

  Shuffle { steps, has_gaps: has_gaps or target_size > reach }
}

fn Step.offset(self) -> Pair { Pair { source: @source, target: @target } }

fn Step.add(edit self, slot: Slot, size: Pair) {
  start = slot.offset.minus(@offset())
  for byte in 0..size.target {
    action: u8 = if byte < size.source { keep } else if slot.scalar is :long { sign } else { 0 }
    @controls[start.target + byte] = action | u8(start.source + min(byte, size.source - 1))
  }
}

// Converts the items of a group that make its first `target_size` bytes. Call it from a `simd fn`.
//
// Both buffers need a vector to spare: this may leave junk in fewer than `vector_size` bytes after
// the items, which the first step of the next group overwrites.
pub inline fn Shuffle.run(self, source: [u8], edit target: [u8], target_size: Size) {
  if @has_gaps { target[..target_size].fill(0) }
  for step in @steps {
    at = step.offset()
    if at.target >= target_size { break }
    step.apply(
      source[at.source..at.source + vector_size],
      edit target[at.target..at.target + vector_size],
    )
  }
}

inline fn Step.apply(self, input: [u8], edit output: [u8]) {
  require input.size == vector_size, output.size == vector_size

  var window = [u8(0); vector_size], lanes = [u8(0); vector_size]
  for k in 0..vector_size { window[k] = input[k] }
  for k in 0..vector_size { lanes[k] = window[Int(@controls[k] & (vector_size - 1))] }
  for k in 0..vector_size {
    filled: u8 = if lanes[k] & @controls[k] >= sign { 255 } else { 0 }
    lanes[k] = if @controls[k] & keep != 0 { lanes[k] } else { filled }
  }

  for k in 0..vector_size { output[k] = lanes[k] }
}
