// Moves the fields of a run of like items with vector shuffles, 32 bytes at a time.
//
// One shuffle spreads a window of the source over a vector of the target, or gathers it when
// narrowing. The same shuffle copies each long's top byte into its new upper half, where a compare
// turns it into the sign extension, and a mask clears the padding.
import ./plan { Pair, Slot }
import ./schema { Width }

pub const vector_size = 32

data Step {
  offset: Pair,  // Where the window and the vector start, from the start of the group.
  pick: [u8; vector_size] = [0; vector_size],  // The byte of the window that each lane takes.
  keep: [u8; vector_size] = [0; vector_size],  // 255 in a lane that keeps that byte.
  sign: [u8; vector_size] = [0; vector_size],  // 255 in a lane that's filled with its top bit.
}

pub type Shuffle { steps: List<Step> }

// The slots are those of a group of items, in order.
pub fn Shuffle.new(slots: [Slot], from: Width) -> Shuffle {
  var steps = List<Step>()
  for slot in slots {
    size = Pair { source: slot.scalar.size(from), target: slot.scalar.size(from.other()) }
    end = slot.offset.plus(size)
    if not (steps.last() is some(step) and end.minus(step.offset).larger() <= vector_size) {
      steps.push(Step { offset: slot.offset })
    }

    steps[steps.size - 1].add(slot, size)
  }

  Shuffle { steps }
}

fn Step.add(edit self, slot: Slot, size: Pair) {
  start = slot.offset.minus(@offset)
  for byte in 0..size.target {
    lane = start.target + byte
    @pick[lane] = u8(start.source + min(byte, size.source - 1))
    if byte < size.source { @keep[lane] = 255 } else if slot.scalar is :long { @sign[lane] = 255 }
  }
}

// Converts the items of a group that make its first `target_size` bytes. Call it from a `simd fn`.
//
// The target has to be zero to begin with, since a long stretch of padding is skipped. Both buffers
// need a vector to spare: this may leave junk in fewer than `vector_size` bytes after the items,
// which the first step of the next group overwrites.
pub inline fn Shuffle.run(self, source: [u8], edit target: [u8], target_size: Size) {
  for step in @steps {
    at = step.offset
    if at.target >= target_size { break }
    step.apply(
      source[at.source..at.source + vector_size],
      edit target[at.target..at.target + vector_size],
    )
  }
}

inline fn Step.apply(self, input: [u8], edit output: [u8]) {
  require input.size == vector_size, output.size == vector_size

  var window = [u8(0); vector_size], lanes = [u8(0); vector_size]
  for k in 0..vector_size { window[k] = input[k] }
  for k in 0..vector_size { lanes[k] = window[Int(@pick[k] & (vector_size - 1))] }
  for k in 0..vector_size {
    lanes[k] = (lanes[k] & @keep[k]) | if lanes[k] >= 128 { @sign[k] } else { 0 }
  }

  for k in 0..vector_size { output[k] = lanes[k] }
}
