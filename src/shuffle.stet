// Moves the fields of a run of like items with vector shuffles, 64 bytes at a time.
//
// One shuffle spreads a window of the source over a vector of the target, or gathers it when
// narrowing. The same shuffle copies each long's top byte into its new upper half, where a compare
// turns it into the sign extension, and a mask clears the padding.
import ./pairs { Pair }
import ./shapes { Slot, are_in_order }
import ./schema { Scalar, Width }

part proofs/shuffle

pub const vector_size = 64

// A lane's control is the position of a byte in the window, and one of these. With neither, it's 0.
const keep: u8 = 0x40  // The lane takes that byte.
const sign: u8 = 0x80  // The lane is filled with that byte's top bit.

// Returns a byte of the field at `start` in the source, as if that went on to be of any size.
pub spec fn extended_byte(scalar: Scalar, from: Width, source: [u8], start: Int, byte: Int) -> u8 {
  size = scalar.size(from)
  if byte < size { return source.get(start + byte) else 0 }
  if scalar is :long and (source.get(start + size - 1) else 0) >= 128 { 255 } else { 0 }
}

// Whether the target's byte at an offset is that of the field there, or is 0 if it's padding.
pub spec fn is_shuffled(slots: [Slot], from: Width, source: [u8], at: Int, byte: u8) -> Bool {
  (every slot in slots {
    if slot.covers(from, at) {
      byte == extended_byte(slot.scalar, from, source, slot.offset.source, at - slot.offset.target)
    }
  }) and (byte == 0 or any slot in slots { slot.covers(from, at) })
}

// The window and the vector start at `source` and `target`, counting from the start of the group.
data Step { source: u32, target: u32, controls: [u8; vector_size] = [0; vector_size] }

// `has_gaps` is true if some padding is too long for the steps to reach.
pub type Shuffle {
  steps: List<Step>,
  has_gaps: Bool,
  pub readonly slots: ProofOnly<List<Slot>>,
  pub readonly from: ProofOnly<Width>,
  pub readonly target_size: ProofOnly<Size>,
}
  claim are_steps_for(@steps, @slots, @from)
  claim @has_gaps or (have_no_gaps(@steps) and @target_size <= reach_of(@steps))

// The slots are those of a group of items.
pub fn Shuffle.new(slots: [Slot], from: Width, target_size: Size) -> Shuffle {
  proved require are_in_order(slots, from)
  claim result.slots == slots and result.from == from and result.target_size == target_size

  var steps = List<Step>()
  for i, slot in slots {
    invariant are_steps_for(steps, slots[..i], from)
    invariant every step in steps {
      every j in i..slots.size {
        step.source <= slots[j].offset.source and step.target < slots[j].offset.target
      }
    }

    end = slot.offset.plus(slot.size(from))
    if not (steps.last() is some(step) and end.minus(step.offset()).larger() <= vector_size) {
      steps.push(Step { source: u32(slot.offset.source), target: u32(slot.offset.target) })
    }

    spec before = steps
    steps[steps.size - 1].add(slot, from)
    proof adds_slot(before, steps, slots[..i], slot, from)
  }

  var reach = 0, has_gaps = false
  for i, step in steps {
    invariant reach == reach_of(steps[..i]) and (has_gaps or have_no_gaps(steps[..i]))

    if step.target > reach { has_gaps = true }
    reach = Int(step.target) + vector_size
  }

  Shuffle {
    steps,
    has_gaps: has_gaps or target_size > reach,
    slots: proof_only(slots),
    from: proof_only(from),
    target_size: proof_only(target_size),
  }
}

fn Step.offset(self) -> Pair { Pair { source: @source, target: @target } }

fn Step.add(edit self, slot: Slot, from: Width) {
  proved require @reaches(slot, from)
  claim is_added(old self, self, slot, from)

  (start, size) = (slot.offset.minus(@offset()), slot.size(from))
  for byte in 0..size.target {
    invariant every k in 0..vector_size {
      Int(@controls[k])
        == if start.target <= k < start.target + byte {
          control_for(slot, from, @source, @target + k)
        } else {
          Int(old @controls[k])
        }
    }

    action: u8 = if byte < size.source { keep } else if slot.scalar is :long { sign } else { 0 }
    @controls[start.target + byte] = action | u8(start.source + min(byte, size.source - 1))
  }
}

// Converts the items of a group that make its first `target_size` bytes. Call it from a `simd fn`.
//
// Both buffers need a vector to spare: this may leave junk in fewer than `vector_size` bytes after
// the items, which the first step of the next group overwrites.
pub inline fn Shuffle.run(self, source: [u8], edit target: [u8], target_size: Size) {
  proved require target_size <= @target_size

  // Whatever the target held, each of these bytes is its field's, or is 0 if it's padding.
  claim target_size <= target.size
  claim every at in 0..target_size { is_shuffled(@slots, @from, source, at, target[at]) }

  if @has_gaps { target[..target_size].fill(0) }
  for i, step in @steps {
    // The bytes before this step's start are finished, and it overwrites the last one's junk.
    invariant every at in 0..min(next_target(@steps, i, target_size), target_size) {
      at < target.size and is_shuffled(@slots, @from, source, at, target[at])
    }

    invariant if @has_gaps {
      every at in reach_of(@steps[..i])..target_size { target[at] == 0 }
    }

    at = step.offset()
    if at.target >= target_size { break }
    step.apply(
      source[at.source..at.source + vector_size],
      edit target[at.target..at.target + vector_size],
    )

    prove every byte in at.target..min(next_target(@steps, i + 1, target_size), target_size) {
      is_shuffled(@slots, @from, source, byte, target[byte])
    } by {
      lane_is_shuffled(step, @slots, @from, source, byte)
    }
  }
}

inline fn Step.apply(self, input: [u8], edit output: [u8]) {
  require input.size == vector_size, output.size == vector_size
  claim every k in 0..vector_size {
    output[k] == lane_from(@controls[k], input[@controls[k] % vector_size])
  }

  var window = [u8(0); vector_size], lanes = [u8(0); vector_size]
  for k in 0..vector_size { window[k] = input[k] }
  for k in 0..vector_size { lanes[k] = window[Int(@controls[k] & (vector_size - 1))] }
  for k in 0..vector_size {
    filled: u8 = if lanes[k] & @controls[k] >= sign { 255 } else { 0 }
    lanes[k] = if @controls[k] & keep != 0 { lanes[k] } else { filled }
  }

  for k in 0..vector_size { output[k] = lanes[k] }
}
