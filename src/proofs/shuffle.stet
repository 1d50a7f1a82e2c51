// Why a shuffle's steps give each byte of the target. A step answers for the bytes up to the next
// one's start, since that overwrites the rest.
part of shuffle

spec fn lane_from(control: u8, byte: u8) -> u8 {
  if control & keep != 0 { byte } else if byte & control >= sign { 255 } else { 0 }
}

// Where the step at a position starts in the target, or `end` if there's none.
spec fn next_target(steps: [Step], position: Int, end: Int) -> Int {
  if 0 <= position < steps.size { steps[position].target } else { end }
}

spec fn reach_of(steps: [Step]) -> Int {
  if steps.is_empty() { 0 } else { steps[steps.size - 1].target + vector_size }
}

spec fn have_no_gaps(steps: [Step]) -> Bool {
  every i in 0..steps.size {
    steps[i].target <= if i == 0 { 0 } else { steps[i - 1].target + vector_size }
  }
}

spec fn control_for(slot: Slot, from: Width, window: Int, at: Int) -> Int {
  (byte, size) = (at - slot.offset.target, slot.scalar.size(from))
  action = if byte < size { Int(keep) } else if slot.scalar is :long { Int(sign) } else { 0 }
  action + slot.offset.source - window + min(byte, size - 1)
}

spec fn Step.control_at(self, at: Int) -> u8 {
  if @target <= at < @target + vector_size { @controls[at - @target] } else { 0 }
}

spec fn Step.reaches(self, slot: Slot, from: Width) -> Bool {
  @source <= slot.offset.source
    and slot.offset.source + slot.size(from).source <= @source + vector_size
    and @target <= slot.offset.target
    and slot.offset.target + slot.size(from).target <= @target + vector_size
}

spec fn Step.is_right_at(self, slots: [Slot], from: Width, at: Int) -> Bool {
  (every slot in slots {
    if slot.covers(from, at) {
      @reaches(slot, from) and @control_at(at) == control_for(slot, from, @source, at)
    }
  }) and (@control_at(at) == 0 or any slot in slots { slot.covers(from, at) })
}

spec fn are_steps_for(steps: [Step], slots: [Slot], from: Width) -> Bool {
  (every slot in slots { steps.size > 0 and steps[0].target <= slot.offset.target })
    and (every j in 0..steps.size {
      every i in 0..j { steps[i].target < steps[j].target }
    })
    and (every i in 0..steps.size {
      every at in steps[i].target..next_target(steps, i + 1, 1 << 57) {
        steps[i].is_right_at(slots, from, at)
      }
    })
}

spec fn is_added(before: Step, after: Step, slot: Slot, from: Width) -> Bool {
  after.source == before.source and after.target == before.target and every k in 0..vector_size {
    Int(after.controls[k])
      == if slot.covers(from, after.target + k) {
        control_for(slot, from, after.source, after.target + k)
      } else {
        Int(before.controls[k])
      }
  }
}

proof fn adds_slot(before: [Step], after: [Step], slots: [Slot], slot: Slot, from: Width) {
  require are_steps_for(before, slots, from), before.size > 0, after.size == before.size
  require every i in 0..before.size - 1 { after[i] == before[i] }
  require is_added(before[before.size - 1], after[before.size - 1], slot, from)
  require before[before.size - 1].reaches(slot, from)
  require every earlier in slots { earlier.ends_by(from, slot.offset) }
  claim are_steps_for(after, slots + [slot], from)
}

proof fn lane_is_shuffled(step: Step, slots: [Slot], from: Width, source: [u8], at: Int) {
  require step.is_right_at(slots, from, at), step.source + vector_size <= source.size

  spec control = step.control_at(at)
  claim is_shuffled(
    slots,
    from,
    source,
    at,
    lane_from(control, source[step.source + control % vector_size]),
  )
}
