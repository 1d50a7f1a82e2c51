// Checks that longs and ulongs fit in 32 bits, so that they can be narrowed.
import masks
import ./schema { Scalar }
import ./shapes { Slot, are_in_order }
import ./shuffle { vector_size }

part proofs/longs

// Whether a 64-bit long or ulong with these bits has the same value in 32 bits.
pub inline fn fits(scalar: Scalar, bits: u64) -> Bool {
  claim if scalar is :long { result == (-(1 << 31) <= Int.wrap(bits) < 1 << 31) }
  claim if scalar is :ulong { result == (bits < 1 << 32) }

  // Nothing that's accepted is changed by dropping its upper half, and nothing else is refused.
  claim if scalar is :long { result == (Int(i32.wrap(bits)) == Int.wrap(bits)) }
  claim if scalar is :ulong { result == (u64(u32.wrap(bits)) == bits) }

  bias: u64 = if scalar is :long { 1 << 31 } else { 0 }
  (bits +% bias) >> 32 == 0
}

// The same test can be made a byte at a time, and so on whole vectors. Each of a value's upper four
// bytes has to be 0, or in a long, to be filled with the top bit of the byte before it. A byte's
// rule says what the next one has to be, and 0 allows anything.
const zero_next: u8 = 0x01
const sign_next: u8 = 0x81

fn rule_for(scalar: Scalar) -> u8 {
  if scalar is :long { sign_next } else { zero_next }
}

// Returns 0 if the rule is kept.
inline fn breach(rule: u8, byte: u8, next: u8) -> u8 {
  expected: u8 = if byte & rule >= 0x80 { 255 } else { 0 }
  if rule == 0 { 0 } else { next ^ expected }
}

spec fn is_kept(scalar: Scalar, bits: u64, shift: Int) -> Bool {
  breach(rule_for(scalar), u8.wrap(bits >> shift), u8.wrap(bits >> (shift + 8))) == 0
}

// A value's four rules are all kept exactly when it fits.
claim every scalar: Scalar, bits: u64 {
  fits(scalar, bits)
    == (is_kept(scalar, bits, 24)
      and is_kept(scalar, bits, 32)
      and is_kept(scalar, bits, 40)
      and is_kept(scalar, bits, 48))
}

pub spec fn is_long(slot: Slot) -> Bool { slot.scalar is :long | :ulong }

// Each vector has the rules for that part of a group of items. There are none after the last long.
pub type RangeCheck { rules: List<[u8; vector_size]>, pub readonly slots: ProofOnly<List<Slot>> }
  claim are_rules_for(@rules, @slots)

pub fn RangeCheck.new(slots: [Slot]) -> RangeCheck {
  proved require are_in_order(slots, :wide)
  claim result.slots == slots

  var rules = List<[u8; vector_size]>()
  for slot in slots {
    if slot.scalar is not :long | :ulong { continue }
    spec before = rules
    for at in slot.offset.source + 3..slot.offset.source + 7 {
      invariant every other: Int {
        rule_at(rules, other)
          == if slot.offset.source + 3 <= other < at {
            rule_for(slot.scalar)
          } else {
            rule_at(before, other)
          }
      }

      set_rule(edit rules, at, rule_for(slot.scalar))
    }
  }

  RangeCheck { rules, slots: proof_only(slots) }
}

fn set_rule(edit rules: List<[u8; vector_size]>, at: Size, rule: u8) {
  claim every other: Int {
    rule_at(rules, other) == if other == at { rule } else { rule_at(old rules, other) }
  }

  rules.grow_to(at / vector_size + 1, [0; vector_size])
  rules[at / vector_size][at % vector_size] = rule
}

// Checks the items that make the first `size` bytes of a group, which needs a vector to spare after
// them. Call it from a `simd fn`.
pub inline fn RangeCheck.passes(self, group: [u8], size: Size) -> Bool {
  // They pass exactly when each long and ulong among them fits.
  claim if size < group.size and cuts_no_long(@slots, size) {
    result == all_fit(@slots, group, size)
  }

  var breaches = [u8(0); vector_size]
  for i, rules in @rules {
    invariant is_clear(breaches) == are_kept(@rules, group, min(i * vector_size, size))

    at = i * vector_size
    if at >= size { break }
    add_breaches(
      edit breaches,
      rules,
      group[at..at + vector_size + 1],
      u8(min(size - at, vector_size)),
    )
  }

  proof kept_means_fit(@rules, @slots, group, size)
  masks.bitmask_x64(k => breaches[k] != 0) == 0
}

pub spec fn cuts_no_long(slots: [Slot], size: Int) -> Bool {
  every slot in slots {
    not (is_long(slot) and slot.offset.source < size < slot.offset.source + 8)
  }
}

pub spec fn all_fit(slots: [Slot], group: [u8], size: Int) -> Bool {
  every slot in slots {
    if is_long(slot) and slot.offset.source + 8 <= min(size, group.size) {
      fits(slot.scalar, group.load_le64(slot.offset.source))
    }
  }
}

inline fn add_breaches(
  edit breaches: [u8; vector_size],
  rules: [u8; vector_size],
  window: [u8],
  lanes: u8,
) {
  require window.size == vector_size + 1
  claim every k in 0..vector_size {
    (breaches[k] == 0)
      == (old breaches[k] == 0 and (k >= lanes or breach(rules[k], window[k], window[k + 1]) == 0))
  }

  for k in 0..vector_size {
    found = breach(rules[k], window[k], window[k + 1])
    breaches[k] |= if u8(k) < lanes { found } else { 0 }
  }
}
