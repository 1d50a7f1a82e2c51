// Checks that longs and ulongs fit in 32 bits, so that they can be narrowed.
import masks
import ./plan { Slot }
import ./schema { Scalar }
import ./shuffle { vector_size }

// Whether a 64-bit long or ulong with these bits has the same value in 32 bits.
pub inline fn fits(scalar: Scalar, bits: u64) -> Bool {
  claim if scalar is :long { result == (-(1 << 31) <= Int.wrap(bits) < 1 << 31) }
  claim if scalar is :ulong { result == (bits < 1 << 32) }

  // Nothing that's accepted is changed by dropping its upper half, and nothing else is refused.
  claim if scalar is :long { result == (Int(i32.wrap(bits)) == Int.wrap(bits)) }
  claim if scalar is :ulong { result == (u64(u32.wrap(bits)) == bits) }

  bias: u64 = if scalar is :long { 1 << 31 } else { 0 }
  (bits +% bias) >> 32 == 0
}

// The same test can be made a byte at a time, and so on whole vectors. Each of a value's upper four
// bytes has to be 0, or in a long, to be filled with the top bit of the byte before it. A byte's
// rule says what the next one has to be, and 0 allows anything.
const zero_next: u8 = 0x01
const sign_next: u8 = 0x81

fn rule_for(scalar: Scalar) -> u8 {
  if scalar is :long { sign_next } else { zero_next }
}

// Returns 0 if the rule is kept.
inline fn breach(rule: u8, byte: u8, next: u8) -> u8 {
  expected: u8 = if byte & rule >= 0x80 { 255 } else { 0 }
  if rule == 0 { 0 } else { next ^ expected }
}

spec fn is_kept(scalar: Scalar, bits: u64, shift: Int) -> Bool {
  breach(rule_for(scalar), u8.wrap(bits >> shift), u8.wrap(bits >> (shift + 8))) == 0
}

// A value's four rules are all kept exactly when it fits.
claim every scalar: Scalar, bits: u64 {
  fits(scalar, bits)
    == (is_kept(scalar, bits, 24)
      and is_kept(scalar, bits, 32)
      and is_kept(scalar, bits, 40)
      and is_kept(scalar, bits, 48))
}

// Each vector has the rules for that part of a group of items. There are none after the last long.
pub type RangeCheck { rules: List<[u8; vector_size]> }

pub fn RangeCheck.new(slots: [Slot]) -> RangeCheck {
  var rules = List<[u8; vector_size]>()
  for slot in slots {
    if slot.scalar is not :long | :ulong { continue }
    for at in slot.offset.source + 3..slot.offset.source + 7 {
      rules.grow_to(at / vector_size + 1, [0; vector_size])
      rules[at / vector_size][at % vector_size] = rule_for(slot.scalar)
    }
  }

  RangeCheck { rules }
}

// Checks the items that make the first `size` bytes of a group, which needs a vector to spare after
// them. Call it from a `simd fn`.
pub inline fn RangeCheck.passes(self, group: [u8], size: Size) -> Bool {
  var breaches = [u8(0); vector_size]
  for i, rules in @rules {
    at = i * vector_size
    if at >= size { break }
    (window, lanes) = (group[at..at + vector_size + 1], u8(min(size - at, vector_size)))
    for k in 0..vector_size {
      found = breach(rules[k], window[k], window[k + 1])
      breaches[k] |= if u8(k) < lanes { found } else { 0 }
    }
  }

  masks.bitmask_x64(k => breaches[k] != 0) == 0
}
