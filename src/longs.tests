import ./pairs { Pair }

test "a group passes if its own longs fit, wherever they lie in a vector" (low: u32, bit: u8) {
  scalar: Scalar = each(:long, :ulong)
  at = each(0, 53, 57, 60, 61, 64)
  slots = [
    Slot { scalar, offset: Pair { source: at } },
    Slot { scalar, offset: Pair { source: at + 8, target: 4 } },
  ]
  upper: u64 = each(0, 0xffff_ffff)
  for bits in [(upper << 32) | u64(low), ((upper << 32) | u64(low)) ^ (u64(1) << (bit % 64))] {
    // The second slot doesn't fit, but is beyond the group's end.
    var group = List.filled(at + 8 + vector_size, u8(0x55))
    group.store_le64(at, bits)
    expect RangeCheck(slots).passes(group, at + 8) == fits(scalar, bits)
  }
}
