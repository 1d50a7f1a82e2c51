// Why a group's byte rules are all kept exactly when its longs fit.
part of longs

spec fn rule_at(rules: [[u8; vector_size]], at: Int) -> u8 {
  if 0 <= at < rules.size * vector_size { rules[at / vector_size][at % vector_size] } else { 0 }
}

spec fn has_rule_at(slot: Slot, at: Int) -> Bool {
  is_long(slot) and slot.offset.source + 3 <= at < slot.offset.source + 7
}

// Each long has its four rules, and there are no others.
spec fn are_rules_for(rules: [[u8; vector_size]], slots: [Slot]) -> Bool {
  (every slot in slots {
    every at in slot.offset.source + 3..slot.offset.source + 7 {
      if is_long(slot) { rule_at(rules, at) == rule_for(slot.scalar) }
    }
  })
    and (every at in 0..rules.size * vector_size {
      rule_at(rules, at) == 0 or any slot in slots { has_rule_at(slot, at) }
    })
}

spec fn is_clear(breaches: [u8; vector_size]) -> Bool {
  every k in 0..vector_size { breaches[k] == 0 }
}

spec fn are_kept(rules: [[u8; vector_size]], group: [u8], size: Int) -> Bool {
  every at in 0..min(size, group.size - 1) {
    breach(rule_at(rules, at), group[at], group[at + 1]) == 0
  }
}

spec fn keeps_rules(scalar: Scalar, group: [u8], at: Int) -> Bool {
  require 0 <= at, at + 8 <= group.size

  every k in at + 3..at + 7 { breach(rule_for(scalar), group[k], group[k + 1]) == 0 }
}

proof fn kept_means_fit(rules: [[u8; vector_size]], slots: [Slot], group: [u8], size: Int) {
  require are_rules_for(rules, slots)
  claim if size < group.size and cuts_no_long(slots, size) {
    are_kept(rules, group, size) == all_fit(slots, group, size)
  }

  prove every slot in slots {
    if slot.offset.source + 8 <= group.size {
      fits(slot.scalar, group.load_le64(slot.offset.source))
        == keeps_rules(slot.scalar, group, slot.offset.source)
    }
  }
}
