import random
import ./parser
import ./plain
import ./refusal
import ./samples
import ./schema { Width }

test "a reference keeps its record and field, and no other address is accepted" {
  plan = Plan(parser.parse(plain.shop_schema), :narrow)
  found = samples.runs_of(plan, plain.shop_32)
  map = AddressMap(plan, found)
  (customer, order) = (2, 3)
  expect map.relocate(found.list, 0, order) == 0

  // The first order starts at byte 28 of one file, and at byte 40 of the other.
  expect map.relocate(found.list, 0x0805_001c, order) == 0x7f00_0000_0028
  expect map.relocate(found.list, 0x0805_001c, customer) is none

  // This is its serial, and then the middle of the serial, and the padding after its priority.
  expect map.relocate(found.list, 0x0805_002c, none) == 0x7f00_0000_0038
  expect map.relocate(found.list, 0x0805_002c, order) is none
  expect map.relocate(found.list, each(0x0805_002d, 0x0805_0021), none) is none

  for outside in [u64(0x0804_ffff), 0x0805_0000 + 212, 0x1_0805_0000, u64.max_value()] {
    expect map.relocate(found.list, outside, none) is none
  }
}

test "every byte of a file maps to its own field, or to nothing" (seed: u32, from: Width) {
  var rng = random.new(seed)
  schema = samples.any_schema(edit rng)
  input = samples.any_snapshot(edit rng, schema, from)
  plan = Plan(schema, from, max_flat_size: each(24, 4096))
  found = samples.runs_of(plan, input) catch refusal.Refusal { problem: :no_address(_), .. } {
    return
  }

  map = AddressMap(plan, found)

  var expected = Map<Int, Int>(), source = 0, target = 0
  (sources, targets) = (plain.record_types(schema, from), plain.record_types(schema, from.other()))
  for _ in 0..found.records {
    id = schema.types.find_where(each => each.tag is some(tag) and u8.wrap(tag) == input[source])
      else panic("the samples' tags differ in their low byte")
    (some(before), some(after)) = (sources.get(id), targets.get(id)) else panic("it's a record")
    for i, leaf in before.leaves {
      expected[source + leaf.offset] = target + after.leaves[i].offset
    }

    source += before.size
    target += after.size
  }

  for offset in 0..input.size {
    expect map.relocate(found.list, plan.source.base + u64(offset), none)
      == expected.get(offset).map(moved => plan.target.base + u64(moved))
  }
}
