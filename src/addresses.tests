import random
import ./fixtures { shop_32, shop_schema }
import ./pairs { Pair, Side }
import ./parser
import ./plain
import ./refusal
import ./runs { Place }
import ./samples
import ./schema { Width }

test "a reference keeps its record and field, and no other address is accepted" {
  plan = Plan(parser.parse(shop_schema), :narrow)
  found = samples.runs_of(plan, shop_32)
  map = AddressMap(plan, found)
  (customer, order) = (2, 3)
  expect map.relocate(0, order) == 0

  // The first order starts at byte 28 of one file, and at byte 40 of the other.
  expect map.relocate(0x0805_001c, order) == 0x7f00_0000_0028
  expect map.relocate(0x0805_001c, customer) is none

  // This is its serial, and then the middle of the serial, and the padding after its priority.
  expect map.relocate(0x0805_002c, none) == 0x7f00_0000_0038
  expect map.relocate(0x0805_002c, order) is none
  expect map.relocate(each(0x0805_002d, 0x0805_0021), none) is none

  for outside in [u64(0x0804_ffff), 0x0805_0000 + 212, 0x1_0805_0000, u64.max_value()] {
    expect map.relocate(outside, none) is none
  }
}

test "every byte of a file maps to its own field, or to nothing" (seed: u32, from: Width) {
  var rng = random.new(seed)
  schema = samples.any_schema(edit rng, has_counts: each(false, true))
  input = samples.any_snapshot(edit rng, schema, from)
  unfitted = Plan(schema, from, max_flat_size: each(24, 4096))
  plan = samples.fitted(unfitted, input) catch refusal.Refusal { problem: :no_address(_), .. } {
    return
  }

  found = samples.runs_of(plan, input)
  map = AddressMap(plan, found)

  var expected = Map<Int, Int>(), places = List<Place>(), source = 0, target = 0
  var sources = plain.Flats(schema, from), targets = plain.Flats(schema, from.other())
  for _ in 0..found.records {
    id = schema.types.find_where(each => each.tag is some(tag) and u8.wrap(tag) == input[source])
      else panic("the samples' tags differ in their low byte")
    items = sources.items_at(id, input, source)
    (before, after) = (sources.of(id, items), targets.of(id, items))
    for i, leaf in before.leaves {
      expected[source + leaf.offset] = target + after.leaves[i].offset
      offset = Pair { source: source + leaf.offset, target: target + after.leaves[i].offset }
      places.push(Place { offset, starts: if i == 0 { id } else { none } })
    }

    source += before.size
    target += after.size
  }

  for offset in 0..input.size {
    expect map.relocate(plan.source.base + u64(offset), none)
      == expected.get(offset).map(moved => plan.target.base + u64(moved))
  }

  for side in Side.all {
    by_offset = Map.of(places, place => (place.offset.on(side), place))
    for offset in 0..=found.size().on(side) {
      expect found.place_at(plan, side, offset) == by_offset.get(offset)
    }
  }
}

test "a crowd of short runs among long ones is searched too" {
  plan = Plan(
    parser.parse(`tag u8 record A = 1 {} record B = 2 {} record C = 3 { a: u8[4000] }`),
    :narrow,
  )
  var input = List.filled(4001 * 100, u8(3))
  for i in 0..2000 { input.push(u8(1 + i % 2)) }
  found = samples.runs_of(plan, input)
  map = AddressMap(plan, found)
  for offset in input.size - 2000..input.size {
    expect map.relocate(u64(offset), offset % 2) == u64(offset)
    expect map.relocate(u64(offset), 1 - offset % 2) is none
  }
}

test "an offset in the longest run is divided exactly" (size: u32, position: u32, rest: u32) {
  source_size = max(Int(size) >> (size % 32), 1)
  slots: List<Slot> = [Slot { scalar: :u8, offset: Pair {} }]
  item = Item(Shape { size: Pair { source: source_size, target: 1 }, slots })
  for in_item in [0, rest % source_size, source_size - 1] {
    count = min(Int(position), (1 << 56) / source_size - 1)
    expect item.locate(count * source_size + in_item) == (count, in_item)
  }
}
