import random
import ./parser
import ./plain
import ./samples

test "a record's segments have the plain version's fields and size" (seed: u32, from: Width) {
  var rng = random.new(seed)
  schema = samples.any_schema(edit rng)
  plan = Plan(schema, from, max_flat_size: each(0, 24, 4096))
  targets = plain.record_types(schema, from.other())
  for id, source in plain.record_types(schema, from) {
    var slots = List<Slot>(), end = Pair {}
    for at, segment in plan.segments[id] {
      shape = plan.shapes[segment.shape]
      expect shape.slots[0].offset == Pair {}
      expect if at == 0 { shape.starts == id and segment.count == 1 } else { shape.starts is none }
      add_copies(edit slots, shape, end, segment.count)
      end = end.plus(shape.size.times(segment.count))
    }

    target = targets.get(id) else panic("both layouts have each record")
    expect end == Pair { source: source.size, target: target.size }
    expect slots.size == source.leaves.size
    for i, leaf in source.leaves {
      expect slots[i].scalar == leaf.scalar
      expect slots[i].points_to.map(record => copy schema.types[record].name) == leaf.points_to
      expect slots[i].offset == Pair { source: leaf.offset, target: target.leaves[i].offset }
    }
  }
}

test "a huge array makes a small plan" {
  text = `struct Entry { key: long, value: ref } record Table = 1 { entries: Entry[500_000_000] }`
  plan = Plan(parser.parse(text), :narrow)
  expect plan.segments[1].map(segment => Int(segment.count)) == [1, 499_999_999, 1]
  expect plan.shapes.all(shape => shape.slots.size <= 2)
}
