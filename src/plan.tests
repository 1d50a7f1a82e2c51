import random
import ./parser
import ./plain
import ./samples
import ./shapes { Slot, add_copies }

fn expect_plain(
  plan: Plan,
  id: TypeId,
  segments: [Segment],
  source: plain.Flat,
  target: plain.Flat,
) {
  var slots = List<Slot>(), end = Pair {}
  for at, segment in segments {
    shape = plan.shapes[segment.shape]
    expect shape.slots[0].offset == Pair {} and segment.count > 0
    expect if at == 0 { shape.starts == id and segment.count == 1 } else { shape.starts is none }
    add_copies(edit slots, shape, end, segment.count)
    end = end.plus(shape.size.times(segment.count))
  }

  expect end == Pair { source: source.size, target: target.size }
  expect slots.size == source.leaves.size
  for i, leaf in source.leaves {
    expect slots[i].scalar == leaf.scalar
    expect slots[i].points_to.map(record => copy plan.schema.types[record].name) == leaf.points_to
    expect slots[i].offset == Pair { source: leaf.offset, target: target.leaves[i].offset }
  }
}

test "a record's segments have the plain version's fields and size" (seed: u32, from: Width) {
  var rng = random.new(seed)
  schema = samples.any_schema(edit rng, has_counts: each(false, true))
  plan = Plan(schema, from, max_flat_size: each(0, 24, 4096))
  targets = plain.record_types(schema, from.other())
  for id, source in plain.record_types(schema, from) {
    target = targets.get(id) else panic("both layouts have each record")
    expect_plain(plan, id, plan.segments[id], source, target)
  }
}

test "so have a form's, whatever other forms there are" (seed: u32, from: Width) {
  var rng = random.new(seed)
  schema = samples.any_schema(edit rng, has_counts: true)
  var forms = List<Form>()
  for id, declared in schema.types {
    if declared.count() is none { continue }
    for limit in [2, 10, 20, 40] { forms.push(Form { id, items: rng.below(limit) }) }
  }

  plan = Plan(schema, from, max_flat_size: each(0, 24, 4096)).with_forms(forms)
  var sources = plain.Flats(schema, from), targets = plain.Flats(schema, from.other())
  for form in forms {
    flat = plan.forms.get(form) else panic("it was asked for")
    (source, target) = (sources.of(form.id, form.items), targets.of(form.id, form.items))
    expect_plain(plan, form.id, flat.segments, source, target)
  }
}

test "a short string is one item, and long ones share shapes that start on aligned offsets" {
  forms = List.filled_by(5000, items => Form { id: 0, items: items * items })
  plan = Plan(parser.parse(`record Name = 1 { up: ref, n: u32, kind: u8, text: u8[n] }`), :narrow)
    .with_forms(forms)
  expect plan.shapes.size < 30
  for form, flat in plan.forms {
    expect flat.segments.size == if form.items <= 100 { 1 } else { 3 }
    for segment in flat.segments {
      size = plan.shapes[segment.shape].size.times(segment.count)
      expect size.source % 4 == 0 and size.target % 8 == 0
    }
  }
}

test "a huge array makes a small plan" {
  text = `struct Entry { key: long, value: ref } record Table = 1 { entries: Entry[500_000_000] }`
  plan = Plan(parser.parse(text), :narrow)
  expect plan.segments[1].map(segment => Int(segment.count)) == [1, 499_999_999, 1]
  expect plan.shapes.all(shape => shape.slots.size <= 2)
}

test "an empty array may be of items that fill the address space" (from: Width) {
  text =
    `layout 64 { align long 0x8000_0000 } struct S { a: long[1] } struct T { s: S[0x200_0000] }`
  plan = Plan(parser.parse(text + `record A = 1 { n: u8, a: T[n] }`), from)
  form = Form { id: 2, items: 0 }
  expect plan.with_forms([form]).forms.get(form)?.size == plan.size_of(2)
  expect Form { id: 2, items: each(1, 128, 1 << 56) }.size_in(plan.schema, plan.source, plan.target)
    is none
}
