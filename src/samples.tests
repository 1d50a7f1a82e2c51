// Makes random schemas and snapshots for the tests.
import random { Rng }
import ./parser
import ./plain
import ./blocks { Run }
import ./finder { SearchSizes, Unplanned }
import ./plan { Plan }
import ./runs { Runs }
import ./schema { Marker, Scalar, Schema, Width }

fn one_of<T: Copy>(edit rng: Rng, choices: [T]) -> T { choices[rng.below(choices.size)] }

fn any_alignment(edit rng: Rng) -> Int { one_of(edit rng, [1, 2, 4, 4, 8, 8, 16, 64]) }

fn any_rules(edit rng: Rng, base: Str) -> Text {
  var rules = "base {base}"
  for name in Scalar.all.map(scalar => scalar.name) + ["records"] {
    if rng.below(8) == 0 { rules.add(" align {name} {any_alignment(edit rng)}") }
  }

  rules
}

// Returns a type, and the longest fixed array to make of it.
fn any_element(edit rng: Rng, structs: Int, records: Int) -> (Text, Int) {
  match rng.below(8) {
    0 | 1 if structs > 0 => ("S{rng.below(structs)}", 3)
    2 => ("ref<R{rng.below(records)}>", 3)
    3 | 4 => ("{one_of(edit rng, Scalar.all[Int(Scalar.long)..]).name}", 10)
    else => ("{one_of(edit rng, Scalar.all).name}", 40)
  }
}

fn any_fields(edit rng: Rng, count: Int, structs: Int, records: Int, prefix: Str = "f") -> Text {
  var fields = ""
  for number in 0..count {
    (element, max_length) = any_element(edit rng, structs, records)
    fields.add(" {prefix}{number}: {element}")
    if rng.below(4) == 0 { fields.add("[{1 + rng.below(max_length)}]") }
    if rng.below(12) == 0 { fields.add(" @align {any_alignment(edit rng)}") }
  }

  fields
}

// Returns a count, perhaps another field, and an array whose length is written `[n]` or `[n + 2]`.
fn any_counted_array(edit rng: Rng, structs: Int, records: Int) -> Text {
  integers = Scalar.all.filter(scalar => scalar is not :f32 | :f64 | :ref)
  var fields = " n: {one_of(edit rng, integers).name}"
  fields.add(any_fields(edit rng, rng.below(2), structs, records, "g"))
  fields.add(" items: {any_element(edit rng, structs, records).0}")
  fields.add(one_of(edit rng, ["[n]", "[n + 2]"]))
  if rng.below(6) == 0 { fields.add(" @align {any_alignment(edit rng)}") }
  fields
}

// With `has_counts`, the first record type ends in a counted array, and the others may.
pub fn any_schema_text(edit rng: Rng, has_counts: Bool) -> Text {
  (tag, first_tag) =
    one_of(edit rng, [("u8", 0), ("u16", 0x7fff), ("u32", 1), ("u32", 0xffff_fffd)])
  (narrow_base, wide_base) = one_of(edit rng, [
    ("0", "0"),
    ("0x0805_0000", "0x7f00_0000_0000"),
    ("0xf000_0000", "0xffff_8000_0000_0000"),
    ("0xffff_fc00", "64"),
  ])

  var text = "tag {tag}\n"
  text.add("layout 32 \{ {any_rules(edit rng, narrow_base)} }\n")
  text.add("layout 64 \{ {any_rules(edit rng, wide_base)} }\n")

  (structs, records) = (rng.below(3), 1 + rng.below(3))
  for id in 0..structs + records {
    if rng.below(5) == 0 { text.add("packed ") }
    is_struct = id < structs
    text.add(
      if is_struct { "struct S{id}" } else { "record R{id - structs} = {first_tag + id - structs}" }
    )
    count = rng.below(5) + Int(is_struct)
    text.add(" \{{any_fields(edit rng, count, min(id, structs), records)}")
    if has_counts and not is_struct and (id == structs or rng.below(2) == 0) {
      text.add(any_counted_array(edit rng, structs, records))
    }

    text.add(" }\n")
  }

  text
}

pub fn any_schema(edit rng: Rng, has_counts: Bool) -> Schema {
  parser.parse(any_schema_text(edit rng, has_counts))
}

// Some of its markers are near the start of either file, where they may be real addresses too.
pub fn any_schema_with_markers(edit rng: Rng) -> Schema {
  var schema = any_schema(edit rng, has_counts: rng.below(2) == 0)
  (narrow_base, wide_base) = one_of(edit rng, [
    (0, 0),
    (0x1000, 0x1040),
    (0xc000_0000, 0x7f00_0000_0000),
    (0xc000_0000, -0x4000_0000),
  ])

  (schema.narrow.base, schema.wide.base) = (u64(narrow_base), u64.wrap(wide_base))
  for _ in 0..one_of(edit rng, [1, 2, 16]) {
    offset = rng.below(32) * one_of(edit rng, [1, 4, 8])
    near = one_of(edit rng, [narrow_base, narrow_base - (1 << 32), wide_base, -32, 0xdead_0000])
    marker = Marker.of(near + offset) else continue
    if schema.markers.all(each => (each - marker) % (1 << 32) != 0) { schema.markers.push(marker) }
  }

  schema
}

// Returns runs of records, with junk in their padding. Each long fits in 32 bits, and each
// reference is null, is a marker or reaches something that it's allowed to. If `length` is given,
// then every counted array has that length.
pub fn any_snapshot(edit rng: Rng, schema: Schema, width: Width, length: Int? = none) -> List<u8> {
  ids = plain.record_types(schema, width).keys()
  var flats = plain.Flats(schema, width), records = List<(Int, Int, Int)>(), size = 0
  for _ in 0..rng.below(8) {
    id = one_of(edit rng, ids)
    for _ in 0..one_of(edit rng, [1, 1, 2, 3, 40]) {
      var items = 0
      if flats.count_of(id) is some((_, added)) {
        limit = one_of(edit rng, [1, 4, 12, 1 + min(127, 1000 / item_size(edit flats, id))])
        items = length else (added + rng.below(limit))
      }

      records.push((id, items, size))
      size += flats.of(id, items).size
      if size > 2000 { break }
    }
  }

  var bytes = List.filled_by(size, _ => u8(rng.below(256)))
  for (id, items, start) in records {
    (flat, count) = (flats.of(id, items), flats.count_of(id))
    for i, leaf in flat.leaves {
      value: i128 = match leaf.scalar {
        _ if i == 0 => schema.types[id].tag else panic("it's a record")
        _ if count is some((field, added)) and field == leaf => items - added
        :long => any_u32(edit rng) - (1 << 31)
        :ulong => any_u32(edit rng)
        :ref if not schema.markers.is_empty() and rng.below(4) == 0 =>
          plain.unsigned(one_of(edit rng, schema.markers), width)
        :ref => {
          (other, other_items, other_start) = one_of(edit rng, records)
          leaves = flats.of(other, other_items).leaves
          offset = if leaf.points_to is none { leaves[rng.below(leaves.size)].offset } else { 0 }
          is_allowed = leaf.points_to is none or leaf.points_to == schema.types[other].name
          if is_allowed and rng.below(8) > 0 {
            plain.base(schema, width) + other_start + offset
          } else {
            0
          }
        }
        else => continue
      }

      plain.write_number(edit bytes, start + leaf.offset, leaf.size, value)
    }
  }

  bytes
}

// This may include some of the record's padding.
fn item_size(edit flats: plain.Flats, id: Int) -> Int {
  max(flats.of(id, 1).size - flats.of(id, 0).size, 1)
}

fn any_u32(edit rng: Rng) -> Int {
  drawn = rng.below(1 << 32)
  one_of(edit rng, [0, (1 << 31) - 1, 1 << 31, (1 << 32) - 1, drawn, drawn, drawn])
}

// Stands in for reading a file that has these bytes.
pub fn reader_of(take bytes: List<u8>) -> fn(Size, edit [u8]) { read_from(bytes, _, _) }

fn read_from(bytes: List<u8>, at: Size, edit buffer: [u8]) {
  buffer.copy_from(bytes[at..][..buffer.size])
}

pub fn runs_of(plan: Plan, bytes: [u8], sizes: SearchSizes = SearchSizes { chunk: 64 }) -> Runs {
  finder.find(plan, bytes.size, sizes, reader_of(bytes))
}

// Returns a plan that has the forms of a snapshot's records.
pub fn fitted(plan: Plan, bytes: [u8], sizes: SearchSizes = SearchSizes { chunk: 64 }) -> Plan {
  _ = runs_of(plan, bytes, sizes) catch Unplanned(e) { return plan.with_forms(e.forms) }
  plan
}

// Returns the runs that have items, and then one that starts at the end of both files.
pub fn listed(runs: Runs) -> List<Run> {
  var list = List.filled_by(runs.count(), position => runs.at(position))
  list.dedup()
  list
}
