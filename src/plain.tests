// A slow and obvious conversion, one field at a time, that the real one is compared with. It shares
// the parsed schema with the real one, and none of its code.
import ./parser
import ./schema { Scalar, Schema, Width }

// One scalar in a record, where `path` is like ".lines[1].cents".
pub data Leaf { path: Text, scalar: Scalar, points_to: Text?, offset: Int, size: Int }
pub data Flat { leaves: List<Leaf>, size: Int, alignment: Int }

pub type Outcome = converted(List<u8>) | refused(Text)

fn size_of(scalar: Scalar, bits: Int) -> Int {
  (scalar.name[1..].to_int() else bits) / 8  // The name i16 has its size in it, and long doesn't.
}

fn aligned(offset: Int, alignment: Int) -> Int { (offset + alignment - 1) / alignment * alignment }

fn flatten(schema: Schema, id: Int, width: Width) -> Flat {
  rules = if width is :narrow { schema.narrow } else { schema.wide }
  var flat = Flat { leaves: [], size: 0, alignment: 1 }
  for field in schema.types[id].fields {
    item = match field.element {
      :nested(inner) => flatten(schema, inner, width)
      :scalar(scalar) => {
        size = size_of(scalar, width.bits)
        leaf = Leaf { path: "", scalar, points_to: field.points_to, offset: 0, size }
        Flat { leaves: [leaf], size, alignment: rules.alignments.get(scalar) else size }
      }
    }

    alignment =
      max(Int(field.alignment), if schema.types[id].is_packed { 1 } else { item.alignment })
    flat.alignment = max(flat.alignment, alignment)
    flat.size = aligned(flat.size, alignment)
    for i in 0..field.items(0) {
      name = if field.length is none { ".{field.name}" } else { ".{field.name}[{i}]" }
      for leaf in item.leaves {
        flat.leaves.push(Leaf { ..leaf, path: name + leaf.path, offset: flat.size + leaf.offset })
      }

      flat.size += item.size
    }
  }

  flat.size = aligned(flat.size, flat.alignment)
  flat
}

// Returns each record type by its id, with the padding that follows it in a file.
pub fn record_types(schema: Schema, width: Width) -> Map<Int, Flat> {
  var types = Map<Int, Flat>(), alignment = 1
  for id, declared in schema.types {
    if declared.tag is none { continue }
    flat = flatten(schema, id, width)
    alignment = max(alignment, flat.alignment)
    types[id] = flat
  }

  rules = if width is :narrow { schema.narrow } else { schema.wide }
  if rules.record_alignment is some(given) { alignment = given }
  for _, edit flat in types { flat.size = aligned(flat.size, alignment) }
  types
}

fn read_number(bytes: [u8], at: Int, size: Int, is_signed: Bool) -> i128 {
  var number = i128(0)
  for byte in reverse bytes[at..at + size] { number = number * 256 + i128(byte) }
  if is_signed and bytes[at + size - 1] >= 128 { number - (i128(1) << (8 * size)) } else { number }
}

pub fn write_number(edit bytes: [u8], at: Int, size: Int, number: i128) {
  for i in 0..size { bytes[at + i] = u8((number >> (8 * i)) & 255) }
}

pub fn base(schema: Schema, width: Width) -> i128 {
  i128(if width is :narrow { schema.narrow.base } else { schema.wide.base })
}

data Record { id: Int, source: Int, target: Int }

// Where a field moves to, and the name of its record if it's the start of one.
data Destination { address: i128, starts: Text? }

pub fn convert(schema: Schema, from: Width, input: [u8]) -> Outcome {
  to = if from is :narrow { Width.wide } else { Width.narrow }
  (source_types, target_types) = (record_types(schema, from), record_types(schema, to))
  tag_size = size_of(schema.tag, from.bits)

  var records = List<Record>(), destinations = Map<i128, Destination>(), source = 0, target = 0
  while source < input.size {
    place = "record {records.size + 1} at byte {source}"
    if source + tag_size > input.size { return :refused("{place}: the file ends inside it") }
    tag = u32(read_number(input, source, tag_size, false))
    id = schema.types.find_where(each => each.tag == tag)
      else return :refused("{place}: no record type has the tag {tag}")

    records.push(Record { id, source, target })
    for i, leaf in source_types[id].leaves {
      destinations[base(schema, from) + source + leaf.offset] = Destination {
        address: base(schema, to) + target + target_types[id].leaves[i].offset,
        starts: if i == 0 { schema.types[id].name } else { none },
      }
    }

    source += source_types[id].size
    target += target_types[id].size
    if source > input.size { return :refused("{place}: the file ends inside it") }
    for (width, end) in [(from, source), (to, target)] {
      if base(schema, width) + end > i128(1) << width.bits {
        return :refused("{place}: it doesn't fit in the {width.bits}-bit address space")
      }
    }
  }

  var output = List.filled(target, u8(0))
  for number, record in records {
    for i, leaf in source_types[record.id].leaves {
      moved = target_types[record.id].leaves[i]
      value = read_number(input, record.source + leaf.offset, leaf.size, leaf.scalar is :long)
      converted = convert_value(leaf, moved.size, value, destinations) catch Unconvertible(e) {
        field = schema.types[record.id].name + leaf.path
        return :refused("record {number + 1} at byte {record.source}: {field} is {e.reason}")
      }

      write_number(edit output, record.target + moved.offset, moved.size, converted)
    }
  }

  :converted(output)
}

type Unconvertible { reason: Text }

fn convert_value(leaf: Leaf, size: Int, value: i128, destinations: Map<i128, Destination>) -> i128 {
  if leaf.scalar is :ref and value != 0 {
    if destinations.get(value) is some(found)
        and (leaf.points_to is none or leaf.points_to == found.starts) {
      return found.address
    }

    wanted = if leaf.points_to is some(name) { "any {name}" } else { "a record or a field" }
    fail Unconvertible { reason: "0x{u64(value).hex(0)}, which isn't the address of {wanted}" }
  }

  values = i128(1) << (8 * size)
  lowest = if leaf.scalar is :long { -values / 2 } else { i128(0) }
  if not lowest <= value < lowest + values {
    fail Unconvertible { reason: "{value}, which doesn't fit in a 32-bit {leaf.scalar.name}" }
  }

  value
}

// Returns a well-formed snapshot with its padding zeroed.
pub fn without_padding(schema: Schema, width: Width, input: [u8]) -> List<u8> {
  types = record_types(schema, width)
  var output = List<u8>()
  while output.size < input.size {
    start = output.size
    tag = u32(read_number(input, start, size_of(schema.tag, width.bits), false))
    id = schema.types.find_where(each => each.tag == tag) else panic("the tag is known")
    flat = types.get(id) else panic("it's a record")
    output.grow_by(flat.size, 0)
    for leaf in flat.leaves {
      for at in start + leaf.offset..start + leaf.offset + leaf.size { output[at] = input[at] }
    }
  }

  output
}

pub const shop_schema: Str = embed "../example/shop.schema"
pub const shop_32: [u8] = embed "../example/shop.32"
pub const shop_64: [u8] = embed "../example/shop.64"

test "the plain version agrees with a C compiler" {
  shop = parser.parse(shop_schema)
  expect convert(shop, :narrow, shop_32) == :converted(shop_64)
  expect convert(shop, :wide, shop_64) == :converted(shop_32)
}
