// A slow and obvious conversion, one field at a time, that the real one is compared with. It shares
// the parsed schema with the real one, and none of its code.
import ./fixtures {
  counted_32, counted_64, counted_schema, marked_32, marked_64, marked_schema, shop_32, shop_64,
  shop_schema,
}
import ./parser
import ./schema { Scalar, Schema, Width }

// One scalar in a record, where `path` is like ".lines[1].cents".
pub data Leaf { path: Text, scalar: Scalar, points_to: Text?, offset: Int, size: Int }
pub data Flat { leaves: List<Leaf>, size: Int, alignment: Int }

pub type Outcome = converted(List<u8>) | refused(Text)

fn size_of(scalar: Scalar, bits: Int) -> Int {
  (scalar.name[1..].to_int() else bits) / 8  // The name i16 has its size in it, and long doesn't.
}

fn aligned(offset: Int, alignment: Int) -> Int { (offset + alignment - 1) / alignment * alignment }

// `items` is the length of the type's counted array, if it has one.
fn flatten(schema: Schema, id: Int, width: Width, items: Int = 0) -> Flat {
  rules = if width is :narrow { schema.narrow } else { schema.wide }
  var flat = Flat { leaves: [], size: 0, alignment: 1 }
  for field in schema.types[id].fields {
    item = match field.element {
      :nested(inner) => flatten(schema, inner, width)
      :scalar(scalar) => {
        size = size_of(scalar, width.bits)
        leaf = Leaf { path: "", scalar, points_to: field.points_to, offset: 0, size }
        Flat { leaves: [leaf], size, alignment: rules.alignments.get(scalar) else size }
      }
    }

    alignment =
      max(Int(field.alignment), if schema.types[id].is_packed { 1 } else { item.alignment })
    flat.alignment = max(flat.alignment, alignment)
    flat.size = aligned(flat.size, alignment)
    length: Int = match field.length {
      none => 1
      some(:fixed(given)) => given
      some(:counted(_)) => items
    }

    for i in 0..length {
      name = if field.length is none { ".{field.name}" } else { ".{field.name}[{i}]" }
      for leaf in item.leaves {
        flat.leaves.push(Leaf { ..leaf, path: name + leaf.path, offset: flat.size + leaf.offset })
      }

      flat.size += item.size
    }
  }

  flat.size = aligned(flat.size, flat.alignment)
  flat
}

// Returns each record type by its id, with the padding that follows it in a file. A counted array
// has no items.
pub fn record_types(schema: Schema, width: Width) -> Map<Int, Flat> {
  var types = Map<Int, Flat>(), alignment = 1
  for id, declared in schema.types {
    if declared.tag is none { continue }
    flat = flatten(schema, id, width)
    alignment = max(alignment, flat.alignment)
    types[id] = flat
  }

  rules = if width is :narrow { schema.narrow } else { schema.wide }
  if rules.record_alignment is some(given) { alignment = given }
  for _, edit flat in types {
    (flat.size, flat.alignment) = (aligned(flat.size, alignment), alignment)
  }

  types
}

// Lays out each record that's asked for, and remembers it.
pub type Flats { schema: Schema, width: Width, known: Map<(Int, Int), Flat> }

pub fn Flats.new(schema: Schema, width: Width) -> Flats {
  Flats {
    schema,
    width,
    known: Map.of_pairs(record_types(schema, width).map((id, flat) => ((id, 0), flat))),
  }
}

// Returns a record whose counted array has this many items, with the padding that follows it.
pub fn Flats.of(edit self, id: Int, items: Int) -> Flat {
  alignment = (@known.get((id, 0)) else panic("it's a record")).alignment
  @known.get_or_insert_by((id, items), () => {
    flat = flatten(@schema, id, @width, items)
    Flat { ..flat, size: aligned(flat.size, alignment) }
  })
}

// Returns the record's count and the number that's added to it, if it ends in a counted array.
pub fn Flats.count_of(edit self, id: Int) -> (Leaf, Int)? {
  fields = @schema.types[id].fields
  some(:counted(count)) = fields[fields.size - 1].length else return none
  path = ".{fields[count.field].name}"
  (
    @of(id, 0).leaves.first_where(leaf => leaf.path == path) else panic("it's a scalar"),
    count.added,
  )
}

// Returns the length of the counted array in the record at an offset, or 0 if it has none.
pub fn Flats.items_at(edit self, id: Int, input: [u8], start: Int) -> Int {
  (leaf, added) = @count_of(id) else return 0
  if start + leaf.offset + leaf.size > input.size { fail BadCount { reason: ends_inside } }

  is_signed = leaf.scalar is :i8 | :i16 | :i32 | :i64 | :long
  count = read_number(input, start + leaf.offset, leaf.size, is_signed)
  if count < 0 {
    field = @schema.types[id].name + leaf.path
    fail BadCount { reason: "{field} is {count}, which can't be a count" }
  }

  // Each item takes a byte at least.
  if count + added > input.size { fail BadCount { reason: ends_inside } }
  Int(count) + added
}

pub type BadCount { reason: Text }

const ends_inside = "the file ends inside it"

fn read_number(bytes: [u8], at: Int, size: Int, is_signed: Bool) -> i128 {
  var number = i128(0)
  for byte in reverse bytes[at..at + size] { number = number * 256 + i128(byte) }
  if is_signed and bytes[at + size - 1] >= 128 { number - (i128(1) << (8 * size)) } else { number }
}

pub fn write_number(edit bytes: [u8], at: Int, size: Int, number: i128) {
  for i in 0..size { bytes[at + i] = u8((number >> (8 * i)) & 255) }
}

pub fn base(schema: Schema, width: Width) -> i128 {
  i128(if width is :narrow { schema.narrow.base } else { schema.wide.base })
}

data Record { id: Int, items: Int, source: Int, target: Int }

// Where a field moves to, and the name of its record if it's the start of one.
data Destination { address: i128, starts: Text? }

// `destinations` is by a field's old address and `arrivals` by its new one. `markers` gives each
// marker's new bits by its old ones.
data Meanings {
  destinations: Map<i128, Destination>,
  arrivals: Map<i128, Destination>,
  markers: Map<i128, i128>,
}

pub fn unsigned(number: Int, width: Width) -> i128 { i128(number).floor_mod(i128(1) << width.bits) }

pub fn convert(schema: Schema, from: Width, input: [u8]) -> Outcome {
  to = if from is :narrow { Width.wide } else { Width.narrow }
  var sources = Flats(schema, from), targets = Flats(schema, to)
  tag_size = size_of(schema.tag, from.bits)

  var records = List<Record>(), destinations = Map<i128, Destination>(), source = 0, target = 0
  while source < input.size {
    place = "record {records.size + 1} at byte {source}"
    if source + tag_size > input.size { return :refused("{place}: {ends_inside}") }
    tag = u32(read_number(input, source, tag_size, false))
    id = schema.types.find_where(each => each.tag == tag)
      else return :refused("{place}: no record type has the tag {tag}")

    items = sources.items_at(id, input, source) catch e { return :refused("{place}: {e.reason}") }
    (before, after) = (sources.of(id, items), targets.of(id, items))
    records.push(Record { id, items, source, target })
    for i, leaf in before.leaves {
      destinations[base(schema, from) + source + leaf.offset] = Destination {
        address: base(schema, to) + target + after.leaves[i].offset,
        starts: if i == 0 { schema.types[id].name } else { none },
      }
    }

    source += before.size
    target += after.size
    if source > input.size { return :refused("{place}: {ends_inside}") }
    for (width, end) in [(from, source), (to, target)] {
      if base(schema, width) + end > i128(1) << width.bits {
        return :refused("{place}: it doesn't fit in the {width.bits}-bit address space")
      }
    }
  }

  meanings = Meanings {
    destinations,
    arrivals: Map.of(destinations.values(), each => (each.address, each)),
    markers: Map.of(schema.markers, marker => (unsigned(marker, from), unsigned(marker, to))),
  }

  var output = List.filled(target, u8(0))
  for number, record in records {
    after = targets.of(record.id, record.items)
    for i, leaf in sources.of(record.id, record.items).leaves {
      moved = after.leaves[i]
      value = read_number(input, record.source + leaf.offset, leaf.size, leaf.scalar is :long)
      converted = convert_value(leaf, moved.size, value, meanings) catch Unconvertible(e) {
        field = schema.types[record.id].name + leaf.path
        return :refused("record {number + 1} at byte {record.source}: {field} is {e.reason}")
      }

      write_number(edit output, record.target + moved.offset, moved.size, converted)
    }
  }

  :converted(output)
}

type Unconvertible { reason: Text }

fn Leaf.may_reach(self, field: Destination) -> Bool {
  @points_to is none or @points_to == field.starts
}

fn convert_reference(leaf: Leaf, value: i128, meanings: Meanings) -> i128 {
  shown = "0x{u64(value).hex(0)}"
  marker = meanings.markers.get(value)
  if meanings.destinations.get(value) is some(found) and leaf.may_reach(found) {
    if marker == found.address { return found.address }
    if marker is not none {
      fail Unconvertible { reason: "{shown}, which is both a marker and an address" }
    }

    if meanings.markers.values().has(found.address) {
      moved = "0x{u64(found.address).hex(0)}"
      fail Unconvertible { reason: "{shown}, an address that would become the marker {moved}" }
    }

    return found.address
  }

  wanted = if leaf.points_to is some(name) { "any {name}" } else { "a record or a field" }
  signed = value - (i128(1) << (8 * leaf.size))
  hint = if signed >= -4096 {
    " (if the program means {signed}, write marker {signed})"
  } else {
    ""
  }

  kept = marker
    else fail Unconvertible { reason: "{shown}, which isn't the address of {wanted}{hint}" }
  if meanings.arrivals.get(kept) is some(found) and leaf.may_reach(found) {
    fail Unconvertible { reason: "{shown}, a marker that would also be an address in the output" }
  }

  kept
}

fn convert_value(leaf: Leaf, size: Int, value: i128, meanings: Meanings) -> i128 {
  if leaf.scalar is :ref and value != 0 { return convert_reference(leaf, value, meanings) }

  values = i128(1) << (8 * size)
  lowest = if leaf.scalar is :long { -values / 2 } else { i128(0) }
  if not lowest <= value < lowest + values {
    fail Unconvertible { reason: "{value}, which doesn't fit in a 32-bit {leaf.scalar.name}" }
  }

  value
}

// Returns a well-formed snapshot with its padding zeroed.
pub fn without_padding(schema: Schema, width: Width, input: [u8]) -> List<u8> {
  var flats = Flats(schema, width), output = List<u8>()
  while output.size < input.size {
    start = output.size
    tag = u32(read_number(input, start, size_of(schema.tag, width.bits), false))
    id = schema.types.find_where(each => each.tag == tag) else panic("the tag is known")
    flat = flats.of(id, flats.items_at(id, input, start))
    output.grow_by(flat.size, 0)
    for leaf in flat.leaves {
      for at in start + leaf.offset..start + leaf.offset + leaf.size { output[at] = input[at] }
    }
  }

  output
}

test "the plain version agrees with a C compiler" {
  shop = parser.parse(shop_schema)
  expect convert(shop, :narrow, shop_32) == :converted(shop_64)
  expect convert(shop, :wide, shop_64) == :converted(shop_32)
}

test "the plain version agrees with counted arrays that were laid out by hand" {
  schema = parser.parse(counted_schema)
  expect convert(schema, :narrow, counted_32('?')) == :converted(counted_64())
  expect convert(schema, :wide, counted_64()) == :converted(counted_32(0))
  expect without_padding(schema, :narrow, counted_32('?')) == counted_32(0)
}

test "the plain version agrees with markers that were laid out by hand" {
  schema = parser.parse(marked_schema)
  expect convert(schema, :narrow, marked_32()) == :converted(marked_64())
  expect convert(schema, :wide, marked_64()) == :converted(marked_32())
}
