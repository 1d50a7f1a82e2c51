// What a snapshot holds, if its tags and counts are followed one at a time. This is only for
// proofs.
import ./blocks { Anchor }
import ./pairs { Point }
import ./plan { Plan }
import ./schema { TypeId }
import ./segments { Form, Segment, total_size }
import ./shapes { Shape }
import ./tiling { is_among }

// Whether some segments that start at 0 have an item.
pub spec fn segments_have(shapes: [Shape], segments: [Segment], item: Anchor) -> Bool {
  last = segments.last() else return false
  earlier = segments[..segments.size - 1]
  first = Anchor { start: total_size(shapes, earlier), shape: last.shape }
  segments_have(shapes, earlier, item)
    or is_among(shapes, item, first, total_size(shapes, segments))
}

pub spec fn type_with(plan: Plan, tag: Int) -> Int? {
  plan.schema.types.find_where(declared => declared.tag is some(own) and own == tag)
}

// Returns the type whose tag is at an offset.
pub spec fn type_at(plan: Plan, bytes: [u8], at: Int) -> TypeId? {
  opaque

  claim if result is some(id) {
    0 <= at < bytes.size and id < plan.schema.types.size and plan.schema.types[id].tag is not none
  }

  end = at + plan.schema.tag.size(plan.source.width)
  if at < 0 or end > bytes.size { return none }
  try type_with(plan, little_endian(bytes[at..end]))
}

pub spec fn record_size(plan: Plan, id: Int) -> Point {
  total_size(plan.shapes, plan.segments.get(id) else [])
}

// Returns the count of a record of this type, if it has one and that's inside the file.
pub spec fn count_at(plan: Plan, file: [u8], at: Int, id: Int) -> Int? {
  opaque
  declared = try plan.schema.types.get(id)
  count = try declared.count()
  :scalar(scalar) = (try declared.fields.get(count.field)).element else return none
  start = at + try (try plan.source.types.get(id)).offsets.get(count.field)
  end = start + scalar.size(plan.source.width)
  if start < 0 or end > file.size { return none }
  integer_in(file[start..end], scalar is :i8 | :i16 | :i32 | :i64 | :long)
}

pub spec fn integer_in(bytes: [u8], is_signed: Bool) -> Int {
  is_negative = is_signed and (bytes.last() else 0) >= 128
  little_endian(bytes) - if is_negative { 1 << (8 * min(bytes.size, 8)) } else { 0 }
}

// Returns the segments of the record at an offset.
pub spec fn segments_at(plan: Plan, file: [u8], at: Int) -> [Segment]? {
  opaque

  claim if result is some(segments) {
    0 <= at < file.size and total_size(plan.shapes, segments).source > 0
  }

  id = try type_at(plan, file, at)
  rule = plan.schema.types[id].count() else return plan.segments[id]
  count = try count_at(plan, file, at, id)
  if count < 0 { return none }
  (try plan.forms.get(Form { id, items: try Size.of(count + rule.added) })).segments
}

// Whether the records from an offset on have an item, which is measured from the first one's start.
pub spec fn file_has(plan: Plan, file: [u8], at: Int, item: Anchor) -> Bool {
  decreases max(file.size - at, 0)

  segments = segments_at(plan, file, at) else return false
  size = total_size(plan.shapes, segments)
  segments_have(plan.shapes, segments, item)
    or file_has(plan, file, at + size.source, item.seen_from(size))
}

// Counts the records from an offset on.
pub spec fn count_from(plan: Plan, file: [u8], at: Int) -> Int {
  decreases max(file.size - at, 0)

  segments = segments_at(plan, file, at) else return 0
  1 + count_from(plan, file, at + total_size(plan.shapes, segments).source)
}

// The bytes that were read from an offset in the file.
pub spec data Read { at: Int, bytes: List<u8> }

pub spec fn are_from(reads: [Read], file: [u8]) -> Bool {
  every read in reads { appears_at(file, read.bytes, read.at) }
}
