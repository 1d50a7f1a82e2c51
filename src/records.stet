// What a snapshot holds, if its tags are followed one at a time. This is only for proofs.
import ./blocks { Mark }
import ./plan { Plan, Point, Segment, Shape, total_size }
import ./schema { TypeId }
import ./tiling { is_among }

// Whether some segments that start at 0 have an item.
pub spec fn segments_have(shapes: [Shape], segments: [Segment], item: Mark) -> Bool {
  last = segments.last() else return false
  earlier = segments[..segments.size - 1]
  first = Mark { start: total_size(shapes, earlier), shape: last.shape }
  segments_have(shapes, earlier, item)
    or is_among(shapes, item, first, total_size(shapes, segments))
}

pub spec fn type_with(plan: Plan, tag: Int) -> Int? {
  plan.schema.types.find_where(declared => declared.tag is some(own) and own == tag)
}

// Returns the type whose tag is at an offset.
pub spec fn type_at(plan: Plan, bytes: [u8], at: Int) -> TypeId? {
  opaque

  claim if result is some(id) {
    0 <= at < bytes.size and id < plan.schema.types.size and plan.schema.types[id].tag is not none
  }

  end = at + plan.schema.tag.size(plan.source.width)
  if at < 0 or end > bytes.size { return none }
  try type_with(plan, little_endian(bytes[at..end]))
}

pub spec fn record_size(plan: Plan, id: Int) -> Point {
  total_size(plan.shapes, plan.segments.get(id) else [])
}

// Whether the records from an offset on have an item, which is measured from the first one's start.
pub spec fn file_has(plan: Plan, file: [u8], at: Int, item: Mark) -> Bool {
  decreases max(file.size - at, 0)

  id = type_at(plan, file, at) else return false
  size = record_size(plan, id)
  segments_have(plan.shapes, plan.segments[id], item)
    or file_has(plan, file, at + size.source, item.seen_from(size))
}

// Counts the records from an offset on.
pub spec fn count_from(plan: Plan, file: [u8], at: Int) -> Int {
  decreases max(file.size - at, 0)

  id = type_at(plan, file, at) else return 0
  1 + count_from(plan, file, at + record_size(plan, id).source)
}

// The bytes that were read from an offset in the file.
pub spec data Read { at: Int, bytes: List<u8> }

pub spec fn are_from(reads: [Read], file: [u8]) -> Bool {
  every read in reads { appears_at(file, read.bytes, read.at) }
}
