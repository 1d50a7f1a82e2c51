// The first pass over a snapshot. It follows the tags to find the runs of like items.
//
// Only the records before it say where a record starts. So to use all cores, each takes a region of
// the file, guesses where its first record is, and follows the tags from there. The regions are
// then joined in order. A guess is kept only if the records before it end exactly there, and
// otherwise its region is followed again. So a guess can change the speed, and never the result.
import cores
import ./blocks { Packer }
import ./plan { Pair, Plan, Segment, ShapeId }
import ./refusal { Problem, Refusal }
import ./runs { Runs }
import ./schema { TypeId }

const max_tag_size = 4
const tag_table_bits = 10

// How the work is divided, in bytes.
pub data Sizes {
  region: Size = 2 * 1024 * 1024,
  chunk: Size = 128 * 1024,  // How much is read at once.
  lead: Size = 4096,         // A guess looks this far to each side of its region's start.
} where region > 0, chunk >= max_tag_size

// `only_shape` is none for a record that has several segments.
data RecordType { tag: u32, id: TypeId, size: Pair, only_shape: ShapeId? }

type Finder {
  plan: read Plan,
  file_size: Size,
  sizes: Sizes,
  tag_size: Size,
  tag_mask: u32,
  max_size: Pair,  // No record may end beyond this.

  // `common_types` is indexed by the hash of a tag, and lacks only the types that lost a collision.
  common_types: List<RecordType>,
  types: Map<u32, RecordType>,
}

// The records from `start` in the source up to `end`.
type Stretch { start: Size, end: Pair, records: Int = 0, packer: Packer }

// `read` has to fill its buffer with the file's bytes from an offset.
pub fn find<E: Copy>(
  plan: Plan,
  file_size: Size,
  sizes: Sizes,
  read: concurrent fn(Size, edit [u8]) fails E,
) -> Runs {
  finder = Finder(plan, file_size, sizes)

  // A list that's large from the start gets huge pages, which make it quicker to read at random.
  // Room that isn't used costs no memory.
  var packer = Packer(plan)
  packer.reserve(min(file_size / 4096, 1 << 20))
  whole = cores.fold(
    List.filled_by(file_size.ceil_div(sizes.region), i => Size(i * sizes.region)),
    :in_order,
    Stretch { start: 0, end: Pair {}, packer },
    start => (start, finder.guess(start, read)),
    (edit found, take region) => {
      if not (region.1 is some(guess) and found.join(guess, finder.max_size)) {
        finder.follow(edit found, region.0 + sizes.region, read)
      }
    },
  )

  Runs(whole.packer, whole.end, whole.records)
}

fn Finder.new(plan: Plan, file_size: Size, sizes: Sizes) -> Finder {
  var types = Map<u32, RecordType>()
  for id, declared in plan.schema.types {
    tag = declared.tag else continue
    only_shape: ShapeId? = if plan.segments[id] is [only] { only.shape } else { none }
    types[tag] = RecordType { tag, id, size: plan.size_of(id), only_shape }
  }

  var common_types = List.filled(1 << tag_table_bits, types.values()[0])
  for tag, record in types { common_types[tag_hash(tag)] = record }

  tag_size = plan.schema.tag.size(plan.source.width)
  Finder {
    plan,
    file_size,
    sizes,
    tag_size,
    tag_mask: u32.max_value() >> (32 - 8 * tag_size),
    max_size: Pair {
      source: min(file_size, plan.source.max_file_size()),
      target: plan.target.max_file_size(),
    },
    common_types,
    types,
  }
}

inline fn tag_hash(tag: u32) -> Size { (tag *% 0x9e37_79b9) >> (32 - tag_table_bits) }

inline fn Finder.type_of(self, tag: u32) -> read RecordType? {
  common = @common_types[tag_hash(tag)]
  if common.tag == tag { common } else { @types.get(tag) }
}

// Returns a region's records, if they start where they seem to. Its target starts at 0.
fn Finder.guess<E>(self, region: Size, read: fn(Size, edit [u8]) fails E) -> Stretch? {
  start = if region == 0 { 0 } else { try @likely_start(region, read) }
  if start > @max_size.source { return none }

  var stretch = Stretch { start, end: Pair { source: start }, packer: Packer(@plan) }
  @follow(edit stretch, region + @sizes.region, read) catch Refusal(_) { return none }
  stretch
}

// Follows anything that looks like a tag, from a little before the region. A false trail soon
// meets an unknown tag or falls in with the real records, so the first tag that it reaches in the
// region is very likely real.
fn Finder.likely_start<E>(self, region: Size, read: fn(Size, edit [u8]) fails E) -> Size? {
  alignment = @plan.source.record_alignment
  first = max(region - @sizes.lead, 0).round_up(alignment)
  size = try Size.of(min(region + @sizes.lead, @file_size) - first)
  var buffer = List.filled(size + max_tag_size, u8(0)), at = 0
  read(first, edit buffer[..size])
  while at + @tag_size <= size {
    match @type_of(buffer.load_le32(at) & @tag_mask) {
      some(_) if first + at >= region => return first + at
      some(record) => at += record.size.source
      none => at += alignment
    }
  }

  none
}

// Adds the next region's records, unless they don't start at this stretch's end, or don't fit.
fn Stretch.join(edit self, next: Stretch, max_size: Pair) -> Bool {
  if next.start != @end.source or next.end.target > max_size.target - @end.target { return false }

  @packer.append(next.packer, @end.target)
  @end = Pair { source: next.end.source, target: @end.target + next.end.target }
  @records += next.records
  true
}

// Adds each record that starts before `limit`.
fn Finder.follow<E>(self, edit stretch: Stretch, limit: Int, read: fn(Size, edit [u8]) fails E) {
  end = min(limit, @file_size)
  var buffer = List<u8>()
  while stretch.end.source < end {
    left = end - stretch.end.source
    size = min(min(@sizes.chunk, left + @tag_size - 1), @file_size - stretch.end.source)
    if size < @tag_size { fail stretch.refusal(:cut_short) }

    buffer.grow_to(size + max_tag_size, 0)
    read(stretch.end.source, edit buffer[..size])
    @follow_chunk(edit stretch, buffer, size - @tag_size)
  }
}

// Adds each record whose tag is in the chunk, at an offset of at most `last_tag`. The chunk begins
// with the next record.
simd fn Finder.follow_chunk(self, edit stretch: Stretch, chunk: [u8], last_tag: Size) {
  var at = 0
  while at <= last_tag {
    tag = chunk.load_le32(at) & @tag_mask
    record = @type_of(tag) else fail stretch.refusal(:unknown_tag(tag))
    var count = 0
    loop {
      at += record.size.source
      count += 1
      if at > last_tag or chunk.load_le32(at) & @tag_mask != tag { break }
    }

    start = stretch.end
    stretch.end = @end_of(start, record.size, count) else fail @no_room(edit stretch, record.size)
    stretch.records += count
    match record.only_shape {
      some(shape) => stretch.packer.add(start, shape)
      none => @add_segments(edit stretch.packer, @plan.segments[record.id], start, count)
    }
  }
}

// Returns where some records end, if they have room in both files.
inline fn Finder.end_of(self, start: Pair, size: Pair, count: Int) -> Pair? {
  (source, target) = (try count.checked_mul(size.source), try count.checked_mul(size.target))
  if source > @max_size.source - start.source { return none }
  if target > @max_size.target - start.target { return none }
  Pair { source: start.source + source, target: start.target + target }
}

fn Finder.add_segments(self, edit packer: Packer, segments: [Segment], start: Pair, count: Size) {
  var at = start
  for _ in 0..count {
    for segment in segments {
      packer.add(at, segment.shape)
      at = at.plus(@plan.shapes[segment.shape].size.times(segment.count))
    }
  }
}

// Passes over the records of this size that have room, and explains why the next one doesn't.
fn Finder.no_room(self, edit stretch: Stretch, size: Pair) -> Refusal {
  room = @max_size.minus(stretch.end)
  count = min(room.source / size.source, room.target / size.target)
  stretch.end = stretch.end.plus(size.times(count))
  stretch.records += count

  end = stretch.end.source + size.source
  if end > @file_size { return stretch.refusal(:cut_short) }
  layout = if end > @plan.source.max_file_size() { @plan.source } else { @plan.target }
  stretch.refusal(:no_address(layout.width))
}

fn Stretch.refusal(self, take problem: Problem) -> Refusal {
  Refusal { record: @records + 1, offset: @end.source, problem }
}
