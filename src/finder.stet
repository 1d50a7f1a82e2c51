// The first pass over a snapshot. It follows the tags to find the runs of like items.
//
// Only the records before it say where a record starts. So to use all cores, each takes a region of
// the file, guesses where its first record is, and follows the tags from there. The regions are
// then joined in order. A guess is kept only if the records before it end exactly there, and
// otherwise its region is followed again. So a guess can change the speed, and never the result.
//
// A plan only has shapes for the lengths of counted arrays that it was told of. So a file with such
// arrays is followed twice: once to learn their lengths, and again with a plan that has them.
import cores
import ./blocks { Anchor, Packer, adds_run, padded }
import ./counters { Counter, counter_for }
import ./pairs { Pair, Point }
import ./plan { Plan }
import ./records {
  Read, are_from, count_at, count_from, file_has, integer_in, record_size, segments_at,
  segments_have, type_at, type_with,
}
import ./refusal { Problem, Refusal }
import ./runs { Runs }
import ./schema { TypeId }
import ./segments { Form, Segment, make_record, total_size }
import ./shapes { ShapeId }
import ./tiling { Tiling, adding_a_run, appending_runs, is_among, is_multiple, multiples_add }

part proofs/finder

const max_tag_size = 4
const tag_table_bits = 10

// How the first pass is divided, in bytes.
pub data SearchSizes {
  region: Size = 2 * 1024 * 1024,
  chunk: Size = 128 * 1024,  // How much is read at once.
  lead: Size = 4096,         // A guess looks this far to each side of its region's start.
} where region > 0, chunk >= max_tag_size

// The file's records are all whole and have room, but the plan lacks these forms of them.
pub data Unplanned { forms: List<Form> }

// `only_shape` is none for a record that has several segments. If a record `is_counted`, then that
// and its size depend on its count.
data RecordType { tag: u32, id: TypeId, size: Pair, only_shape: ShapeId?, is_counted: Bool }

type Finder {
  plan: read Plan,
  file_size: Size,
  sizes: SearchSizes,
  tag_size: Size,
  tag_mask: u32,
  max_size: Pair,  // No record may end beyond this.

  // `common_types` is indexed by the hash of a tag, and lacks only the types that lost a collision.
  common_types: List<RecordType>,
  types: Map<u32, RecordType>,
  counters: List<Counter?>,  // This is indexed by TypeId.
}
  claim @tag_size == @plan.schema.tag.size(@plan.source.width)
  claim @tag_size <= max_tag_size and @tag_mask == (1 << (8 * @tag_size)) - 1
  claim every record in @common_types { record.is_in(@plan) }
  claim every tag, record in @types { record.tag == tag and record.is_in(@plan) }
  claim every id, entry in @counters {
    if entry is some(counter) { counter.is_for(@plan, id) }
  }

// The records from `start` in the source up to `end`. The packer lacks those that are `unplanned`.
type Stretch {
  start: Size,
  end: Pair,
  records: Int = 0,
  packer: Packer,
  unplanned: Set<Form> = Set(),
  reads: ProofOnly<List<Read>> = proof_only([]),
}

// How far the regions have been joined. No guess is needed inside a record that's been passed, and
// the items of a long array could look like a billion small records.
locked port Progress = Joined { reach, has_passed }

type Joined { end: Size = 0 }

fn Joined.reach(edit self, end: Size) { @end = end }
fn Joined.has_passed(self, offset: Int) -> Bool { offset <= @end }

// `read` has to fill its buffer with the file's bytes from an offset.
pub fn find<E: Copy>(
  plan: Plan,
  file_size: Size,
  sizes: SearchSizes,
  read: concurrent fn(Size, edit [u8]) fails E,
) -> Runs {
  claim if succeeds {
    result.size().source == file_size and result.tiling.shapes == plan.shapes
  }

  // Whatever was guessed, the runs have just the items that following the tags and counts finds.
  claim every file: List<u8> {
    if succeeds and file.size == file_size and are_from(result.reads, file) {
      result.records == count_from(plan, file, 0)
        and every item: Anchor { result.tiling.has(item) == file_has(plan, file, 0, item) }
    }
  }

  finder = Finder(plan, file_size, sizes)

  // A list that's large from the start gets huge pages, which make it quicker to read at random.
  // Room that isn't used costs no memory.
  var packer = Packer(plan)
  packer.reserve(min(file_size / 4096, 1 << 20))
  whole = finder.find_all(packer, read)
  if whole.end.source != file_size { panic("the last region reaches the file's end") }
  if not whole.unplanned.is_empty() { fail Unplanned { forms: whole.unplanned.keys() } }

  Runs(whole.packer, whole.end, whole.records, proof_only(whole.tiling(plan)), whole.reads)
}

fn Finder.find_all<E: Copy>(
  self,
  take packer: Packer,
  read: concurrent fn(Size, edit [u8]) fails E,
) -> Stretch {
  proved require packer.runs.is_empty()
  claim if succeeds { result.is_right(@plan) and result.start == 0 }

  first = Stretch { start: 0, end: Pair {}, packer }
  proof empty_is_right(first, @plan)
  with Progress = Joined {} {
    cores.fold(
      List.filled_by(@file_size.ceil_div(@sizes.region), i => Size(i * @sizes.region)),
      :in_order,
      first,
      start => (
        start,
        if Progress.has_passed(start + @sizes.region) { none } else { @guess(start, read) },
      ),
      (edit found, take region) => {
        if not (region.1 is some(guess) and @join(edit found, guess)) {
          @follow(edit found, region.0 + @sizes.region, read)
        }

        Progress.reach(found.end.source)
      },
    )
  }
}

fn Finder.new(plan: Plan, file_size: Size, sizes: SearchSizes) -> Finder {
  claim identical(result.plan, plan)

  var types = Map<u32, RecordType>()
  for id, declared in plan.schema.types {
    invariant every tag, record in types { record.tag == tag and record.is_in(plan) }
    invariant every earlier in plan.schema.types[..id] {
      if earlier.tag is some(tag) { types.has(tag) }
    }

    tag = declared.tag else continue
    if types.has(tag) { panic("the parser refuses a tag that's used twice") }
    only_shape: ShapeId? = if plan.segments[id] is [only] { only.shape } else { none }
    is_counted = declared.count() is not none
    types[tag] = RecordType { tag, id, size: plan.size_of(id), only_shape, is_counted }
  }

  var common_types = List.filled(1 << tag_table_bits, types.values()[0])
  for tag, record in types { common_types[tag_hash(tag)] = record }

  tag_size = plan.schema.tag.size(plan.source.width)
  Finder {
    plan,
    file_size,
    sizes,
    tag_size,
    tag_mask: u32.max_value() >> (32 - 8 * tag_size),
    max_size: Pair {
      source: min(file_size, plan.source.max_file_size()),
      target: plan.target.max_file_size(),
    },
    common_types,
    types,
    counters: List.filled_by(plan.schema.types.size, id => counter_for(plan, id)),
  }
}

inline fn Finder.counter(self, id: TypeId) -> read Counter {
  claim result.is_for(@plan, id)

  @counters[id] else panic("the record has a count")
}

// Returns the size in the source of a record with this count, unless no file could have one.
fn Finder.source_size(self, id: TypeId, count: i128) -> Size? {
  @plan.source.size_with(@plan.schema, id, try @counter(id).items_for(count))
}

inline fn tag_hash(tag: u32) -> Size { (tag *% 0x9e37_79b9) >> (32 - tag_table_bits) }

inline fn Finder.type_of(self, tag: u32) -> read RecordType? {
  claim if result is some(record) { record.tag == tag and record.is_in(@plan) }

  common = @common_types[tag_hash(tag)]
  if common.tag == tag { common } else { @types.get(tag) }
}

// Returns a region's records, if they start where they seem to. Its target starts at 0.
fn Finder.guess<E>(self, region: Size, read: fn(Size, edit [u8]) fails E) -> Stretch? {
  claim if succeeds and result is some(guessed) { guessed.is_right(@plan) }

  start = if region == 0 { 0 } else { try @likely_start(region, read) }
  if start > @max_size.source { return none }

  var stretch = Stretch { start, end: Pair { source: start }, packer: Packer(@plan) }
  proof empty_is_right(stretch, @plan)
  @follow(edit stretch, region + @sizes.region, read) catch Refusal(_) { return none }
  stretch
}

// Follows anything that looks like a tag, from a little before the region. A false trail soon
// meets an unknown tag or falls in with the real records, so the first tag that it reaches in the
// region is very likely real.
fn Finder.likely_start<E>(self, region: Size, read: fn(Size, edit [u8]) fails E) -> Size? {
  alignment = @plan.source.record_alignment
  first = max(region - @sizes.lead, 0).round_up(alignment)
  size = try Size.of(min(region + @sizes.lead, @file_size) - first)
  var buffer = List.filled(size + max_tag_size, u8(0)), at = 0
  read(first, edit buffer[..size])
  while at + @tag_size <= size {
    match @type_of(buffer.load_le32(at) & @tag_mask) {
      some(_) if first + at >= region => return first + at
      some(record) => at += @likely_size(record, buffer[at..size], first + at) else alignment
      none => at += alignment
    }
  }

  none
}

// Returns the size of what looks like a record at an offset in the source, and begins with these
// bytes. Returns none if its count isn't among them, or can't be right.
fn Finder.likely_size(self, record: RecordType, bytes: [u8], at: Size) -> Size? {
  if not record.is_counted { return record.size.source }

  counter = @counter(record.id)
  size = try @source_size(record.id, counter.value_of(try counter.bytes_in(bytes)))
  if size <= @file_size - at { size } else { none }
}

// Adds the next region's records, unless they don't start at the stretch's end, or don't fit.
fn Finder.join(self, edit stretch: Stretch, next: Stretch) -> Bool {
  claim stretch.start == old stretch.start
  claim if (old stretch).is_right(@plan) and next.is_right(@plan) { stretch.is_right(@plan) }

  distance = stretch.end.target
  if next.start != stretch.end.source or next.end.target > @max_size.target - distance {
    return false
  }

  stretch.packer.append(next.packer, distance)
  stretch.end = Pair { source: next.end.source, target: distance + next.end.target }
  stretch.records += next.records
  stretch.unplanned.add_all(next.unplanned)
  stretch.reads = proof_only(stretch.reads + next.reads)
  proof if (old stretch).is_right(@plan) and next.is_right(@plan) {
    joined_is_right(old stretch, next, stretch, @plan)
  }

  true
}

// Adds each record that starts before `limit`.
fn Finder.follow<E>(self, edit stretch: Stretch, limit: Int, read: fn(Size, edit [u8]) fails E) {
  claim if succeeds { stretch.start == old stretch.start }
  claim if succeeds and (old stretch).is_right(@plan) { stretch.is_right(@plan) }

  end = min(limit, @file_size)
  var buffer = List<u8>()
  while stretch.end.source < end {
    // A proof can't assume anything of a fold's accumulator, so each step keeps it right if it was.
    invariant if (old stretch).is_right(@plan) { stretch.is_right(@plan) }

    left = end - stretch.end.source
    size = min(min(@sizes.chunk, left + @tag_size - 1), @file_size - stretch.end.source)
    if size < @tag_size { fail stretch.refusal(:cut_short) }

    buffer.grow_to(size + max_tag_size, 0)
    stretch.read_at(stretch.end.source, edit buffer[..size], read)
    @follow_chunk(edit stretch, buffer, size - @tag_size, read)
  }
}

// Fills the buffer from an offset, and notes for the proof that the file has those bytes.
fn Stretch.read_at<E>(edit self, at: Size, edit buffer: [u8], read: fn(Size, edit [u8]) fails E) {
  claim if succeeds { @only_read_more(old self) and @has_read(at, buffer) }
  claim if succeeds { @reads == old @reads + [Read { at, bytes: buffer }] }
  claim every plan: Plan {
    if succeeds and (old self).is_right(plan) { @is_right(plan) }
  }

  read(at, edit buffer)
  @reads = proof_only(@reads + [Read { at, bytes: buffer }])
}

// Adds each record whose tag is in the chunk, at an offset of at most `last_tag`. The chunk begins
// with the next record, and has bytes to spare so that any tag can be loaded as a u32.
simd fn Finder.follow_chunk<E>(
  self,
  edit stretch: Stretch,
  chunk: [u8],
  last_tag: Size,
  read: fn(Size, edit [u8]) fails E,
) {
  require last_tag + max_tag_size <= chunk.size
  proved require stretch.has_read(stretch.end.source, chunk[..last_tag + @tag_size])
  claim if succeeds { stretch.start == old stretch.start }
  claim if succeeds and (old stretch).is_right(@plan) { stretch.is_right(@plan) }

  (chunk_start, bytes) = (stretch.end.source, chunk[..last_tag + @tag_size])
  var at = 0
  while at <= last_tag {
    invariant at >= 0 and stretch.end.source == chunk_start + at
    invariant stretch.start == old stretch.start and stretch.has_read(chunk_start, bytes)
    invariant if (old stretch).is_right(@plan) { stretch.is_right(@plan) }

    tag = @tag_at(chunk, at)
    record = @type_of(tag) else fail stretch.refusal(:unknown_tag(tag))
    if record.is_counted {
      proof tag_was_read(stretch, @plan, bytes, at, record)
      count = @read_count(edit stretch, record.id, bytes[at..], read)
      @add_counted(edit stretch, record.id, count)
    } else {
      spec before = stretch
      length = @row_length(record, chunk, at, last_tag)
      @add_row(edit stretch, record, length)
      proof if before.is_right(@plan) {
        longer_is_right(before, stretch, @plan, record, length, bytes, at)
      }
    }

    at = stretch.end.source - chunk_start
  }
}

// A row is some records of one type, with no counts, which follow one another. This returns how
// many are in the one that starts at `first` in the chunk.
inline fn Finder.row_length(
  self,
  record: RecordType,
  chunk: [u8],
  first: Size,
  last_tag: Size,
) -> Size {
  require first <= last_tag, last_tag + max_tag_size <= chunk.size
  proved require record.is_in(@plan)
    and little_endian(chunk[first..first + @tag_size]) == record.tag
  claim starts_row(@plan, chunk[..last_tag + @tag_size], first, record.id, result)

  spec bytes = chunk[..last_tag + @tag_size]
  var at: Int = first, length = 0
  loop {
    invariant length >= 0 and at == first + length * record.size.source and 0 <= at <= last_tag
    invariant starts_row(@plan, bytes, first, record.id, length)
    invariant little_endian(chunk[at..at + @tag_size]) == record.tag

    proof row_goes_on(@plan, bytes, first, record, length)
    at += record.size.source
    length += 1
    if at > last_tag or @tag_at(chunk, at) != record.tag { return length }
  }
}

inline fn Finder.add_row(self, edit stretch: Stretch, record: RecordType, length: Size) {
  proved require record.is_in(@plan)
  claim if succeeds { stretch.adds_row_to(old stretch, @plan, record, length) }

  start = stretch.end
  stretch.end = @end_of(start, record.size, length) else fail @row_refusal(stretch, record.size)
  stretch.records += length
  @pack_row(edit stretch.packer, record, start, length)
}

// Returns the count of the next record, which begins with the bytes `head`. If it isn't among
// those, it's read by itself, since it may be gigabytes after the tag.
inline fn Finder.read_count<E>(
  self,
  edit stretch: Stretch,
  id: TypeId,
  head: [u8],
  read: fn(Size, edit [u8]) fails E,
) -> i128 {
  proved require stretch.has_read(stretch.end.source, head)
  claim if succeeds {
    stretch.only_read_more(old stretch) and stretch.is_at_count(@plan, id, result)
  }

  claim if succeeds and (old stretch).is_right(@plan) { stretch.is_right(@plan) }

  counter = @counter(id)
  if counter.bytes_in(head) is some(bytes) { return counter.value_of(bytes) }

  at = stretch.end.source + counter.offset
  if at + counter.size > @file_size { fail stretch.refusal(:cut_short) }

  var bytes = List.filled(counter.size, u8(0))
  stretch.read_at(at, edit bytes, read)
  counter.value_of(bytes)
}

// Adds the next record, which has this type and this count.
fn Finder.add_counted(self, edit stretch: Stretch, id: TypeId, count: i128) {
  proved require stretch.is_at_type(@plan, id) and stretch.is_at_count(@plan, id, count)
  claim if succeeds {
    stretch.start == old stretch.start and stretch.reads == old stretch.reads
  }

  claim if succeeds { stretch.end.source >= old stretch.end.source }
  claim if succeeds and (old stretch).is_right(@plan) { stretch.is_right(@plan) }

  items = @counter(id).items_for(count) else fail @count_refusal(stretch, id, count)
  (form, start) = (Form { id, items }, stretch.end)
  planned = @plan.forms.get(form)
  size = planned?.size
    else form.size_in(@plan.schema, @plan.source, @plan.target)
    else fail @count_refusal(stretch, id, count)
  stretch.end = @end_of(start, size, 1) else fail @row_refusal(stretch, size)
  match planned {
    some(flat) => @pack_segments(edit stretch.packer, flat.segments, start)
    none => _ = stretch.unplanned.add(form)
  }

  stretch.records += 1
  proof if (old stretch).is_right(@plan) and @plan.forms.has(form) {
    counted_is_right(old stretch, stretch, @plan, form, count)
  }
}

inline fn Finder.tag_at(self, chunk: [u8], at: Int) -> u32 {
  claim 0 <= at
    and at + @tag_size <= chunk.size
    and result == little_endian(chunk[at..at + @tag_size])

  chunk.load_le32(at) & @tag_mask
}

// Returns where a row ends, if it has room in both files.
inline fn Finder.end_of(self, start: Pair, size: Pair, length: Int) -> Pair? {
  claim if result is some(end) { end.point() == start.point().after(length, size) }

  (source, target) = (try length.checked_mul(size.source), try length.checked_mul(size.target))
  if source > @max_size.source - start.source { return none }
  if target > @max_size.target - start.target { return none }
  Pair { source: start.source + source, target: start.target + target }
}

// Records of one shape make a single run, however many there are.
inline fn Finder.pack_row(
  self,
  edit packer: Packer,
  record: RecordType,
  start: Pair,
  length: Size,
) {
  proved require record.is_in(@plan)
  claim adds_row(@plan, old packer.runs, packer.runs, record, start.point(), length)

  match record.only_shape {
    some(shape) => {
      packer.add(start, shape)
      proof one_run_is_a_row(@plan, old packer.runs, packer.runs, record, start.point(), length)
    }
    none => @pack_each_record(edit packer, record, start, length)
  }
}

fn Finder.pack_each_record(
  self,
  edit packer: Packer,
  record: RecordType,
  start: Pair,
  length: Size,
) {
  proved require record.is_in(@plan)
  claim adds_row(@plan, old packer.runs, packer.runs, record, start.point(), length)

  var at = start
  for done in 0..length {
    invariant at.point() == start.point().after(done, record.size)
    invariant adds_row(@plan, old packer.runs, packer.runs, record, start.point(), done)

    @pack_segments(edit packer, @plan.segments[record.id], at)
    at = at.plus(record.size)
  }
}

inline fn Finder.pack_segments(self, edit packer: Packer, segments: [Segment], start: Pair) {
  proved require every segment in segments { segment.shape < @plan.shapes.size }
  claim adds_segments(@plan, old packer.runs, packer.runs, segments, start.point())

  var at = start
  for i, segment in segments {
    // The runs have gained just the items of the segments so far, which end at `at`.
    invariant at.point() == start.point().plus(total_size(@plan.shapes, segments[..i]))
    invariant adds_segments(@plan, old packer.runs, packer.runs, segments[..i], start.point())

    spec before = packer.runs
    packer.add(at, segment.shape)
    at = at.plus(@plan.shapes[segment.shape].size.times(segment.count))
    proof one_more_segment(
      @plan,
      old packer.runs,
      before,
      packer.runs,
      segments[..i + 1],
      start.point(),
    )
  }
}

// The stretch is followed by records of this size, which don't all have room. This blames the first
// that has none.
fn Finder.row_refusal(self, stretch: Stretch, size: Pair) -> Refusal {
  room = @max_size.minus(stretch.end)
  fitting = min(room.source / size.source, room.target / size.target)
  offset = stretch.end.source + fitting * size.source
  Refusal { record: stretch.records + fitting + 1, offset, problem: @overrun(offset, size.source) }
}

// The next record has this count, which is negative or makes it too large to have a size.
fn Finder.count_refusal(self, stretch: Stretch, id: TypeId, count: i128) -> Refusal {
  if count >= 0 {
    return stretch.refusal(@overrun(stretch.end.source, @source_size(id, count)))
  }

  (path, _) = @plan.source.path_to(@plan.schema, id, @counter(id).offset)
  stretch.refusal(:negative_count(path, count))
}

// Says which end a record passes, given that it has no room. It has this offset and this size in
// the source, or none if it's larger than any file.
fn Finder.overrun(self, offset: Size, size: Size?) -> Problem {
  end = offset + (size else return :cut_short)
  if end > @file_size { return :cut_short }
  layout = if end > @plan.source.max_file_size() { @plan.source } else { @plan.target }
  :no_address(layout.width)
}

// Blames the record that follows the stretch.
fn Stretch.refusal(self, take problem: Problem) -> Refusal {
  Refusal { record: @records + 1, offset: @end.source, problem }
}
