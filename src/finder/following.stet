// Follows the tags and counts from a stretch's end, and adds the records that it finds.
part of finder

// Adds each record that starts before `limit`.
fn Finder.follow<E>(self, edit stretch: Stretch, limit: Int, read: fn(Size, edit [u8]) fails E) {
  claim if succeeds { stretch.start == old stretch.start }
  claim if succeeds and (old stretch).is_right(@plan) { stretch.is_right(@plan) }

  end = min(limit, @file_size)
  var buffer = List<u8>()
  while stretch.end.source < end {
    // A proof can't assume anything of a fold's accumulator, so each step keeps it right if it was.
    invariant if (old stretch).is_right(@plan) { stretch.is_right(@plan) }

    left = end - stretch.end.source
    size = min(min(@sizes.chunk, left + @tag_size - 1), @file_size - stretch.end.source)
    if size < @tag_size { fail stretch.refusal(:cut_short) }

    buffer.grow_to(size + max_tag_size, 0)
    stretch.read_at(stretch.end.source, edit buffer[..size], read)
    @follow_chunk(edit stretch, buffer, size - @tag_size, read)
  }
}

// Fills the buffer from an offset, and notes for the proof that the file has those bytes.
fn Stretch.read_at<E>(edit self, at: Size, edit buffer: [u8], read: fn(Size, edit [u8]) fails E) {
  claim if succeeds { @only_read_more(old self) and @has_read(at, buffer) }
  claim if succeeds { @reads == old @reads + [Read { at, bytes: buffer }] }
  claim every plan: Plan {
    if succeeds and (old self).is_right(plan) { @is_right(plan) }
  }

  read(at, edit buffer)
  @reads = proof_only(@reads + [Read { at, bytes: buffer }])
}

// Adds each record whose tag is in the chunk, at an offset of at most `last_tag`. The chunk begins
// with the next record, and has bytes to spare so that any tag can be loaded as a u32.
simd fn Finder.follow_chunk<E>(
  self,
  edit stretch: Stretch,
  chunk: [u8],
  last_tag: Size,
  read: fn(Size, edit [u8]) fails E,
) {
  require last_tag + max_tag_size <= chunk.size
  proved require stretch.has_read(stretch.end.source, chunk[..last_tag + @tag_size])
  claim if succeeds { stretch.start == old stretch.start }
  claim if succeeds and (old stretch).is_right(@plan) { stretch.is_right(@plan) }

  (chunk_start, bytes) = (stretch.end.source, chunk[..last_tag + @tag_size])
  var at = 0
  while at <= last_tag {
    // The stretch ends at `at` in the chunk, and is still right if it was.
    invariant at >= 0 and stretch.end.source == chunk_start + at
    invariant stretch.start == old stretch.start and stretch.has_read(chunk_start, bytes)
    invariant if (old stretch).is_right(@plan) { stretch.is_right(@plan) }

    tag = @tag_at(chunk, at)
    record = @type_of(tag) else fail stretch.refusal(:unknown_tag(tag))
    if record.is_counted {
      proof tag_was_read(stretch, @plan, bytes, at, record)
      count = @read_count(edit stretch, record.id, bytes[at..], read)
      @add_counted(edit stretch, record.id, count)
    } else {
      spec before = stretch
      length = @row_length(record, chunk, at, last_tag)
      @add_row(edit stretch, record, length)
      proof if before.is_right(@plan) {
        longer_is_right(before, stretch, @plan, record, length, bytes, at)
      }
    }

    at = stretch.end.source - chunk_start
  }
}

// A row is some records of one type, with no counts, which follow one another. This returns how
// many are in the one that starts at `first` in the chunk.
inline fn Finder.row_length(
  self,
  record: RecordType,
  chunk: [u8],
  first: Size,
  last_tag: Size,
) -> Size {
  require first <= last_tag, last_tag + max_tag_size <= chunk.size
  proved require record.is_in(@plan)
    and little_endian(chunk[first..first + @tag_size]) == record.tag
  claim starts_row(@plan, chunk[..last_tag + @tag_size], first, record.id, result)

  spec bytes = chunk[..last_tag + @tag_size]
  var at: Int = first, length = 0
  loop {
    // The records before `at` make a row, and the one there has the same tag.
    invariant length >= 0 and at == first + length * record.size.source and 0 <= at <= last_tag
    invariant starts_row(@plan, bytes, first, record.id, length)

    proof row_goes_on(@plan, bytes, first, record, length)
    at += record.size.source
    length += 1
    if at > last_tag or @tag_at(chunk, at) != record.tag { return length }
  }
}

inline fn Finder.add_row(self, edit stretch: Stretch, record: RecordType, length: Size) {
  proved require record.is_in(@plan)
  claim if succeeds { stretch.adds_row_to(old stretch, @plan, record, length) }

  start = stretch.end
  stretch.end = @end_of(start, record.size, length) else fail @row_refusal(stretch, record.size)
  stretch.records += length
  @pack_row(edit stretch.packer, record, start, length)
}

// Returns the count of the next record, which begins with the bytes `head`. If it isn't among
// those, it's read by itself, since it may be gigabytes after the tag.
inline fn Finder.read_count<E>(
  self,
  edit stretch: Stretch,
  id: TypeId,
  head: [u8],
  read: fn(Size, edit [u8]) fails E,
) -> i128 {
  proved require stretch.has_read(stretch.end.source, head)
  claim if succeeds {
    stretch.only_read_more(old stretch) and stretch.is_at_count(@plan, id, result)
  }

  claim if succeeds and (old stretch).is_right(@plan) { stretch.is_right(@plan) }

  counter = @counter(id)
  if counter.bytes_in(head) is some(bytes) { return counter.value_of(bytes) }

  at = stretch.end.source + counter.offset
  if at + counter.size > @file_size { fail stretch.refusal(:cut_short) }

  var bytes = List.filled(counter.size, u8(0))
  stretch.read_at(at, edit bytes, read)
  counter.value_of(bytes)
}

// Adds the next record, which has this type and this count.
fn Finder.add_counted(self, edit stretch: Stretch, id: TypeId, count: i128) {
  proved require stretch.is_at_type(@plan, id) and stretch.is_at_count(@plan, id, count)
  claim if succeeds {
    stretch.start == old stretch.start and stretch.reads == old stretch.reads
  }

  claim if succeeds { stretch.end.source >= old stretch.end.source }
  claim if succeeds and (old stretch).is_right(@plan) { stretch.is_right(@plan) }

  items = @counter(id).items_for(count) else fail @count_refusal(stretch, id, count)
  (form, start) = (Form { id, items }, stretch.end)
  planned = @plan.forms.get(form)
  size = planned?.size
    else form.size_in(@plan.schema, @plan.source, @plan.target)
    else fail @count_refusal(stretch, id, count)
  stretch.end = @end_of(start, size, 1) else fail @row_refusal(stretch, size)
  match planned {
    some(flat) => @pack_segments(edit stretch.packer, flat.segments, start)
    none => _ = stretch.unplanned.add(form)
  }

  stretch.records += 1
  proof if (old stretch).is_right(@plan) and @plan.forms.has(form) {
    counted_is_right(old stretch, stretch, @plan, form, count)
  }
}

inline fn Finder.tag_at(self, chunk: [u8], at: Int) -> u32 {
  claim 0 <= at
    and at + @tag_size <= chunk.size
    and result == little_endian(chunk[at..at + @tag_size])

  chunk.load_le32(at) & @tag_mask
}

// Returns where a row ends, if it has room in both files.
inline fn Finder.end_of(self, start: Pair, size: Pair, length: Int) -> Pair? {
  claim if result is some(end) { end.point() == start.point().after(length, size) }

  (source, target) = (try length.checked_mul(size.source), try length.checked_mul(size.target))
  if source > @max_size.source - start.source { return none }
  if target > @max_size.target - start.target { return none }
  Pair { source: start.source + source, target: start.target + target }
}
