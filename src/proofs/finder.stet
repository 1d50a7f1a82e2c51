// Why the runs are the file's, whatever was guessed. Every stretch has the items that following the
// tags from its start would find, so two of them can be joined if one starts where the other ends.
part of finder

spec fn RecordType.is_in(self, plan: Plan) -> Bool {
  type_with(plan, @tag) == @id
    and @id < plan.segments.size
    and make_record(plan.shapes, plan.segments[@id], @size)
    and @is_counted == (plan.schema.types[@id].count() is not none)
    and if @only_shape is some(shape) {
      plan.segments[@id].size == 1 and plan.segments[@id][0].shape == shape
    }
}

spec fn tiling_of(plan: Plan, runs: [Anchor], end: Point) -> Tiling {
  Tiling { shapes: plan.shapes, runs, end }
}

spec fn Stretch.tiling(self, plan: Plan) -> Tiling { tiling_of(plan, @packer.runs, @end.point()) }

// What's been read shows that the file has these bytes at an offset.
spec fn Stretch.has_read(self, at: Int, bytes: [u8]) -> Bool {
  every file: List<u8> {
    if are_from(@reads, file) { appears_at(file, bytes, at) }
  }
}

// It hasn't moved, and still knows all that it did of the file.
spec fn Stretch.only_read_more(self, before: Stretch) -> Bool {
  @start == before.start and @end == before.end and every file: List<u8> {
    if are_from(@reads, file) { are_from(before.reads, file) }
  }
}

// What's been read shows that the next record has this type.
spec fn Stretch.is_at_type(self, plan: Plan, id: Int) -> Bool {
  every file: List<u8> {
    if are_from(@reads, file) { type_at(plan, file, @end.source) == id }
  }
}

spec fn Stretch.is_at_count(self, plan: Plan, id: Int, count: Int) -> Bool {
  every file: List<u8> {
    if are_from(@reads, file) { count_at(plan, file, @end.source, id) == count }
  }
}

proof fn tag_was_read(stretch: Stretch, plan: Plan, chunk: [u8], at: Int, record: RecordType) {
  spec end = at + plan.schema.tag.size(plan.source.width)

  require stretch.has_read(stretch.end.source - at, chunk), record.is_in(plan)
  require 0 <= at, end <= chunk.size, little_endian(chunk[at..end]) == record.tag

  claim stretch.is_at_type(plan, record.id)
}

// The file's records from `start` on are those of the tiling, and then those from its end on.
spec fn is_part_of(plan: Plan, file: [u8], start: Int, tiling: Tiling, records: Int) -> Bool {
  count_from(plan, file, start) == records + count_from(plan, file, tiling.end.source)
    and every item: Anchor {
      file_has(plan, file, start, item.seen_from(Point { source: start }))
        == (tiling.has(item) or file_has(plan, file, tiling.end.source, item.seen_from(tiling.end)))
    }
}

// A stretch with unplanned records is only used for their forms.
spec fn Stretch.is_right(self, plan: Plan) -> Bool {
  opaque
  if not @unplanned.is_empty() { return true }
  @tiling(plan).is_sound()
    and @tiling(plan).start_of(0) == Point { source: @start }
    and every file: List<u8> {
      if are_from(@reads, file) { is_part_of(plan, file, @start, @tiling(plan), @records) }
    }
}

proof fn empty_is_right(stretch: Stretch, plan: Plan) {
  require stretch.packer.runs.is_empty(),
    stretch.records == 0,
    stretch.end == Pair { source: stretch.start }
  claim stretch.is_right(plan)
}

proof fn joined_is_right(first: Stretch, next: Stretch, both: Stretch, plan: Plan) {
  spec distance = first.end.target

  require first.is_right(plan), next.is_right(plan), next.start == first.end.source
  require both.start == first.start, both.end.point() == next.end.point().moved(distance)
  require both.records == first.records + next.records, both.reads == first.reads + next.reads
  require both.unplanned.is_empty() == (first.unplanned.is_empty() and next.unplanned.is_empty())
  require both.packer.runs
    == if next.packer.runs.is_empty() {
      first.packer.runs
    } else {
      padded(first.packer.runs) + next.packer.runs.map(run => run.moved(distance))
    }

  claim both.is_right(plan)

  if not both.unplanned.is_empty() { return }
  appending_runs(first.tiling(plan), next.tiling(plan), both.tiling(plan), distance)
  prove every file: List<u8> {
    if are_from(both.reads, file) {
      is_part_of(plan, file, both.start, both.tiling(plan), both.records)
    }
  } by {
    prove is_part_of(plan, file, next.start, next.tiling(plan), next.records)
    prove every item: Anchor {
      item.seen_from(first.end.point())
        == item.moved(-distance).seen_from(Point { source: next.start })
    }
  }
}

// Whether the bytes have a row of this type and this length at an offset.
spec fn starts_row(plan: Plan, bytes: [u8], at: Int, id: Int, length: Int) -> Bool {
  length <= 0
    or (starts_row(plan, bytes, at, id, length - 1)
      and type_at(plan, bytes, at + (length - 1) * record_size(plan, id).source) == id)
}

spec fn row_has(plan: Plan, record: RecordType, start: Point, length: Int, item: Anchor) -> Bool {
  length > 0
    and (row_has(plan, record, start, length - 1, item)
      or segments_have(
        plan.shapes,
        plan.segments.get(record.id) else [],
        item.seen_from(start.after(length - 1, record.size)),
      ))
}

proof fn row_goes_on(plan: Plan, bytes: [u8], first: Int, record: RecordType, length: Int) {
  spec at = first + length * record.size.source
  spec end = at + plan.schema.tag.size(plan.source.width)

  require record.is_in(plan), length >= 0, starts_row(plan, bytes, first, record.id, length)
  require 0 <= at, end <= bytes.size, little_endian(bytes[at..end]) == record.tag

  claim starts_row(plan, bytes, first, record.id, length + 1)
}

proof fn row_is_in_file(
  plan: Plan,
  file: [u8],
  chunk: Read,
  first: Int,
  record: RecordType,
  start: Point,
  length: Int,
) {
  require record.is_in(plan), not record.is_counted
  require length >= 0, appears_at(file, chunk.bytes, chunk.at)
  require starts_row(plan, chunk.bytes, first, record.id, length), start.source == chunk.at + first
  decreases length

  spec end = start.after(length, record.size)
  claim count_from(plan, file, start.source) == length + count_from(plan, file, end.source)
  claim every item: Anchor {
    file_has(plan, file, start.source, item.seen_from(start))
      == (row_has(plan, record, start, length, item)
        or file_has(plan, file, end.source, item.seen_from(end)))
  }

  if length == 0 { return }
  row_is_in_file(plan, file, chunk, first, record, start, length - 1)
}

// The runs `after` have the items of those `before`, which end at `start`, and then a row's.
spec fn adds_row(
  plan: Plan,
  before: [Anchor],
  after: [Anchor],
  record: RecordType,
  start: Point,
  length: Int,
) -> Bool {
  (was, now) =
    (tiling_of(plan, before, start), tiling_of(plan, after, start.after(length, record.size)))
  not was.is_sound()
    or (now.is_sound() and now.start_of(0) == was.start_of(0) and every item: Anchor {
      now.has(item) == (was.has(item) or row_has(plan, record, start, length, item))
    })
}

spec fn adds_segments(
  plan: Plan,
  before: [Anchor],
  after: [Anchor],
  segments: [Segment],
  start: Point,
) -> Bool {
  (was, now) = (
    tiling_of(plan, before, start),
    tiling_of(plan, after, start.plus(total_size(plan.shapes, segments))),
  )
  not was.is_sound()
    or (now.is_sound() and now.start_of(0) == was.start_of(0) and every item: Anchor {
      now.has(item)
        == (was.has(item) or segments_have(plan.shapes, segments, item.seen_from(start)))
    })
}

proof fn one_more_segment(
  plan: Plan,
  first: [Anchor],
  before: [Anchor],
  after: [Anchor],
  segments: [Segment],
  start: Point,
) {
  require segments.size > 0

  spec earlier = segments[..segments.size - 1]
  spec last = segments[segments.size - 1]
  spec at = start.plus(total_size(plan.shapes, earlier))

  require last.shape < plan.shapes.size, adds_segments(plan, first, before, earlier, start)
  require adds_run(before, after, Anchor { start: at, shape: last.shape })

  claim adds_segments(plan, first, after, segments, start)

  spec end = start.plus(total_size(plan.shapes, segments))
  adding_a_run(tiling_of(plan, before, at), tiling_of(plan, after, end), last.shape, last.count)
}

proof fn row_of_one_shape(
  plan: Plan,
  record: RecordType,
  shape: ShapeId,
  start: Point,
  length: Int,
  item: Anchor,
) {
  require record.is_in(plan), record.only_shape == shape, length >= 0
  decreases length
  claim record.size == plan.shapes[shape].size
  claim row_has(plan, record, start, length, item)
    == is_among(plan.shapes, item, Anchor { start, shape }, start.after(length, record.size))

  if length == 0 { return }

  row_of_one_shape(plan, record, shape, start, length - 1, item)
}

proof fn one_run_is_a_row(
  plan: Plan,
  before: [Anchor],
  after: [Anchor],
  record: RecordType,
  start: Point,
  length: Int,
) {
  require record.is_in(plan), length >= 0
  require record.only_shape is some(only) and adds_run(before, after, Anchor { start, shape: only })
  claim adds_row(plan, before, after, record, start, length)

  spec shape = record.only_shape else 0
  spec end = start.after(length, record.size)
  adding_a_run(tiling_of(plan, before, start), tiling_of(plan, after, end), shape, length)
  prove every item: Anchor {
    row_has(plan, record, start, length, item)
      == is_among(plan.shapes, item, Anchor { start, shape }, end)
  } by {
    row_of_one_shape(plan, record, shape, start, length, item)
  }
}

spec fn Stretch.adds_row_to(
  self,
  before: Stretch,
  plan: Plan,
  record: RecordType,
  length: Int,
) -> Bool {
  @start == before.start
    and @reads == before.reads
    and @unplanned.is_empty() == before.unplanned.is_empty()
    and @records == before.records + length
    and @end.point() == before.end.point().after(length, record.size)
    and adds_row(plan, before.packer.runs, @packer.runs, record, before.end.point(), length)
}

// The row starts at the offset `first` in the chunk.
proof fn longer_is_right(
  before: Stretch,
  after: Stretch,
  plan: Plan,
  record: RecordType,
  length: Int,
  chunk: [u8],
  first: Int,
) {
  require before.is_right(plan), record.is_in(plan), not record.is_counted, length >= 0
  require before.has_read(before.end.source - first, chunk)
  require starts_row(plan, chunk, first, record.id, length)
  require after.adds_row_to(before, plan, record, length)

  claim after.is_right(plan)

  if not after.unplanned.is_empty() { return }
  prove every file: List<u8> {
    if are_from(after.reads, file) {
      is_part_of(plan, file, after.start, after.tiling(plan), after.records)
    }
  } by {
    row_is_in_file(
      plan,
      file,
      Read { at: before.end.source - first, bytes: chunk },
      first,
      record,
      before.end.point(),
      length,
    )
  }
}

proof fn counted_is_right(before: Stretch, after: Stretch, plan: Plan, form: Form, count: Int) {
  require before.is_right(plan),
    before.is_at_type(plan, form.id),
    before.is_at_count(plan, form.id, count)
  require plan.schema.types.get(form.id) is some(declared)
    and declared.count() is some(rule)
    and count >= 0
    and form.items == count + rule.added
  require after.start == before.start,
    after.reads == before.reads,
    after.records == before.records + 1
  require after.unplanned == before.unplanned
  require plan.forms.get(form) is some(flat)
    and after.end.point() == before.end.point().plus(flat.size.point())
    and adds_segments(
      plan,
      before.packer.runs,
      after.packer.runs,
      flat.segments,
      before.end.point(),
    )

  claim after.is_right(plan)

  if not after.unplanned.is_empty() { return }
  prove every file: List<u8> {
    if are_from(after.reads, file) {
      is_part_of(plan, file, after.start, after.tiling(plan), after.records)
    }
  } by {
    prove plan.forms.get(form) is some(flat)
      and segments_at(plan, file, before.end.source) == flat.segments
  }
}
