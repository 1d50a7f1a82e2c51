// Gives a packer the runs that some records are made of.
part of finder

// Records of one shape make a single run, however many there are.
inline fn Finder.pack_row(
  self,
  edit packer: Packer,
  record: RecordType,
  start: Pair,
  length: Size,
) {
  proved require record.is_in(@plan)
  claim adds_row(@plan, old packer.runs, packer.runs, record, start.point(), length)

  match record.only_shape {
    some(shape) => {
      packer.add(start, shape)
      proof one_run_is_a_row(@plan, old packer.runs, packer.runs, record, start.point(), length)
    }
    none => @pack_each_record(edit packer, record, start, length)
  }
}

fn Finder.pack_each_record(
  self,
  edit packer: Packer,
  record: RecordType,
  start: Pair,
  length: Size,
) {
  proved require record.is_in(@plan)
  claim adds_row(@plan, old packer.runs, packer.runs, record, start.point(), length)

  var at = start
  for done in 0..length {
    invariant at.point() == start.point().after(done, record.size)
    invariant adds_row(@plan, old packer.runs, packer.runs, record, start.point(), done)

    @pack_segments(edit packer, @plan.segments[record.id], at)
    at = at.plus(record.size)
  }
}

inline fn Finder.pack_segments(self, edit packer: Packer, segments: [Segment], start: Pair) {
  proved require every segment in segments { segment.shape < @plan.shapes.size }
  claim adds_segments(@plan, old packer.runs, packer.runs, segments, start.point())

  var at = start
  for i, segment in segments {
    // The runs have gained just the items of the segments so far, which end at `at`.
    invariant at.point() == start.point().plus(total_size(@plan.shapes, segments[..i]))
    invariant adds_segments(@plan, old packer.runs, packer.runs, segments[..i], start.point())

    spec before = packer.runs
    packer.add(at, segment.shape)
    at = at.plus(@plan.shapes[segment.shape].size.times(segment.count))
    proof one_more_segment(
      @plan,
      old packer.runs,
      before,
      packer.runs,
      segments[..i + 1],
      start.point(),
    )
  }
}
