// Explains why a record can't be added to a stretch.
part of finder

// The stretch is followed by records of this size, which don't all have room. This blames the first
// that has none.
fn Finder.row_refusal(self, stretch: Stretch, size: Pair) -> Refusal {
  room = @max_size.minus(stretch.end)
  fitting = min(room.source / size.source, room.target / size.target)
  offset = stretch.end.source + fitting * size.source
  Refusal { record: stretch.records + fitting + 1, offset, problem: @overrun(offset, size.source) }
}

// The next record has this count, which is negative or makes it too large to have a size.
fn Finder.count_refusal(self, stretch: Stretch, id: TypeId, count: i128) -> Refusal {
  if count >= 0 {
    return stretch.refusal(@overrun(stretch.end.source, @source_size(id, count)))
  }

  (path, _) = @plan.source.path_to(@plan.schema, id, @counter(id).offset)
  stretch.refusal(:negative_count(path, count))
}

// Says which end a record passes, given that it has no room. It has this offset and this size in
// the source, or none if it's larger than any file.
fn Finder.overrun(self, offset: Size, size: Size?) -> Problem {
  end = offset + (size else return :cut_short)
  if end > @file_size { return :cut_short }
  layout = if end > @plan.source.max_file_size() { @plan.source } else { @plan.target }
  :no_address(layout.width)
}

// Blames the record that follows the stretch.
fn Stretch.refusal(self, take problem: Problem) -> Refusal {
  Refusal { record: @records + 1, offset: @end.source, problem }
}
