// Guesses where a region's first record is, so that a core needn't wait for the regions before it.
part of finder

// Returns a region's records, if they start where they seem to. Its target starts at 0.
fn Finder.guess<E>(self, region: Size, read: fn(Size, edit [u8]) fails E) -> Stretch? {
  claim if succeeds and result is some(guessed) { guessed.is_right(@plan) }

  start = if region == 0 { 0 } else { try @likely_start(region, read) }
  if start > @max_size.source { return none }

  var stretch = Stretch { start, end: Pair { source: start }, packer: Packer(@plan) }
  proof empty_is_right(stretch, @plan)
  @follow(edit stretch, region + @sizes.region, read) catch Refusal(_) { return none }
  stretch
}

// Follows anything that looks like a tag, from a little before the region. A false trail soon
// meets an unknown tag or falls in with the real records, so the first tag that it reaches in the
// region is very likely real.
fn Finder.likely_start<E>(self, region: Size, read: fn(Size, edit [u8]) fails E) -> Size? {
  alignment = @plan.source.record_alignment
  first = max(region - @sizes.lead, 0).round_up(alignment)
  size = try Size.of(min(region + @sizes.lead, @file_size) - first)
  var buffer = List.filled(size + max_tag_size, u8(0)), at = 0
  read(first, edit buffer[..size])
  while at + @tag_size <= size {
    match @type_of(buffer.load_le32(at) & @tag_mask) {
      some(_) if first + at >= region => return first + at
      some(record) => at += @likely_size(record, buffer[at..size], first + at) else alignment
      none => at += alignment
    }
  }

  none
}

// Returns the size of what looks like a record at an offset in the source, and begins with these
// bytes. Returns none if its count isn't among them, or can't be right.
fn Finder.likely_size(self, record: RecordType, bytes: [u8], at: Size) -> Size? {
  if not record.is_counted { return record.size.source }

  counter = @counter(record.id)
  size = try @source_size(record.id, counter.value_of(try counter.bytes_in(bytes)))
  if size <= @file_size - at { size } else { none }
}
