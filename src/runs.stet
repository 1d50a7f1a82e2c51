// The first pass over a snapshot. It follows the tags to find the runs of like items, and where
// each run starts in both files. That's all that's needed to convert any part of the file by
// itself.
import ./plan { Pair, Plan, Segment, ShapeId }
import ./refusal { Problem, Refusal }
import ./schema { TypeId }

// A run ends where the next one starts.
pub data Run { start: Pair, shape: ShapeId }

// The list ends with an extra run that has no items, and starts at the end of both files.
pub type Runs { pub readonly list: List<Run>, pub readonly records: Int }

pub fn Runs.size(self) -> Pair { @list[@list.size - 1].start }

const max_tag_size = 4

type Finder {
  file_size: Size,
  types_by_tag: Map<u32, TypeId> = Map(),
  list: List<Run> = [],
  records: Int = 0,
  next: Pair = Pair {},  // Where the next record starts.
}

// `read` has to fill its buffer with the file's bytes from an offset.
pub fn find<E>(
  plan: Plan,
  file_size: Size,
  chunk_size: Size,
  read: fn(Size, edit [u8]) fails E,
) -> Runs {
  require chunk_size >= max_tag_size

  var finder = Finder { file_size }
  for id, declared in plan.schema.types {
    if declared.tag is some(tag) { finder.types_by_tag[tag] = id }
  }

  tag_size = plan.schema.tag.size(plan.source.width)
  var buffer = List.filled(chunk_size + max_tag_size, u8(0))
  while finder.next.source < file_size {
    size = min(chunk_size, file_size - finder.next.source)
    if size < tag_size { fail finder.refusal(:cut_short) }
    read(finder.next.source, edit buffer[..size])
    finder.add_chunk(plan, buffer, size - tag_size)
  }

  finder.list.push(Run { start: finder.next, shape: 0 })
  Runs { list: take finder.list, records: finder.records }
}

// Adds each record whose tag is in the chunk, at an offset of at most `last_tag`. The chunk begins
// with the next record.
fn Finder.add_chunk(edit self, plan: Plan, chunk: [u8], last_tag: Size) {
  tag_mask = u32.max_value() >> (32 - 8 * plan.schema.tag.size(plan.source.width))
  max_source = min(@file_size, plan.source.max_file_size())
  max_target = plan.target.max_file_size()
  var at: Size = 0
  while at <= last_tag {
    tag = chunk.load_le32(at) & tag_mask
    id = @types_by_tag.get(tag) else fail @refusal(:unknown_tag(tag))
    (size, start) = (plan.size_of(id), @next)
    var count = 0
    while at <= last_tag and chunk.load_le32(at) & tag_mask == tag {
      if size.source > max_source - @next.source or size.target > max_target - @next.target {
        fail @refusal(@why_no_room(plan, size))
      }

      @next = @next.plus(size)
      @records += 1
      at += size.source
      count += 1
    }

    @add_records(plan, plan.segments[id], start, count)
  }
}

fn Finder.add_records(edit self, plan: Plan, segments: [Segment], start: Pair, count: Size) {
  if segments is [only] { return @add_run(start, only.shape) }

  var at = start
  for _ in 0..count {
    for segment in segments {
      @add_run(at, segment.shape)
      at = at.plus(plan.shapes[segment.shape].size.times(segment.count))
    }
  }
}

fn Finder.add_run(edit self, start: Pair, shape: ShapeId) {
  if @list.last()?.shape != shape { @list.push(Run { start, shape }) }
}

fn Finder.why_no_room(self, plan: Plan, size: Pair) -> Problem {
  if size.source > @file_size - @next.source { return :cut_short }
  is_source = size.source > plan.source.max_file_size() - @next.source
  :no_address(if is_source { plan.source.width } else { plan.target.width })
}

fn Finder.refusal(self, take problem: Problem) -> Refusal {
  Refusal { record: @records + 1, offset: @next.source, problem }
}

// A stretch of whole items, which begins somewhere in the run `first_run`.
pub data Piece { first_run: Size, start: Pair, end: Pair }

// Cuts the files into pieces of at most `max_size` bytes in each, or of one item if that's larger.
pub fn Runs.pieces(self, plan: Plan, max_size: Size) -> List<Piece> {
  var pieces = List<Piece>(), start = Pair {}
  while start != @size() {
    first_run = @last_run_within(start.source, start.target)
    room = max(max_size, plan.shapes[@list[first_run].shape].size.larger())
    (source_limit, target_limit) = (start.source + room, start.target + room)
    last = @list[@last_run_within(source_limit, target_limit)]

    var end = last.start
    if end != @size() {
      size = plan.shapes[last.shape].size
      items =
        min((source_limit - end.source) / size.source, (target_limit - end.target) / size.target)
      end = end.plus(size.times(items))
    }

    pieces.push(Piece { first_run, start, end })
    start = end
  }

  pieces
}

fn Runs.last_run_within(self, source: Int, target: Int) -> Size {
  @list.partition_point(run => run.start.source <= source and run.start.target <= target) - 1
}

// `number` counts from 1, and `offset` is where the record starts in the source.
pub data Record { number: Int, offset: Size, id: TypeId }

// Returns the record that a byte of the source belongs to. It's slow, and meant for messages.
pub fn Runs.record_at(self, plan: Plan, offset: Size) -> Record {
  require offset < @size().source

  var record = Record { number: 0, offset: 0, id: 0 }
  for i, run in @list {
    if run.start.source > offset { break }
    shape = plan.shapes[run.shape]
    id = shape.starts else continue
    earlier = (min(offset, @list[i + 1].start.source - 1) - run.start.source) / shape.size.source
    start = run.start.source + earlier * shape.size.source
    record = Record { number: record.number + earlier + 1, offset: start, id }
  }

  record
}
