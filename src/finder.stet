// The first pass over a snapshot. It follows the tags to find the runs of like items.
import ./blocks { Packer }
import ./plan { Pair, Plan, Segment }
import ./refusal { Problem, Refusal }
import ./runs { Runs }
import ./schema { TypeId }

const max_tag_size = 4

type Finder {
  file_size: Size,
  types_by_tag: Map<u32, TypeId> = Map(),
  packer: Packer,
  records: Int = 0,
  next: Pair = Pair {},  // Where the next record starts.
}

// `read` has to fill its buffer with the file's bytes from an offset.
pub fn find<E>(
  plan: Plan,
  file_size: Size,
  chunk_size: Size,
  read: fn(Size, edit [u8]) fails E,
) -> Runs {
  require chunk_size >= max_tag_size

  var finder = Finder { file_size, packer: Packer(plan) }
  for id, declared in plan.schema.types {
    if declared.tag is some(tag) { finder.types_by_tag[tag] = id }
  }

  tag_size = plan.schema.tag.size(plan.source.width)
  var buffer = List.filled(chunk_size + max_tag_size, u8(0))
  while finder.next.source < file_size {
    size = min(chunk_size, file_size - finder.next.source)
    if size < tag_size { fail finder.refusal(:cut_short) }
    read(finder.next.source, edit buffer[..size])
    finder.add_chunk(plan, buffer, size - tag_size)
  }

  Runs(take finder.packer, finder.next, finder.records)
}

// Adds each record whose tag is in the chunk, at an offset of at most `last_tag`. The chunk begins
// with the next record.
fn Finder.add_chunk(edit self, plan: Plan, chunk: [u8], last_tag: Size) {
  tag_mask = u32.max_value() >> (32 - 8 * plan.schema.tag.size(plan.source.width))
  max_source = min(@file_size, plan.source.max_file_size())
  max_target = plan.target.max_file_size()
  var at: Size = 0
  while at <= last_tag {
    tag = chunk.load_le32(at) & tag_mask
    id = @types_by_tag.get(tag) else fail @refusal(:unknown_tag(tag))
    (size, start) = (plan.size_of(id), @next)
    var count = 0
    while at <= last_tag and chunk.load_le32(at) & tag_mask == tag {
      if size.source > max_source - @next.source or size.target > max_target - @next.target {
        fail @refusal(@why_no_room(plan, size))
      }

      @next = @next.plus(size)
      @records += 1
      at += size.source
      count += 1
    }

    @add_records(plan, plan.segments[id], start, count)
  }
}

fn Finder.add_records(edit self, plan: Plan, segments: [Segment], start: Pair, count: Size) {
  if segments is [only] { return @packer.add(start, only.shape) }

  var at = start
  for _ in 0..count {
    for segment in segments {
      @packer.add(at, segment.shape)
      at = at.plus(plan.shapes[segment.shape].size.times(segment.count))
    }
  }
}

fn Finder.why_no_room(self, plan: Plan, size: Pair) -> Problem {
  if size.source > @file_size - @next.source { return :cut_short }
  is_source = size.source > plan.source.max_file_size() - @next.source
  :no_address(if is_source { plan.source.width } else { plan.target.width })
}

fn Finder.refusal(self, take problem: Problem) -> Refusal {
  Refusal { record: @records + 1, offset: @next.source, problem }
}
