// The first pass over a snapshot. It follows the tags to find the runs of like items.
//
// Only the records before it say where a record starts. So to use all cores, each takes a region of
// the file, guesses where its first record is, and follows the tags from there. The regions are
// then joined in order. A guess is kept only if the records before it end exactly there, and
// otherwise its region is followed again. So a guess can change the speed, and never the result.
//
// A plan only has shapes for the lengths of counted arrays that it was told of. So a file with such
// arrays is followed twice: once to learn their lengths, and again with a plan that has them.
import cores
import ./blocks { Anchor, Packer, adds_run, padded }
import ./counters { Counter, counter_for }
import ./pairs { Pair, Point }
import ./plan { Plan }
import ./records {
  Read, are_from, count_at, count_from, file_has, integer_in, record_size, segments_at,
  segments_have, type_at, type_with,
}
import ./refusal { Problem, Refusal }
import ./runs { Runs }
import ./schema { TypeId }
import ./segments { Form, Segment, make_record, total_size }
import ./shapes { ShapeId }
import ./tiling { Tiling, adding_a_run, appending_runs, is_among, is_multiple, multiples_add }

part finder/guessing, finder/following, finder/packing, finder/refusing, proofs/finder

const max_tag_size = 4
const tag_table_bits = 10

// How the first pass is divided, in bytes.
pub data SearchSizes {
  region: Size = 2 * 1024 * 1024,
  chunk: Size = 128 * 1024,  // How much is read at once.
  lead: Size = 4096,         // A guess looks this far to each side of its region's start.
} where region > 0, chunk >= max_tag_size

// The file's records are all whole and have room, but the plan lacks these forms of them.
pub data Unplanned { forms: List<Form> }

// `only_shape` is none for a record that has several segments. If a record `is_counted`, then that
// and its size depend on its count.
data RecordType { tag: u32, id: TypeId, size: Pair, only_shape: ShapeId?, is_counted: Bool }

type Finder {
  plan: read Plan,
  file_size: Size,
  sizes: SearchSizes,
  tag_size: Size,
  tag_mask: u32,
  max_size: Pair,  // No record may end beyond this.

  // `common_types` is indexed by the hash of a tag, and lacks only the types that lost a collision.
  common_types: List<RecordType>,
  types: Map<u32, RecordType>,
  counters: List<Counter?>,  // This is indexed by TypeId.
}
  claim @tag_size == @plan.schema.tag.size(@plan.source.width)
  claim @tag_size <= max_tag_size and @tag_mask == (1 << (8 * @tag_size)) - 1
  claim every record in @common_types { record.is_in(@plan) }
  claim every tag, record in @types { record.tag == tag and record.is_in(@plan) }
  claim every id, entry in @counters {
    if entry is some(counter) { counter.is_for(@plan, id) }
  }

// The records from `start` in the source up to `end`. The packer lacks those that are `unplanned`.
type Stretch {
  start: Size,
  end: Pair,
  records: Int = 0,
  packer: Packer,
  unplanned: Set<Form> = Set(),
  reads: ProofOnly<List<Read>> = proof_only([]),
}

// How far the regions have been joined. No guess is needed inside a record that's been passed, and
// the items of a long array could look like a billion small records.
locked port Progress = Joined { reach, has_passed }

type Joined { end: Size = 0 }

fn Joined.reach(edit self, end: Size) { @end = end }
fn Joined.has_passed(self, offset: Int) -> Bool { offset <= @end }

// `read` has to fill its buffer with the file's bytes from an offset.
pub fn find<E: Copy>(
  plan: Plan,
  file_size: Size,
  sizes: SearchSizes,
  read: concurrent fn(Size, edit [u8]) fails E,
) -> Runs {
  claim if succeeds {
    result.size().source == file_size and result.tiling.shapes == plan.shapes
  }

  // Whatever was guessed, the runs have just the items that following the tags and counts finds.
  claim every file: List<u8> {
    if succeeds and file.size == file_size and are_from(result.reads, file) {
      result.records == count_from(plan, file, 0)
        and every item: Anchor { result.tiling.has(item) == file_has(plan, file, 0, item) }
    }
  }

  finder = Finder(plan, file_size, sizes)

  // A list that's large from the start gets huge pages, which make it quicker to read at random.
  // Room that isn't used costs no memory.
  var packer = Packer(plan)
  packer.reserve(min(file_size / 4096, 1 << 20))
  whole = finder.find_all(packer, read)
  if whole.end.source != file_size { panic("the last region reaches the file's end") }
  if not whole.unplanned.is_empty() { fail Unplanned { forms: whole.unplanned.keys() } }

  Runs(whole.packer, whole.end, whole.records, proof_only(whole.tiling(plan)), whole.reads)
}

fn Finder.find_all<E: Copy>(
  self,
  take packer: Packer,
  read: concurrent fn(Size, edit [u8]) fails E,
) -> Stretch {
  proved require packer.runs.is_empty()
  claim if succeeds { result.is_right(@plan) and result.start == 0 }

  first = Stretch { start: 0, end: Pair {}, packer }
  proof empty_is_right(first, @plan)
  with Progress = Joined {} {
    cores.fold(
      List.filled_by(@file_size.ceil_div(@sizes.region), i => Size(i * @sizes.region)),
      :in_order,
      first,
      start => (
        start,
        if Progress.has_passed(start + @sizes.region) { none } else { @guess(start, read) },
      ),
      (edit found, take region) => {
        if not (region.1 is some(guess) and @join(edit found, guess)) {
          @follow(edit found, region.0 + @sizes.region, read)
        }

        Progress.reach(found.end.source)
      },
    )
  }
}

// Adds the next region's records, unless they don't start at the stretch's end, or don't fit.
fn Finder.join(self, edit stretch: Stretch, next: Stretch) -> Bool {
  claim stretch.start == old stretch.start
  claim if (old stretch).is_right(@plan) and next.is_right(@plan) { stretch.is_right(@plan) }

  distance = stretch.end.target
  if next.start != stretch.end.source or next.end.target > @max_size.target - distance {
    return false
  }

  stretch.packer.append(next.packer, distance)
  stretch.end = Pair { source: next.end.source, target: distance + next.end.target }
  stretch.records += next.records
  stretch.unplanned.add_all(next.unplanned)
  stretch.reads = proof_only(stretch.reads + next.reads)
  proof if (old stretch).is_right(@plan) and next.is_right(@plan) {
    joined_is_right(old stretch, next, stretch, @plan)
  }

  true
}

fn Finder.new(plan: Plan, file_size: Size, sizes: SearchSizes) -> Finder {
  claim identical(result.plan, plan)

  var types = Map<u32, RecordType>()
  for id, declared in plan.schema.types {
    invariant every tag, record in types { record.tag == tag and record.is_in(plan) }
    invariant every earlier in plan.schema.types[..id] {
      if earlier.tag is some(tag) { types.has(tag) }
    }

    tag = declared.tag else continue
    if types.has(tag) { panic("the parser refuses a tag that's used twice") }
    only_shape: ShapeId? = if plan.segments[id] is [only] { only.shape } else { none }
    is_counted = declared.count() is not none
    types[tag] = RecordType { tag, id, size: plan.size_of(id), only_shape, is_counted }
  }

  var common_types = List.filled(1 << tag_table_bits, types.values()[0])
  for tag, record in types { common_types[tag_hash(tag)] = record }

  tag_size = plan.schema.tag.size(plan.source.width)
  Finder {
    plan,
    file_size,
    sizes,
    tag_size,
    tag_mask: u32.max_value() >> (32 - 8 * tag_size),
    max_size: Pair {
      source: min(file_size, plan.source.max_file_size()),
      target: plan.target.max_file_size(),
    },
    common_types,
    types,
    counters: List.filled_by(plan.schema.types.size, id => counter_for(plan, id)),
  }
}

inline fn Finder.counter(self, id: TypeId) -> read Counter {
  claim result.is_for(@plan, id)

  @counters[id] else panic("the record has a count")
}

// Returns the size in the source of a record with this count, unless no file could have one.
fn Finder.source_size(self, id: TypeId, count: i128) -> Size? {
  @plan.source.size_with(@plan.schema, id, try @counter(id).items_for(count))
}

inline fn tag_hash(tag: u32) -> Size { (tag *% 0x9e37_79b9) >> (32 - tag_table_bits) }

inline fn Finder.type_of(self, tag: u32) -> read RecordType? {
  claim if result is some(record) { record.tag == tag and record.is_in(@plan) }

  common = @common_types[tag_hash(tag)]
  if common.tag == tag { common } else { @types.get(tag) }
}
