// Maps the address of a record or a field in the source to its address in the target.
import ./plan { Plan, Shape }
import ./runs { Run, Runs }
import ./schema { TypeId }

const no_field = u32.max_value()

// `moves[i]` is the target's offset for the field that starts at byte i of an item, or `no_field`.
data Item { source_size: Size, target_size: Size, starts: TypeId?, moves: List<u32> }

pub type AddressMap {
  source_base: u64,
  target_base: u64,
  source_size: Size,
  items: List<Item>,  // This is indexed by ShapeId.

  // The source is cut into about as many equal buckets as it has runs, of 2^shift bytes each.
  // `first_runs` has the run that each bucket starts in, which leaves only a few runs to search.
  shift: Int where 0 <= it < 64,
  first_runs: List<u32>,
}

pub fn AddressMap.new(plan: Plan, runs: Runs) -> AddressMap {
  source_size = runs.size().source
  shift = u64(source_size / runs.list.size).bit_width()

  // There are at most 2^32 runs, since each takes at least a byte of the 32-bit file.
  var first_runs = List<u32>(), run: Size = 0
  for bucket in 0..(source_size >> shift) + 2 {
    while run + 2 < runs.list.size and runs.list[run + 1].start.source <= bucket << shift {
      run += 1
    }

    first_runs.push(u32(run))
  }

  AddressMap {
    source_base: plan.source.base,
    target_base: plan.target.base,
    source_size,
    items: plan.shapes.map(shape => Item(shape)),
    shift,
    first_runs,
  }
}

fn Item.new(shape: Shape) -> Item {
  var moves = List<u32>()
  for slot in shape.slots {
    moves.grow_to(slot.offset.source, no_field)
    moves.push(u32(slot.offset.target))
  }

  Item {
    source_size: shape.size.source,
    target_size: shape.size.target,
    starts: shape.starts,
    moves,
  }
}

// Returns none unless the address is null, or is the start of a field. If a record type is
// `wanted`, that field has to be the tag of such a record.
pub inline fn AddressMap.relocate(self, runs: [Run], address: u64, wanted: TypeId?) -> u64? {
  if address == 0 { return 0 }

  offset = try @offset_of(address)
  run = @run_at(runs, offset)
  item = @items[run.shape]
  in_run = offset - run.start.source
  (position, in_item) = (in_run / item.source_size, in_run % item.source_size)
  moved = try item.moves.get(in_item)
  if moved == no_field { return none }
  if wanted is not none and (in_item != 0 or item.starts != wanted) { return none }
  @target_base + u64(run.start.target + position * item.target_size + moved)
}

// In a file of short runs, `relocate` misses the cache twice: for the bucket, and then for its
// runs. Calling these two ahead of it, in this order, lets the misses of many references overlap.
pub inline fn AddressMap.prefetch_bucket(self, address: u64) {
  if @offset_of(address) is some(offset) { @first_runs.prefetch(offset >> @shift) }
}

pub inline fn AddressMap.prefetch_runs(self, runs: [Run], address: u64) {
  bucket = (@offset_of(address) else return) >> @shift
  runs.prefetch(@first_runs[bucket])
  runs.prefetch(@first_runs[bucket + 1])
}

inline fn AddressMap.offset_of(self, address: u64) -> Size? {
  if address < @source_base or address - @source_base >= u64(@source_size) { return none }
  Size(address - @source_base)
}

inline fn AddressMap.run_at(self, runs: [Run], offset: Size) -> Run {
  bucket = offset >> @shift
  (first, last) = (Int(@first_runs[bucket]), Int(@first_runs[bucket + 1]))
  runs[first + runs[first + 1..last + 1].partition_point(run => run.start.source <= offset)]
}
