// A snapshot's runs of like items, and where each starts in both files. That's all that's needed to
// convert any piece of the file by itself.
import ./blocks { Block, Anchor, Packer, Packing, Run, block_size, padded }
import ./pairs { Pair, Point, Side }
import ./plan { Plan }
import ./records { Read }
import ./schema { TypeId, Width }
import ./segments { shape_size }
import ./shapes { Shape, Slot }
import ./tiling {
  Tiling, counted_is_multiple, item_at_is_the_one, item_is_inside, items_never_overlap,
  padding_changes_nothing, runs_are_sorted,
}

part proofs/runs

// The last block has no items, and starts at the end of both files.
pub type Runs {
  pub readonly packing: Packing,
  pub readonly blocks: List<Block>,
  pub readonly records: Int,
  pub readonly tiling: ProofOnly<Tiling>,
  pub readonly reads: ProofOnly<List<Read>>,  // What finding them read of the file.
}
  claim @tiling.is_sound() and @tiling.start_of(0) == Point {}
  claim stand_for(@blocks, @packing, @tiling)

pub spec fn stand_for(blocks: [Block], packing: Packing, tiling: Tiling) -> Bool {
  tiling.runs.size == (blocks.size - 1) * block_size and every position, block in blocks {
    block.start.point() == tiling.start_of(position * block_size) and every lane in 0..block_size {
      block.holds(lane, packing, tiling.runs.get(position * block_size + lane)
        else Anchor { start: tiling.end, shape: 0 })
    }
  }
}

// `found` is what the packer's runs stand for.
pub fn Runs.new(
  take packer: Packer,
  end: Pair,
  records: Int,
  found: ProofOnly<Tiling>,
  reads: ProofOnly<List<Read>>,
) -> Runs {
  proved require found.runs == packer.runs and found.end == end.point()
  proved require found.is_sound() and found.start_of(0) == Point {}
  claim result.size() == end and result.records == records and result.reads == reads
  claim result.tiling.shapes == found.shapes
  claim every item: Anchor { result.tiling.has(item) == found.has(item) }

  packing = packer.packing
  var blocks = packer.finish()
  blocks.push(Block { start: end })
  proof padding_changes_nothing(found)
  Runs {
    packing,
    blocks,
    records,
    tiling: proof_only(Tiling { ..found, runs: padded(found.runs) }),
    reads,
  }
}

pub fn Runs.size(self) -> Pair { @blocks[@blocks.size - 1].start }

// This includes the empty runs that fill up some blocks.
pub fn Runs.count(self) -> Size { @blocks.size * block_size }

pub inline fn Runs.at(self, position: Size) -> Run {
  claim result.start.point() == @tiling.start_of(position)
  claim if @tiling.runs.get(position) is some(run) { result.shape == run.shape }

  @blocks[position / block_size].run(position % block_size, @packing)
}

// A stretch of whole items, which begins somewhere in the run `first_run` and ends in `last_run`.
pub data Piece { first_run: Size, last_run: Size, start: Pair, end: Pair }

pub fn Runs.whole(self) -> Piece {
  claim result.start == Pair {} and result.end == @size()

  Piece {
    first_run: @last_run_within(Pair {}, 0),
    last_run: @count() - 1,
    start: Pair {},
    end: @size(),
  }
}

// Whether a point is the start of a run, or of one of its items.
pub fn Runs.is_boundary(self, plan: Plan, position: Size, point: Pair) -> Bool {
  claim if result and @tiling.shapes == plan.shapes { @tiling.is_boundary(position, point.point()) }

  run = @at(position)
  if point == run.start { return true }
  if not run.start.source < point.source < @at(position + 1).start.source { return false }

  size = plan.shapes[run.shape].size
  count = (point.source - run.start.source) / size.source
  point == run.start.plus(size.times(count))
}

// Cuts a piece into ones of at most `max_size` bytes in each file, or of one item if that's larger.
pub fn Runs.cut(self, plan: Plan, whole: Piece, max_size: Size) -> List<Piece> {
  // The pieces follow one another, from its start to its end.
  claim lead_to(result, whole.start, whole.end)

  var pieces = List<Piece>(), start = whole.start, first_run = whole.first_run
  while start != whole.end {
    invariant lead_to(pieces, whole.start, start)

    room = max(max_size, plan.shapes[@at(first_run).shape].size.larger())
    limit = start.plus(Pair { source: room, target: room }.capped_at(whole.end.minus(start)))
    last_run = @last_run_within(limit, first_run)
    last = @at(last_run)
    (size, left) = (plan.shapes[last.shape].size, limit.minus(last.start))
    end = last.start.plus(size.times(min(left.source / size.source, left.target / size.target)))
    pieces.push(Piece { first_run, last_run, start, end })
    (start, first_run) = (end, last_run)
  }

  pieces
}

pub spec fn lead_to(pieces: [Piece], start: Pair, end: Pair) -> Bool {
  (pieces.last()?.end else start) == end and every i, piece in pieces {
    piece.start == if i == 0 { start } else { pieces[i - 1].end }
  }
}

// The search starts from an earlier run, since the answer is usually near it.
fn Runs.last_run_within(self, limit: Pair, earlier: Size) -> Size {
  claim result + 1 >= @count()
    or @tiling.start_of(result + 1).source > limit.source
    or @tiling.start_of(result + 1).target > limit.target

  first = earlier / block_size
  var span = 1
  while @blocks.get(first + span) is some(block) and block.start.is_within(limit) { span *= 2 }

  within = @blocks[first..].first_items(span).partition_point(block => block.start.is_within(limit))
  var position = (first + within - 1) * block_size
  while position + 1 < @count() and @at(position + 1).start.is_within(limit) { position += 1 }
  position
}

// Where a scalar field is in both files. If it's a record's tag, `starts` is that record's type.
pub data Place { offset: Pair, starts: TypeId? }

pub spec fn Place.is_slot(self, item: Anchor, shape: Shape, slot: Slot) -> Bool {
  @offset.point() == item.start.plus(slot.offset.point())
    and @starts == if slot.offset.source == 0 { shape.starts } else { none }
}

pub spec fn is_field(tiling: Tiling, place: Place) -> Bool {
  opaque
  item = tiling.item_at(place.offset.source) else return false
  shape = tiling.shapes.get(item.shape) else return false
  any slot in shape.slots { place.is_slot(item, shape, slot) }
}

// Returns the field that starts at an offset in one of the files.
pub fn Runs.place_at(self, plan: Plan, side: Side, offset: Size) -> Place? {
  proved require @tiling.shapes == plan.shapes
  claim every place: Place {
    (result == place) == (is_field(@tiling, place) and place.offset.on(side) == offset)
  }

  if offset >= @size().on(side) {
    proof fields_are_inside(@tiling, plan.source.width)
    return none
  }

  limit = match side {
    :source => Pair { ..@size(), source: offset }
    :target => Pair { ..@size(), target: offset }
  }

  position = @last_run_within(limit, 0)
  run = @at(position)
  shape = plan.shapes[run.shape]
  in_run: Size = offset - run.start.on(side)
  item = run.start.plus(shape.size.times(in_run / shape.size.on(side)))
  spec anchor = Anchor { start: item.point(), shape: run.shape }
  proof runs_are_sorted(@tiling, position + 1, @count())
  proof offset_is_in_item(@tiling, plan.source.width, position, side, offset, anchor)
  proof fields_are_slots(@tiling, plan.source.width, anchor, side, offset)
  slot = try shape.slots.first_where(each => each.offset.on(side) == offset - item.on(side))
  Place {
    offset: item.plus(slot.offset),
    starts: if slot.offset.source == 0 { shape.starts } else { none },
  }
}

// `number` counts from 1, and `offset` is where the record starts in the source.
pub data Record { number: Int, offset: Size, id: TypeId }

// Returns the record that a byte of the source belongs to. It's slow, and meant for messages.
pub fn Runs.record_at(self, plan: Plan, offset: Size) -> Record {
  require offset < @size().source

  var record = Record { number: 0, offset: 0, id: 0 }
  for position in 0..@count() - 1 {
    (run, end) = (@at(position), @at(position + 1).start.source)
    if run.start.source > offset { break }
    if run.start.source == end { continue }
    shape = plan.shapes[run.shape]
    id = shape.starts else continue
    earlier = (min(offset, end - 1) - run.start.source) / shape.size.source
    start = run.start.source + earlier * shape.size.source
    record = Record { number: record.number + earlier + 1, offset: start, id }
  }

  record
}

pub proof fn blocks_are_sorted(runs: Runs) {
  claim every j in 0..runs.blocks.size {
    every i in 0..j { runs.blocks[i].start.source <= runs.blocks[j].start.source }
  } by {
    runs_are_sorted(runs.tiling, i * block_size, j * block_size)
  }
}
