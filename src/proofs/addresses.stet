// What each step of relocation finds, and why the last one gives the model's address.
part of addresses

spec fn kind_for(starts: TypeId?) -> Int {
  if starts is some(id) { id * 2 + 3 } else { 1 }
}

spec fn are_moves_for(moves: [Move], slots: [Slot], starts: TypeId?) -> Bool {
  (every slot in slots {
    moves.get(slot.offset.source) is some(move)
      and move.offset == slot.offset.target
      and move.kind == if slot.offset.source == 0 { kind_for(starts) } else { 1 }
  })
    and (every at, move in moves {
      move.kind == 0 or any slot in slots { slot.offset.source == at }
    })
}

spec fn Item.has_reciprocal(self) -> Bool {
  @source_size > 0 and @reciprocal == ((1 << 64) - 1) / @source_size
}

spec fn Item.is_for(self, shape: Shape) -> Bool {
  @source_size == shape.size.source
    and @target_size == shape.size.target
    and @has_reciprocal()
    and are_moves_for(@moves, shape.slots, shape.starts)
}

// Multiplying by the reciprocal gives the quotient, or one less.
proof fn estimate_is_close(offset: Int, size: Int, reciprocal: Int, estimate: Int) {
  require 0 <= offset <= 1 << 56, 0 < size <= 1 << 56, reciprocal == ((1 << 64) - 1) / size
  require estimate == (offset + 1) * reciprocal / (1 << 64)

  spec rest = offset - estimate * size
  claim 0 <= rest < 2 * size
  claim if rest < size {
    estimate == offset / size and rest == offset % size
  } else {
    estimate + 1 == offset / size and rest - size == offset % size
  }

  spec product = (offset + 1) * reciprocal
  prove (1 << 64) - size <= reciprocal * size < 1 << 64
  mul_monotonic(estimate * (1 << 64), product, size)
  mul_monotonic(product, (estimate + 1) * (1 << 64), size)
}

spec fn AddressMap.capped_offset(self, address: u64) -> Int {
  if 0 <= address - @source_base < @source_size { address - @source_base } else { @source_size }
}

spec fn AddressMap.has_offsets(self, batch: Batch) -> Bool {
  every i in 0..batch.count {
    batch.offsets[i] == batch.addresses[i] - @source_base and batch.offsets[i] < @source_size
  }
}

// The run that an offset is in has this shape, and starts `in_run` bytes before it.
spec fn AddressMap.is_run_for(self, offset: Int, shape: Int, in_run: Int, run_target: Int) -> Bool {
  position = @model.tiling.run_at(offset)
  @model.tiling.is_in_run(position, offset)
    and in_run >= 0
    and @model.tiling.runs[position].shape == shape
    and @model.tiling.runs[position].start == Point { source: offset - in_run, target: run_target }
}

spec fn AddressMap.is_code_for(
  self,
  offset: Int,
  in_block: Int,
  code: u32,
  block_target: Int,
) -> Bool {
  start = @packing.offset_in(code)
  @is_run_for(offset, @packing.shape_in(code), in_block - start.source, block_target + start.target)
}

spec fn AddressMap.has_runs(self, batch: Batch) -> Bool {
  every i in 0..batch.count {
    @is_run_for(
      batch.addresses[i] - @source_base,
      batch.shapes[i],
      batch.in_runs[i],
      batch.run_targets[i],
    )
  }
}

proof fn run_is_in_its_block(map: AddressMap, offset: Int) {
  require 0 <= offset < map.source_size

  spec tiling = map.model.tiling
  spec run = tiling.run_at(offset)
  spec position = run / block_size
  claim tiling.is_in_run(run, offset) and is_in_block(map.blocks, position, offset)
  claim map.blocks[position].holds(run % block_size, map.packing, tiling.runs[run])
  claim map.blocks[position].is_last_started(
    run % block_size,
    offset - map.blocks[position].start.source,
    map.packing,
  )

  prove tiling.is_in_run(run, offset)
  prove every lane in 0..block_size {
    (tiling.runs[position * block_size + lane].start.source <= offset) == (lane <= run % block_size)
  } by {
    if lane <= run % block_size { runs_are_sorted(tiling, position * block_size + lane, run) }
  }
}

proof fn only_inside_is_mapped(model: Model, reference: Reference) {
  require model.tiling.is_sound(), model.tiling.start_of(0) == Point {}
  require reference.address != 0, reference.new_address(model) is not none

  spec offset = reference.address - model.source_base
  claim 0 <= offset < model.tiling.end.source

  spec run = model.tiling.run_at(offset)
  runs_are_sorted(model.tiling, 0, run)
  runs_are_sorted(model.tiling, run + 1, model.tiling.runs.size)
}

proof fn address_is_in_run(
  map: AddressMap,
  reference: Reference,
  id: Int,
  in_run: Int,
  run_target: Int,
) {
  require reference.address != 0, 0 <= id < map.items.size
  require map.is_run_for(reference.address - map.source_base, id, in_run, run_target)

  spec shape = map.model.tiling.shapes[id]
  spec item_target = run_target + in_run / shape.size.source * shape.size.target
  claim if new_offset(shape, in_run % shape.size.source, reference.record) is some(moved) {
    reference.new_address(map.model) == map.target_base + item_target + moved
  } else {
    reference.new_address(map.model) is none
  }
}

proof fn moves_give_offsets(item: Item, shape: Shape, in_item: Int, wanted: Wanted) {
  require item.is_for(shape)
  claim if item.moves.get(in_item) is some(move) and move.kind & wanted.mask == wanted.kind {
    new_offset(shape, in_item, wanted.record) == Int(move.offset)
  } else {
    new_offset(shape, in_item, wanted.record) is none
  }
}

spec fn is_stored_at(before: [u8], after: [u8], start: Int, number: Int, size: Int) -> Bool {
  after.size == before.size and every at in 0..after.size {
    after[at]
      == if start <= at < start + size { byte_of(number, at - start) } else { Int(before[at]) }
  }
}
