// The second pass over a snapshot, which converts it a piece at a time. The pieces don't depend on
// each other, so they can be converted on all cores.
import ./addresses { AddressMap, Batch, Reference, Wanted, store }
import ./blocks { Anchor }
import ./longs { RangeCheck, all_fit, fits }
import ./markers { Markers, Reading }
import ./model { ModelPiece, byte_of, model_of }
import ./pairs { Pair, Point }
import ./plan { Plan }
import ./refusal { Problem, Refusal }
import ./runs { Piece, Runs }
import ./schema { Field, Width }
import ./shapes { Shape, Slot, are_laid_out }
import ./shuffle { Shuffle, is_shuffled, vector_size }
import ./tiling { boundaries_are_items_apart, counted_is_multiple, is_multiple, multiples_add }

part proofs/conversion

// Items are converted in groups of as many as fit in this many bytes, so that small ones share
// vectors and loops.
const group_size = 1024

// Where a reference is, from the start of its group.
data Link { source: u32, target: u32, wanted: Wanted }

// What has to be done to a group of items of one shape.
type Recipe { group_size: Pair, shuffle: Shuffle, range_check: RangeCheck, links: List<Link> }

pub type Conversion {
  pub readonly plan: read Plan,
  pub readonly runs: read Runs,
  addresses: AddressMap,
  markers: Markers,
  recipes: List<Recipe>,  // This is indexed by ShapeId.
}
  claim @addresses.model == model_of(@plan, @runs.tiling) and @runs.tiling.shapes == @plan.shapes
  claim @markers.model == @addresses.model
  claim @recipes.size == @plan.shapes.size
  claim every id, shape in @plan.shapes { @recipes[id].is_for(shape, @plan.source.width) }

pub fn Conversion.new(plan: Plan, runs: Runs) -> Conversion {
  proved require runs.tiling.shapes == plan.shapes

  recipes = plan.shapes.map(shape => Recipe(shape, plan.source.width))
  Conversion {
    plan,
    runs,
    addresses: AddressMap(plan, runs),
    markers: Markers(plan, runs),
    recipes,
  }
}

fn Recipe.new(shape: Shape, from: Width) -> Recipe {
  proved require shape.is_sound(from)
  claim result.is_for(shape, from)

  items = max(group_size / shape.size.larger(), 1)
  slots = shape.repeated(items)
  var links = List<Link>()
  for i, slot in slots {
    invariant are_links_for(links, slots[..i])

    if slot.scalar is not :ref { continue }
    (source, target) = (u32(slot.offset.source), u32(slot.offset.target))
    links.push(Link { source, target, wanted: Wanted(slot.points_to) })
  }

  size = shape.size.times(items)
  proof counted_is_multiple(items, shape.size)
  proof index_splits(items, 0, shape.size.source)
  Recipe {
    group_size: size,
    shuffle: Shuffle(slots, from, size.target),
    range_check: RangeCheck(if from is :wide { slots[..] } else { [] }),
    links,
  }
}

// Memory that's used for one piece after another. The target's first `size` bytes are the output.
pub type Workspace {
  source: List<u8> = [],
  target: List<u8> = [],
  size: Size = 0,
  batch: Batch = Batch(),
}
  claim @size <= @target.size

// It has room for this much of each file to begin with, and grows if it has to.
pub fn Workspace.new(room: Pair = Pair {}) -> Workspace {
  var space = Workspace {}
  space.source.reserve(room.source + vector_size)
  space.target.reserve(room.target + vector_size)
  space
}

pub fn Workspace.output(self) -> [u8] { @target[..@size] }
pub fn Workspace.clear(edit self) { @size = 0 }

// Adds a piece of the target to the workspace's output, or fails with the first field in it that
// can't be converted. `read` has to fill its buffer with the source's bytes from an offset.
pub fn Conversion.add_piece<E>(
  self,
  piece: Piece,
  edit space: Workspace,
  read: fn(Size, edit [u8]) fails E,
) {
  require @runs.is_boundary(@plan, piece.first_run, piece.start)
  require @runs.is_boundary(@plan, piece.last_run, piece.end)

  // The output that was there is kept, and each new byte is what the plain conversion gives.
  claim if succeeds {
    space.size == old space.size + piece.end.target - piece.start.target
      and space.output()[..old space.size] == (old space).output()
      and @is_output(piece, space.source, space.output()[old space.size..])
  }

  size = piece.end.minus(piece.start)
  space.source.grow_to(size.source + vector_size, 0)
  space.target.grow_to(space.size + size.target + vector_size, 0)
  read(piece.start.source, edit space.source[..size.source])
  if not @convert(piece, space.source, edit space.target[space.size..], edit space.batch) {
    at = @first_bad_field(piece, space.source)
    fail @refusal(piece.start.source + at, space.source[at..])
  }

  space.size += size.target
}

// The source may have more bytes after the piece's, which don't count.
spec fn Conversion.model_piece(self, piece: Piece, source: [u8]) -> ModelPiece {
  size = min(max(piece.end.source - piece.start.source, 0), source.size)
  ModelPiece { model: @addresses.model, start: piece.start.point(), source: source[..size] }
}

spec fn Conversion.is_output(self, piece: Piece, source: [u8], target: [u8]) -> Bool {
  every at in 0..piece.end.target - piece.start.target {
    at < target.size and @model_piece(piece, source).gives(at, target[at])
  }
}

// Returns false if any field can't be converted.
simd fn Conversion.convert(
  self,
  piece: Piece,
  source: [u8],
  edit target: [u8],
  edit batch: Batch,
) -> Bool {
  proved require @can_hold(piece, source)
  claim if result { @is_output(piece, source, target) }

  // Each case gets its own loops, so a schema with no markers spends no time on them.
  batch.clear()
  match (@plan.source.width, not @markers.is_empty()) {
    (:narrow, false) => @convert_from(:narrow, false, piece, source, edit target, edit batch)
    (:narrow, true) => @convert_from(:narrow, true, piece, source, edit target, edit batch)
    (:wide, false) => @convert_from(:wide, false, piece, source, edit target, edit batch)
    (:wide, true) => @convert_from(:wide, true, piece, source, edit target, edit batch)
  }
}

inline fn Conversion.convert_from(
  self,
  width: Width,
  has_markers: Bool,
  piece: Piece,
  source: [u8],
  edit target: [u8],
  edit batch: Batch,
) -> Bool {
  proved require @can_hold(piece, source)
    and width == @plan.source.width
    and batch.references.is_empty()
  proved require has_markers or @addresses.model.markers.is_empty()
  claim if result { @is_output(piece, source, target) }

  spec modeled = @model_piece(piece, source)
  spec tiling = @runs.tiling
  var position = piece.first_run, at = Pair {}
  while at.target < piece.end.target - piece.start.target {
    // Each byte so far is right or waits in the batch, and `at` is between two items.
    invariant is_under_way(modeled, target, batch.references, at.target)
    invariant modeled.start.plus(at.point()) == piece.end.point()
      or tiling.is_boundary(position, modeled.start.plus(at.point()))

    proof boundaries_are_items_apart(
      tiling,
      position,
      modeled.start.plus(at.point()),
      piece.last_run,
      piece.end.point(),
    )
    spec run = position
    recipe = @recipes[@runs.at(position).shape]
    position += 1
    end = @runs.at(position).start.capped_at(piece.end).minus(piece.start)
    while at.target < end.target {
      invariant are_items(modeled, run, at.point(), end.point())

      size = recipe.group_size.capped_at(end.minus(at))
      proof group_is_items(modeled, run, recipe, at.point(), end.point(), size)
      if not @convert_group(
        width,
        has_markers,
        recipe,
        source,
        at,
        size,
        edit target,
        edit batch,
        proof_only(modeled),
      ) {
        return false
      }

      at = at.plus(size)
    }

    proof no_items_are_left(modeled, run, at.point(), end.point())
  }

  @addresses.relocate_all(edit batch, edit target)
}

// Converts the items in `size` bytes from `at`, apart from the references that it leaves in the
// batch.
inline fn Conversion.convert_group(
  self,
  width: Width,
  has_markers: Bool,
  recipe: Recipe,
  source: [u8],
  at: Pair,
  size: Pair,
  edit target: [u8],
  edit batch: Batch,
  modeled: ProofOnly<ModelPiece>,
) -> Bool {
  proved require modeled.model == @addresses.model and width == modeled.model.from
  proved require has_markers or modeled.model.markers.is_empty()
  proved require modeled.source.size < source.size
    and modeled.source == source[..modeled.source.size]
  proved require is_group(modeled, recipe, at.point(), size)
    and is_under_way(modeled, target, batch.references, at.target)
  claim if result {
    is_under_way(modeled, target, batch.references, at.target + size.target)
  }

  group = source[at.source..]
  recipe.shuffle.run(group, edit target[at.target..], size.target)
  if width is :wide and not recipe.range_check.passes(group, size.source) { return false }

  // A null is left as the shuffle made it.
  proof shuffle_leaves_references(modeled, recipe, group, at.point(), size, target[at.target..])
  for i, link in recipe.links {
    invariant at.target + size.target <= target.size and are_fit(modeled, batch.references)
    invariant every byte in 0..at.target + size.target {
      is_in_hand(modeled, batch.references, byte, target[byte])
        or any j in i..recipe.links.size { recipe.links[j].awaits(modeled, at.point(), size, byte) }
    }

    if link.source >= size.source { break }
    if batch.is_full() and not @addresses.relocate_all(edit batch, edit target) { return false }
    address = load(group, link.source, width)
    proof link_is_fit(modeled, recipe, at.point(), size, link)
    prove link.reference(modeled, at.point()).address == address
    reading: Reading = if has_markers { @markers.read(address, link.wanted) } else { :address }
    match reading {
      :address => {
        @addresses.prefetch(address)
        batch.add(address, at.target + link.target, link.wanted)
      }
      :marker(bits) => store(edit target, at.target + link.target, bits, width.other())
      :ambiguous => return false
    }
  }

  true
}

// Goes through a piece that couldn't be converted, a field at a time, and returns the offset in it
// of the first that's at fault.
fn Conversion.first_bad_field(self, piece: Piece, source: [u8]) -> Size {
  var position = piece.first_run, item = piece.start.source
  loop {
    while @runs.at(position + 1).start.source <= item { position += 1 }
    shape = @plan.shapes[@runs.at(position).shape]
    for slot in shape.slots {
      at = item - piece.start.source + slot.offset.source
      if not @can_convert(slot, source[at..]) { return at }
    }

    item += shape.size.source
    if item == piece.end.source { panic("the piece has a bad field") }
  }
}

fn Conversion.can_convert(self, slot: Slot, value: [u8]) -> Bool {
  width = @plan.source.width
  match slot.scalar {
    :ref => match @markers.read(load(value, 0, width), Wanted(slot.points_to)) {
      :address => @addresses.relocate(load(value, 0, width), slot.points_to) is not none
      :marker(_) => true
      :ambiguous => false
    }
    :long | :ulong => fits(slot.scalar, load(value, 0, width)) or width is :narrow
    else => true
  }
}

inline fn load(bytes: [u8], at: Size, width: Width) -> u64 {
  if width is :narrow { bytes.load_le32(at) } else { bytes.load_le64(at) }
}

// Explains what's wrong with the field at an offset in the source. `value` starts with its bytes.
fn Conversion.refusal(self, offset: Size, value: [u8]) -> Refusal {
  record = @runs.record_at(@plan, offset)
  (path, field) = @plan.source.path_to(@plan.schema, record.id, offset - record.offset)
  bits = load(value, 0, @plan.source.width)
  problem: Problem = match field.element {
    :scalar(:ref) => @reference_problem(path, field, bits)
    :scalar(:long) => :misfit(path, Int.wrap(bits), :long)
    :scalar(:ulong) => :misfit(path, bits, :ulong)
    else => panic("no other field changes its size")
  }

  Refusal { record: record.number, offset: record.offset, problem }
}

fn Conversion.reference_problem(self, path: Text, field: Field, value: u64) -> Problem {
  is_marker = @markers.has(value)
  match @addresses.relocate(value, @plan.schema.record_wanted_by(field)) {
    some(_) if is_marker => :marker_is_address(path, value)
    some(moved) => :address_becomes_marker(path, value, moved)
    none if is_marker => :marker_becomes_address(path, value)
    none => :stray_reference(path, value, @plan.source.width, field.points_to)
  }
}
