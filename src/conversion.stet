// The second pass over a snapshot, which converts it a piece at a time. The pieces don't depend on
// each other, so they can be converted on all cores.
import ./addresses { AddressMap, Reference, Wanted }
import ./plan { Pair, Plan, Shape, Slot }
import ./refusal { Problem, Refusal }
import ./runs { Piece, Runs }
import ./schema { Scalar, Width }
import ./shuffle { Shuffle, vector_size }

// References are relocated this many at a time, while their records are still in the cache.
const batch_size = 512

// Items are converted in groups of as many as fit in this many bytes, so that small ones share
// vectors and loops.
const group_size = 1024

// Where a reference or a long is, from the start of its group.
data Link { source: u32, target: u32, wanted: Wanted }
data Long { source: u32, scalar: Scalar }

// What has to be done to a group of items of one shape. `longs` has those that have to fit in 32
// bits.
data Recipe { group_size: Pair, shuffle: Shuffle, links: List<Link>, longs: List<Long> }

pub type Conversion {
  plan: read Plan,
  runs: read Runs,
  addresses: AddressMap,
  recipes: List<Recipe>,  // This is indexed by ShapeId.
  max_links: Size,        // The most that any group has.
}

pub fn Conversion.new(plan: Plan, runs: Runs) -> Conversion {
  recipes = plan.shapes.map(shape => Recipe(shape, plan.source.width))
  max_links = recipes.map(recipe => recipe.links.size).max() else panic("a schema has a record")
  Conversion { plan, runs, addresses: AddressMap(plan, runs), recipes, max_links }
}

fn Recipe.new(shape: Shape, from: Width) -> Recipe {
  items = max(group_size / shape.size.larger(), 1)
  var slots = List<Slot>(), links = List<Link>(), longs = List<Long>()
  plan.add_copies(edit slots, shape, Pair {}, items)
  for slot in slots {
    (source, target) = (u32(slot.offset.source), u32(slot.offset.target))
    match slot.scalar {
      :ref => links.push(Link { source, target, wanted: Wanted(slot.points_to) })
      :long | :ulong if from is :wide => longs.push(Long { source, scalar: slot.scalar })
      else => {}
    }
  }

  Recipe { group_size: shape.size.times(items), shuffle: Shuffle(slots, from), links, longs }
}

// Returns a piece of the target, or fails with the first field in it that can't be converted.
// `read` has to fill its buffer with the source's bytes from an offset.
pub fn Conversion.piece<E>(self, piece: Piece, read: fn(Size, edit [u8]) fails E) -> List<u8> {
  size = piece.end.minus(piece.start)
  var source = List.filled(size.source + vector_size, u8(0))
  var target = List.filled(size.target + vector_size, u8(0))
  read(piece.start.source, edit source[..size.source])

  if not @convert(piece, source, edit target) {
    at = @first_bad_field(piece, source)
    fail @refusal(piece.start.source + at, source[at..])
  }

  target.truncate(size.target)
  target
}

// Returns false if any field can't be converted.
simd fn Conversion.convert(self, piece: Piece, source: [u8], edit target: [u8]) -> Bool {
  var batch = List.filled(batch_size + @max_links, Reference {}), waiting: Size = 0
  var position = piece.first_run, at = Pair {}
  while at.target < piece.end.target - piece.start.target {
    recipe = @recipes[@runs.at(position).shape]
    position += 1
    end = @runs.at(position).start.capped_at(piece.end).minus(piece.start)
    while at.target < end.target {
      size = recipe.group_size.capped_at(end.minus(at))
      group = source[at.source..]
      recipe.shuffle.run(group, edit target[at.target..], size.target)
      if not recipe.longs_fit(group, size.source) { return false }

      waiting = match @plan.source.width {
        :narrow => recipe.collect(:narrow, group, size.source, at.target, edit batch, waiting)
        :wide => recipe.collect(:wide, group, size.source, at.target, edit batch, waiting)
      }

      if waiting >= batch_size {
        if not @addresses.relocate_all(edit batch[..waiting], edit target) { return false }
        waiting = 0
      }

      at = at.plus(size)
    }
  }

  @addresses.relocate_all(edit batch[..waiting], edit target)
}

// Checks the longs in the first `size` bytes of a group.
inline fn Recipe.longs_fit(self, group: [u8], size: Size) -> Bool {
  for long in @longs {
    if long.source >= size { break }
    if not fits(long.scalar, group.load_le64(long.source)) { return false }
  }

  true
}

// Adds the references in the first `size` bytes of a group to those that are waiting in the batch,
// and returns the new count. A null is left out, since the shuffle has already made it null.
inline fn Recipe.collect(
  self,
  width: Width,
  group: [u8],
  size: Size,
  target_start: Size,
  edit batch: [Reference],
  waiting: Size,
) -> Size {
  var count: Int = waiting
  for link in @links {
    if link.source >= size { break }
    address = load(group, link.source, width)
    edit reference = batch[count]
    reference.address = address
    reference.at = target_start + link.target
    reference.wanted = link.wanted
    count += Int(address != 0)  // A branch here would often be mispredicted.
  }

  count
}

// Whether a 64-bit long or ulong with these bits has the same value in 32 bits.
inline fn fits(scalar: Scalar, bits: u64) -> Bool {
  claim if scalar is :long { result == (-(1 << 31) <= Int.wrap(bits) < 1 << 31) }
  claim if scalar is :ulong { result == (bits < 1 << 32) }

  // Nothing that's accepted is changed by dropping its upper half, and nothing else is refused.
  claim if scalar is :long { result == (Int(i32.wrap(bits)) == Int.wrap(bits)) }
  claim if scalar is :ulong { result == (u64(u32.wrap(bits)) == bits) }

  bias: u64 = if scalar is :long { 1 << 31 } else { 0 }
  (bits +% bias) >> 32 == 0
}

// Goes through a piece that couldn't be converted, a field at a time, and returns the offset in it
// of the first that's at fault.
fn Conversion.first_bad_field(self, piece: Piece, source: [u8]) -> Size {
  var position = piece.first_run, item = piece.start.source
  loop {
    while @runs.at(position + 1).start.source <= item { position += 1 }
    shape = @plan.shapes[@runs.at(position).shape]
    for slot in shape.slots {
      at = item - piece.start.source + slot.offset.source
      if not @can_convert(slot, source[at..]) { return at }
    }

    item += shape.size.source
    if item == piece.end.source { panic("the piece has a bad field") }
  }
}

fn Conversion.can_convert(self, slot: Slot, value: [u8]) -> Bool {
  width = @plan.source.width
  match slot.scalar {
    :ref => @addresses.relocate(load(value, 0, width), slot.points_to) is not none
    :long | :ulong => fits(slot.scalar, load(value, 0, width)) or width is :narrow
    else => true
  }
}

inline fn load(bytes: [u8], at: Size, width: Width) -> u64 {
  if width is :narrow { bytes.load_le32(at) } else { bytes.load_le64(at) }
}

// Explains what's wrong with the field at an offset in the source. `value` starts with its bytes.
fn Conversion.refusal(self, offset: Size, value: [u8]) -> Refusal {
  record = @runs.record_at(@plan, offset)
  (path, field) = @plan.source.field_at(@plan.schema, record.id, offset - record.offset)
  bits = load(value, 0, @plan.source.width)
  problem: Problem = match field.element {
    :scalar(:ref) => :stray_reference(path, bits, field.points_to)
    :scalar(:long) => :misfit(path, Int.wrap(bits), :long)
    :scalar(:ulong) => :misfit(path, bits, :ulong)
    else => panic("no other field changes its size")
  }

  Refusal { record: record.number, offset: record.offset, problem }
}
