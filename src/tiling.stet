// What a list of runs means: the items that it stands for. This is only for proofs.
import ./blocks { Anchor, adds_run, padded }
import ./pairs { Pair, Point }
import ./segments { shape_size }
import ./shapes { Shape }

part proofs/tiling

// Whether a distance is that of a whole number of items, in both files.
pub spec fn is_multiple(distance: Point, size: Pair) -> Bool {
  opaque
  size.source > 0
    and distance.source >= 0
    and distance == Point {}.after(distance.source / size.source, size)
}

// Whether an item is one of those from `first` up to `end`.
pub spec fn is_among(shapes: [Shape], item: Anchor, first: Anchor, end: Point) -> Bool {
  item.shape == first.shape
    and item.start.source < end.source
    and is_multiple(item.start.minus(first.start), shape_size(shapes, first.shape))
}

pub spec data Tiling { shapes: List<Shape>, runs: List<Anchor>, end: Point }

// Returns where a run starts, which is the end if there's no such run.
pub spec fn Tiling.start_of(self, position: Int) -> Point {
  if 0 <= position < @runs.size { @runs[position].start } else { @end }
}

// Each run is a whole number of its items.
pub spec fn Tiling.is_sound(self) -> Bool {
  opaque
  every position, run in @runs {
    is_multiple(@start_of(position + 1).minus(run.start), shape_size(@shapes, run.shape))
  }
}

pub spec fn Tiling.has(self, item: Anchor) -> Bool {
  opaque
  any position in 0..@runs.size {
    is_among(@shapes, item, @runs[position], @start_of(position + 1))
  }
}

pub spec fn Tiling.is_in_run(self, position: Int, offset: Int) -> Bool {
  0 <= position < @runs.size
    and @start_of(position).source <= offset < @start_of(position + 1).source
}

// Returns the last run that starts at or before an offset in the source.
pub spec fn Tiling.run_at(self, offset: Int) -> Int {
  claim if @start_of(0).source <= offset < @end.source { @is_in_run(result, offset) }

  @runs.find_last_where(run => run.start.source <= offset) else 0
}

// Returns the item that a byte of the source belongs to.
pub spec fn Tiling.item_at(self, offset: Int) -> Anchor? {
  position = @run_at(offset)
  if not @is_in_run(position, offset) { return none }
  run = @runs[position]
  size = shape_size(@shapes, run.shape)
  Anchor {
    start: run.start.after((offset - run.start.source) / max(size.source, 1), size),
    shape: run.shape,
  }
}

// Whether a point is the start of a run, or of one of its items.
pub spec fn Tiling.is_boundary(self, position: Int, point: Point) -> Bool {
  point == @start_of(position)
    or (@runs.get(position) is some(run)
      and is_among(
        @shapes,
        Anchor { start: point, shape: run.shape },
        run,
        @start_of(position + 1),
      ))
}
