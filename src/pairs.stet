// Arithmetic on sizes and offsets, which is done for both files at once.

// A size or an offset, in the file that's read and in the file that's written.
pub data Pair { source: Size = 0, target: Size = 0 }

pub fn Pair.plus(self, other: Pair) -> Pair {
  Pair { source: @source + other.source, target: @target + other.target }
}

pub fn Pair.minus(self, other: Pair) -> Pair {
  Pair { source: @source - other.source, target: @target - other.target }
}

pub fn Pair.times(self, count: Size) -> Pair {
  Pair { source: @source * count, target: @target * count }
}

pub fn Pair.is_within(self, limit: Pair) -> Bool {
  @source <= limit.source and @target <= limit.target
}

pub fn Pair.capped_at(self, limit: Pair) -> Pair {
  Pair { source: min(@source, limit.source), target: min(@target, limit.target) }
}

pub fn Pair.larger(self) -> Size { max(@source, @target) }

// The file that's read, or the one that's written.
pub type Side = source | target

pub fn Pair.on(self, side: Side) -> Size {
  if side is :source { @source } else { @target }
}

// A Pair for proofs, whose numbers have no limits.
pub spec data Point { source: Int = 0, target: Int = 0 }

pub spec fn Pair.point(self) -> Point { Point { source: @source, target: @target } }

pub spec fn Point.on(self, side: Side) -> Int {
  if side is :source { @source } else { @target }
}

pub spec fn Point.moved(self, distance: Int) -> Point {
  Point { source: @source, target: @target + distance }
}

pub spec fn Point.plus(self, other: Point) -> Point {
  Point { source: @source + other.source, target: @target + other.target }
}

pub spec fn Point.minus(self, other: Point) -> Point {
  Point { source: @source - other.source, target: @target - other.target }
}

// Returns where `count` items of a size end, if they start here.
pub spec fn Point.after(self, count: Int, size: Pair) -> Point {
  Point { source: @source + count * size.source, target: @target + count * size.target }
}
