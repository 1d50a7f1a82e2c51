// What each change to a list of runs does to its items.
part of tiling

pub proof fn counted_is_multiple(count: Int, size: Pair) {
  require count >= 0, size.source > 0
  claim is_multiple(Point {}.after(count, size), size)
}

// Two multiples of a size differ by whole items, and are in the same order in both files.
pub proof fn multiples_add(a: Point, b: Point, size: Pair) {
  require is_multiple(a, size), is_multiple(b, size)
  claim is_multiple(a.plus(b), size) and a.source >= 0 and a.target >= 0
  claim is_multiple(b.minus(a), size) == (a.source <= b.source)
  claim a.source >= b.source
    or (a.source + size.source <= b.source and a.target + size.target <= b.target)
  claim (a.source == b.source) == (a == b)

  spec m = a.source / size.source
  spec n = b.source / size.source
  counted_is_multiple(m + n, size)
  if m <= n { counted_is_multiple(n - m, size) }
}

// The empty runs that fill up a block add no items.
pub proof fn padding_changes_nothing(before: Tiling) {
  require before.is_sound()

  spec after = Tiling { ..before, runs: padded(before.runs) }
  claim after.is_sound() and after.start_of(0) == before.start_of(0)
  claim every item: Anchor { after.has(item) == before.has(item) }

  if before.runs.size > 0 {
    repeats_change_nothing(before, after.runs.size - before.runs.size)
  }
}

proof fn repeats_change_nothing(before: Tiling, count: Int) {
  require before.is_sound(), before.runs.size > 0, count >= 0

  spec last = before.runs[before.runs.size - 1]
  spec after = Tiling { ..before, runs: before.runs + range_list(0, count).map(_ => last) }
  claim after.is_sound()
  claim every item: Anchor { after.has(item) == before.has(item) }

  prove after.runs[after.runs.size - 1] == last and after.start_of(after.runs.size) == before.end
}

proof fn joined_has_both(first: Tiling, second: Tiling) {
  require first.is_sound(), second.is_sound(), first.shapes == second.shapes
  require first.end == second.start_of(0)

  spec both = Tiling { ..second, runs: first.runs + second.runs }
  claim both.is_sound()
  claim every item: Anchor { both.has(item) == (first.has(item) or second.has(item)) }
}

// `after` has the items of `before`, and then more of one shape.
pub spec fn Tiling.adds_to(self, before: Tiling, shape: Int) -> Bool {
  @is_sound() and @start_of(0) == before.start_of(0) and every item: Anchor {
    @has(item)
      == (before.has(item) or is_among(@shapes, item, Anchor { start: before.end, shape }, @end))
  }
}

// What `Packer.add` does to the items.
pub proof fn adding_a_run(before: Tiling, after: Tiling, shape: Int, count: Int) {
  spec size = shape_size(before.shapes, shape)
  spec run = Anchor { start: before.end, shape }
  claim if before.is_sound()
      and after.shapes == before.shapes
      and adds_run(before.runs, after.runs, run)
      and count >= 0
      and size.source > 0
      and after.end == before.end.after(count, size) {
    after.adds_to(before, shape)
  }

  if not (before.is_sound()
      and after.shapes == before.shapes
      and adds_run(before.runs, after.runs, run)
      and count >= 0
      and size.source > 0
      and after.end == before.end.after(count, size)) {
    return
  }

  if before.runs.last()?.shape == shape {
    lengthening_a_run(before, after.end)
    return
  }

  spec added = Tiling { ..after, runs: [run] }
  prove every item: Anchor {
    added.has(item) == is_among(after.shapes, item, run, after.end)
  }

  if after.runs == before.runs + [run] {
    joined_has_both(before, added)
  } else {
    padding_changes_nothing(before)
    joined_has_both(Tiling { ..before, runs: padded(before.runs) }, added)
  }
}

proof fn lengthening_a_run(before: Tiling, end: Point) {
  require before.is_sound(), before.runs.size > 0

  spec last = before.runs[before.runs.size - 1]
  spec size = shape_size(before.shapes, last.shape)
  spec after = Tiling { ..before, end }

  require is_multiple(end.minus(before.end), size)

  claim after.adds_to(before, last.shape)

  spec length = before.end.minus(last.start)
  spec next = Anchor { start: before.end, shape: last.shape }
  multiples_add(length, end.minus(before.end), size)
  prove every item: Anchor {
    is_among(before.shapes, item, last, end)
      == (is_among(before.shapes, item, last, before.end)
        or is_among(before.shapes, item, next, end))
  } by {
    if is_multiple(item.start.minus(last.start), size) {
      multiples_add(length, item.start.minus(last.start), size)
    }

    if is_multiple(item.start.minus(before.end), size) {
      multiples_add(item.start.minus(before.end), length, size)
    }
  }
}

// What `Packer.append` does to the items.
pub proof fn appending_runs(before: Tiling, later: Tiling, after: Tiling, distance: Int) {
  require before.is_sound(),
    later.is_sound(),
    later.shapes == before.shapes,
    after.shapes == before.shapes
  require later.start_of(0).moved(distance) == before.end, after.end == later.end.moved(distance)
  require after.runs
    == if later.runs.is_empty() {
      before.runs
    } else {
      padded(before.runs) + later.runs.map(run => run.moved(distance))
    }

  claim after.is_sound() and after.start_of(0) == before.start_of(0)
  claim every item: Anchor {
    after.has(item) == (before.has(item) or later.has(item.moved(-distance)))
  }

  spec moved = Tiling { ..after, runs: later.runs.map(run => run.moved(distance)) }
  prove every position in 0..later.runs.size {
    moved.runs[position] == later.runs[position].moved(distance)
      and moved.start_of(position + 1) == later.start_of(position + 1).moved(distance)
  }

  prove every item: Anchor {
    if later.has(item.moved(-distance)) { moved.has(item) }
  }

  if later.runs.is_empty() { return }

  padding_changes_nothing(before)
  joined_has_both(Tiling { ..before, runs: padded(before.runs) }, moved)
}

pub proof fn runs_are_sorted(tiling: Tiling, first: Int, later: Int) {
  require tiling.is_sound(), 0 <= first <= later
  decreases later - first
  claim tiling.start_of(first).source <= tiling.start_of(later).source
  claim tiling.start_of(first).target <= tiling.start_of(later).target

  if first == later { return }
  runs_are_sorted(tiling, first, later - 1)
}

// Each byte of the source belongs to just one item.
pub proof fn item_at_is_the_one(tiling: Tiling, item: Anchor, offset: Int) {
  require tiling.is_sound()

  spec size = shape_size(tiling.shapes, item.shape)
  claim (tiling.item_at(offset) == item)
    == (tiling.has(item) and item.start.source <= offset < item.start.source + size.source)

  spec position = tiling.run_at(offset)
  if tiling.item_at(offset) == item {
    spec run = tiling.runs[position]
    counted_is_multiple((offset - run.start.source) / size.source, size)
    return
  }

  prove every own in 0..tiling.runs.size {
    if is_among(tiling.shapes, item, tiling.runs[own], tiling.start_of(own + 1)) {
      not (item.start.source <= offset < item.start.source + size.source)
    }
  } by {
    item_is_inside(tiling, own, item)
    if item.start.source <= offset < item.start.source + size.source {
      if own < position { runs_are_sorted(tiling, own + 1, position) }
      spec distance = item.start.minus(tiling.runs[own].start)
      prove distance == Point {}.after(distance.source / size.source, size)
    }
  }
}

// An item lies inside its run, in both files.
pub proof fn item_is_inside(tiling: Tiling, position: Int, item: Anchor) {
  require tiling.is_sound(), 0 <= position < tiling.runs.size

  spec start = tiling.runs[position].start
  spec end = tiling.start_of(position + 1)
  spec size = shape_size(tiling.shapes, item.shape)

  require is_among(tiling.shapes, item, tiling.runs[position], end)

  claim start.source <= item.start.source and item.start.source + size.source <= end.source
  claim start.target <= item.start.target and item.start.target + size.target <= end.target
}

// From one boundary, there are whole items up to the end of its run or a later boundary, whichever
// comes first.
pub proof fn boundaries_are_items_apart(
  tiling: Tiling,
  position: Int,
  point: Point,
  last: Int,
  stop: Point,
) {
  require tiling.is_sound(), position >= 0, last >= 0, point.target < stop.target
  require tiling.is_boundary(position, point), tiling.is_boundary(last, stop)

  spec next = tiling.start_of(position + 1)
  spec size = shape_size(tiling.shapes, tiling.runs.get(position)?.shape else 0)
  claim position < tiling.runs.size and is_multiple(point.minus(tiling.start_of(position)), size)
  claim (next.source <= stop.source
      and next.target <= stop.target
      and is_multiple(next.minus(point), size))
    or (stop.source <= next.source
      and stop.target <= next.target
      and is_multiple(stop.minus(point), size))

  boundary_is_inside(tiling, last, stop)
  if last < position { runs_are_sorted(tiling, last + 1, position) }
  if position < last { runs_are_sorted(tiling, position + 1, last) }

  spec start = tiling.start_of(position)
  multiples_add(point.minus(start), next.minus(start), size)
  if position == last { multiples_add(point.minus(start), stop.minus(start), size) }
}

proof fn boundary_is_inside(tiling: Tiling, position: Int, point: Point) {
  require tiling.is_sound(), position >= 0, tiling.is_boundary(position, point)

  spec start = tiling.start_of(position)
  spec next = tiling.start_of(position + 1)
  claim start.source <= point.source <= next.source and start.target <= point.target <= next.target
  claim if tiling.runs.get(position) is some(run) {
    is_multiple(point.minus(start), shape_size(tiling.shapes, run.shape))
  }
}

// No two items share a byte of the target.
pub proof fn items_never_overlap(tiling: Tiling, a: Anchor, b: Anchor) {
  require tiling.is_sound(), tiling.has(a), tiling.has(b)

  spec are_apart = a.start.target + shape_size(tiling.shapes, a.shape).target <= b.start.target
    or b.start.target + shape_size(tiling.shapes, b.shape).target <= a.start.target
  claim a == b or are_apart

  prove every i in 0..tiling.runs.size {
    every j in 0..tiling.runs.size {
      if is_among(tiling.shapes, a, tiling.runs[i], tiling.start_of(i + 1))
          and is_among(tiling.shapes, b, tiling.runs[j], tiling.start_of(j + 1)) {
        a == b or are_apart
      }
    }
  } by {
    item_is_inside(tiling, i, a)
    item_is_inside(tiling, j, b)
    if i < j { runs_are_sorted(tiling, i + 1, j) }
    if j < i { runs_are_sorted(tiling, j + 1, i) }
  }
}
