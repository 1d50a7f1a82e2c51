// A record is a list of segments, each of which is some items of one shape. They have to add up to
// the size that the layouts give it.
import ./layout { Layout }
import ./pairs { Pair, Point }
import ./schema { Schema, TypeId }
import ./shapes { Shape, ShapeId }

pub data Segment { shape: ShapeId, count: Size }

// A record type that ends in a counted array, and a length of that array.
pub data Form { id: TypeId, items: Size }

pub data FlatRecord { size: Pair, segments: List<Segment> }

// A counted array has no items here.
pub fn type_size(id: TypeId, source: Layout, target: Layout) -> Pair {
  Pair { source: source.size_of(id), target: target.size_of(id) }
}

// Returns none if it's larger than any file.
pub fn Form.size_in(self, schema: Schema, source: Layout, target: Layout) -> Pair? {
  Pair {
    source: try source.size_with(schema, @id, @items),
    target: try target.size_with(schema, @id, @items),
  }
}

// Returns the size of some segments, which lie one after another.
pub spec fn total_size(shapes: [Shape], segments: [Segment]) -> Point {
  last = segments.last() else return Point {}
  total_size(shapes, segments[..segments.size - 1])
    .after(last.count, shape_size(shapes, last.shape))
}

pub spec fn shape_size(shapes: [Shape], shape: Int) -> Pair { shapes.get(shape)?.size else Pair {} }

// Whether the segments begin with a single item, and add up to a record's size.
pub spec fn make_record(shapes: [Shape], segments: [Segment], size: Pair) -> Bool {
  segments.size > 0
    and segments[0].count == 1
    and size.source > 0
    and total_size(shapes, segments) == size.point()
    and every segment in segments { segment.shape < shapes.size }
}

pub fn check_record(shapes: [Shape], segments: [Segment], size: Pair) -> Bool {
  claim if result { make_record(shapes, segments, size) }

  var end = Pair {}
  for i, segment in segments {
    invariant end.point() == total_size(shapes, segments[..i])

    end = end.plus(shapes[segment.shape].size.times(segment.count))
  }

  segments.first()?.count == 1 and size.source > 0 and end == size
}
