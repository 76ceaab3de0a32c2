// Shorelines have whole coordinates, so whether a line touches one is decided exactly.

// The map's units. x runs east, and y runs south.
pub type Coordinate = Int where -10_000 <= it <= 10_000
pub data Point { x: Coordinate, y: Coordinate }
pub data Segment { from: Point, to: Point }

// A closed loop, whose last corner joins its first.
pub data Outline { corners: List<Point> }

// This is positive on one side of the segment's line, negative on the other, and zero on it.
fn Segment.side_of(self, point: Point) -> Int {
  (@to.x - @from.x) * (point.y - @from.y) - (@to.y - @from.y) * (point.x - @from.x)
}

fn Segment.has_on_one_side(self, other: Segment) -> Bool {
  (first, second) = (@side_of(other.from), @side_of(other.to))
  (first > 0 and second > 0) or (first < 0 and second < 0)
}

// Two segments along the same line count as touching, which errs on the safe side.
pub fn Segment.avoids(self, other: Segment) -> Bool {
  @has_on_one_side(other) or other.has_on_one_side(self)
}

pub fn Outline.edge(self, index: Int) -> Segment {
  require 0 <= index < @corners.size
  claim result.from == @corners[index] and result.to == @corners[(index + 1) % @corners.size]

  next = if index + 1 == @corners.size { 0 } else { index + 1 }
  Segment { from: @corners[index], to: @corners[next] }
}

pub fn Outline.avoids(self, line: Segment) -> Bool {
  claim result == every index in 0..@corners.size { line.avoids(@edge(index)) }

  for index in 0..@corners.size {
    if not line.avoids(@edge(index)) { return false }
  }

  true
}

// A point is inside if a line due east from it crosses the outline an odd number of times.
pub fn Outline.contains(self, point: Point) -> Bool {
  claim result == is_crossed_oddly(self, point, @corners.size)

  var is_inside = false
  for index in 0..@corners.size {
    edge = @edge(index)
    spans = (edge.from.y > point.y) != (edge.to.y > point.y)
    if spans and (edge.side_of(point) > 0) == (edge.to.y > edge.from.y) {
      is_inside = not is_inside
    }
  }

  is_inside
}

// Whether the point s/n of the way along a is also the point t/n of the way along b.
spec fn meet(a: Segment, b: Segment, s: Int, t: Int, n: Int) -> Bool {
  a.from.x * n + (a.to.x - a.from.x) * s == b.from.x * n + (b.to.x - b.from.x) * t
    and a.from.y * n + (a.to.y - a.from.y) * s == b.from.y * n + (b.to.y - b.from.y) * t
}

pub proof fn segments_that_avoid_share_no_point(a: Segment, b: Segment, s: Int, t: Int, n: Int) {
  require n > 0 and 0 <= s <= n and 0 <= t <= n
  claim if a.avoids(b) { not meet(a, b, s, t, n) }

  if meet(a, b, s, t, n) {
    // Neither segment can have the other wholly on one side of it.
    meeting_straddles(a, b, s, t, n)
    meeting_straddles(b, a, t, s, n)
  }
}

proof fn meeting_straddles(a: Segment, b: Segment, s: Int, t: Int, n: Int) {
  require n > 0 and 0 <= t <= n and meet(a, b, s, t, n)
  claim not a.has_on_one_side(b)

  // The shared point is on a's line, and its side is a weighted mean of the sides of b's ends.
  prove a.side_of(b.from) * (n - t) + a.side_of(b.to) * t == 0
}

// Whether a line due east from the point crosses the edge.
spec fn is_crossed(edge: Segment, point: Point) -> Bool {
  (edge.from.y > point.y) != (edge.to.y > point.y)
    and (edge.side_of(point) > 0) == (edge.to.y > edge.from.y)
}

// Whether that line crosses an odd number of the outline's first edges.
spec fn is_crossed_oddly(shore: Outline, point: Point, edges: Int) -> Bool {
  if not (0 < edges <= shore.corners.size) { return false }
  is_crossed_oddly(shore, point, edges - 1) != is_crossed(shore.edge(edges - 1), point)
}

// Nobody gets from water to land without touching a shore.
pub proof fn only_a_shore_parts_inside_from_outside(shore: Outline, line: Segment) {
  require shore.avoids(line)
  claim shore.contains(line.from) == shore.contains(line.to)

  if shore.corners.size > 0 { crossings_pair_up(shore, line, shore.corners.size) }
}

// Whether a corner is in the strip that lies due east of the line.
spec fn is_in_strip(line: Segment, corner: Point) -> Bool {
  (corner.y > line.from.y) != (corner.y > line.to.y)
    and (line.side_of(corner) < 0) == (line.to.y > line.from.y)
}

// A shore that avoids the line can only enter or leave the strip through its top or its bottom, and
// it ends where it began.
proof fn crossings_pair_up(shore: Outline, line: Segment, edges: Int) {
  require shore.avoids(line) and 0 < edges <= shore.corners.size
  claim (is_crossed_oddly(shore, line.from, edges) == is_crossed_oddly(shore, line.to, edges))
    == (is_in_strip(line, shore.corners[0]) == is_in_strip(line, shore.edge(edges - 1).to))

  if edges > 1 { crossings_pair_up(shore, line, edges - 1) }
  an_edge_crosses_to_enter(line, shore.edge(edges - 1))
}

proof fn an_edge_crosses_to_enter(line: Segment, edge: Segment) {
  require line.avoids(edge)
  claim (is_crossed(edge, line.from) == is_crossed(edge, line.to))
    == (is_in_strip(line, edge.from) == is_in_strip(line, edge.to))

  // Either the edge is wholly on one side of the line,
  sides_agree(line, edge, line.from)
  sides_agree(line, edge, line.to)

  // or the line is wholly on one side of the edge.
  sides_agree(edge, line, edge.from)
  sides_agree(edge, line, edge.to)
}

// If b is wholly on one side of a, and passes level with an end of a, that settles which side of b
// the end is on.
proof fn sides_agree(a: Segment, b: Segment, end: Point) {
  require end == a.from or end == a.to

  spec is_level = (b.from.y > end.y) != (b.to.y > end.y) or (b.from.y < end.y) != (b.to.y < end.y)
  claim if a.has_on_one_side(b) and is_level {
    a.from.y != a.to.y
      and b.side_of(end) != 0
      and (b.side_of(end) > 0)
        == ((a.side_of(b.from) > 0) == ((a.to.y > a.from.y) != (b.to.y > b.from.y)))
  }

  // When b is level with the end, the two terms on the right pull the same way.
  prove b.side_of(end) * (a.to.y - a.from.y)
    == a.side_of(b.to) * (b.from.y - end.y) - a.side_of(b.from) * (b.to.y - end.y)
}
