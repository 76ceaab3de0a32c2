// Shorelines have whole coordinates, so whether a line touches one is decided exactly.

// The map's units. x runs east, and y runs south.
pub type Coordinate = Int where -10_000 <= it <= 10_000
pub data Point { x: Coordinate, y: Coordinate }
pub data Segment { from: Point, to: Point }

// A closed loop, whose last corner joins its first.
pub data Outline { corners: List<Point> }

// This is positive on one side of the segment's line, negative on the other, and zero on it.
fn Segment.side_of(self, point: Point) -> Int {
  (@to.x - @from.x) * (point.y - @from.y) - (@to.y - @from.y) * (point.x - @from.x)
}

fn Segment.has_on_one_side(self, other: Segment) -> Bool {
  (first, second) = (@side_of(other.from), @side_of(other.to))
  (first > 0 and second > 0) or (first < 0 and second < 0)
}

// Two segments along the same line count as touching, which errs on the safe side.
pub fn Segment.avoids(self, other: Segment) -> Bool {
  @has_on_one_side(other) or other.has_on_one_side(self)
}

pub fn Outline.edge(self, index: Int) -> Segment {
  require 0 <= index < @corners.size

  next = if index + 1 == @corners.size { 0 } else { index + 1 }
  Segment { from: @corners[index], to: @corners[next] }
}

pub fn Outline.avoids(self, line: Segment) -> Bool {
  claim result == every index in 0..@corners.size { line.avoids(@edge(index)) }

  for index in 0..@corners.size {
    if not line.avoids(@edge(index)) { return false }
  }

  true
}

// A point is inside if a line due east from it crosses the outline an odd number of times.
pub fn Outline.contains(self, point: Point) -> Bool {
  var is_inside = false
  for index in 0..@corners.size {
    edge = @edge(index)
    spans = (edge.from.y > point.y) != (edge.to.y > point.y)
    if spans and (edge.side_of(point) > 0) == (edge.to.y > edge.from.y) {
      is_inside = not is_inside
    }
  }

  is_inside
}

// Whether the point s/n of the way along a is also the point t/n of the way along b.
spec fn meet(a: Segment, b: Segment, s: Int, t: Int, n: Int) -> Bool {
  a.from.x * n + (a.to.x - a.from.x) * s == b.from.x * n + (b.to.x - b.from.x) * t
    and a.from.y * n + (a.to.y - a.from.y) * s == b.from.y * n + (b.to.y - b.from.y) * t
}

pub proof fn segments_that_avoid_share_no_point(a: Segment, b: Segment, s: Int, t: Int, n: Int) {
  require n > 0 and 0 <= s <= n and 0 <= t <= n
  claim if a.avoids(b) { not meet(a, b, s, t, n) }

  if meet(a, b, s, t, n) {
    // Neither segment can have the other wholly on one side of it.
    meeting_straddles(a, b, s, t, n)
    meeting_straddles(b, a, t, s, n)
  }
}

proof fn meeting_straddles(a: Segment, b: Segment, s: Int, t: Int, n: Int) {
  require n > 0 and 0 <= t <= n and meet(a, b, s, t, n)
  claim not a.has_on_one_side(b)

  // The shared point is on a's line, and its side is a weighted mean of the sides of b's ends.
  prove a.side_of(b.from) * (n - t) + a.side_of(b.to) * t == 0
}
