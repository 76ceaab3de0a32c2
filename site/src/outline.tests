fn segment(x1: Coordinate, y1: Coordinate, x2: Coordinate, y2: Coordinate) -> Segment {
  Segment { from: Point { x: x1, y: y1 }, to: Point { x: x2, y: y2 } }
}

// A square of side 30 with a bay cut into its north side, from x = 10 to 20 and down to y = 20.
fn horseshoe() -> Outline {
  corners = [(0, 0), (10, 0), (10, 20), (20, 20), (20, 0), (30, 0), (30, 30), (0, 30)]
  Outline { corners: corners.map(((x, y)) => Point { x, y }) }
}

test "a line that crosses, ends on or grazes an outline doesn't avoid it" {
  expect not horseshoe().avoids(segment(5, 5, 25, 5))
  expect not horseshoe().avoids(segment(15, -5, 15, 20))
  expect not horseshoe().avoids(segment(25, -5, 35, 5))
}

test "the edge that closes the loop counts too" {
  expect not horseshoe().avoids(segment(-5, 15, 5, 15))
}

test "a line can run into a bay, or stay inside" {
  expect horseshoe().avoids(segment(15, -5, 15, 19))
  expect horseshoe().avoids(segment(2, 25, 28, 25))
}

test "a point is inside just where the horseshoe is" {
  for x in -5..35 by 2 {
    for y in -5..35 by 2 {
      is_in_bay = 10 < x < 20 and y < 20
      expect horseshoe().contains(Point { x, y }) == (0 < x < 30 and 0 < y < 30 and not is_in_bay)
    }
  }
}

test "a point that's level with a corner is counted once" {
  expect horseshoe().contains(Point { x: 5, y: 20 })
  expect not horseshoe().contains(Point { x: -5, y: 20 })
}

type Small = Int where 0 <= it <= 6
data Corner { x: Small, y: Small }

fn doubled_area(a: Corner, b: Corner, c: Corner) -> Int {
  (a.x * (b.y - c.y) + b.x * (c.y - a.y) + c.x * (a.y - b.y)).abs()
}

// On so small a grid, many points are level with a corner. The corners may run either way round.
test "a point is in a triangle just when it splits the area in three" (
  a: Corner,
  b: Corner,
  c: Corner,
) {
  triangle = Outline { corners: [a, b, c].map(corner => Point { x: corner.x, y: corner.y }) }
  for x in 0..=6 {
    for y in 0..=6 {
      spot = Corner { x, y }
      parts = [doubled_area(a, b, spot), doubled_area(b, c, spot), doubled_area(c, a, spot)]
      is_within = parts.sum() == doubled_area(a, b, c)

      // A point on the shore itself may count as either, since no crossing can touch one.
      if is_within and parts.has(0) { continue }
      expect triangle.contains(Point { x, y }) == is_within
    }
  }
}
