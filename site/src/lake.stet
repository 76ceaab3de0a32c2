// A lake as its map shows it, and where a canoe that holds a straight line on it comes to land.
import ./bearing { Bearing, Declination }
import ./outline { Outline, Point, Segment }
import ./vector { Vector }

pub const map_width = 1200.0
pub const map_height = 1000.0
pub const map_middle = Vector { x: map_width / 2.0, y: map_height / 2.0 }
pub const meters_per_unit = 3.0

pub data Island { name: Text, shore: Outline }
pub data Lake { name: Text, declination: Declination, shore: Outline, islands: List<Island> }

// The island is none if the canoe reached the mainland.
pub data Landing { place: Vector, island: Text? }

pub fn Lake.is_water(self, point: Point) -> Bool {
  claim result
    == (@shore.contains(point) and every island in @islands { not island.shore.contains(point) })

  @shore.contains(point) and not @islands.any(island => island.shore.contains(point))
}

pub fn Lake.is_clear(self, line: Segment) -> Bool {
  @shore.avoids(line) and @islands.all(island => island.shore.avoids(line))
}

// Where a canoe first touches land. It's none only if the canoe starts outside the lake.
pub fn Lake.landing(self, start: Point, track: Bearing) -> Landing? {
  (from, heading) = (vector.at(start), vector.along(track))
  var nearest = try distance_ahead(@shore, from, heading)
  var struck: Text? = none
  for island in @islands {
    distance = distance_ahead(island.shore, from, heading) else continue
    if distance < nearest { (nearest, struck) = (distance, some(island.name)) }
  }

  Landing { place: from + heading * nearest, island: struck }
}

fn distance_ahead(shore: Outline, from: Vector, heading: Vector) -> F64? {
  var nearest: F64? = none
  for index in 0..shore.corners.size {
    edge = shore.edge(index)
    (first, second) = (vector.at(edge.from) - from, vector.at(edge.to) - from)

    // Both edges at a corner put it on the same side, so no canoe can slip between them.
    (first_aside, second_aside) = (heading.cross(first), heading.cross(second))
    if (first_aside > 0.0) == (second_aside > 0.0) { continue }

    // The share is from 0 to 1, so this is a point of the edge even if the track runs along it.
    share = first_aside / (first_aside - second_aside)
    distance = heading.dot(first + (second - first) * share)
    if distance >= 0.0 { nearest = min(distance, nearest else distance) }
  }

  nearest
}
