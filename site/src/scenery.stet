// Works out how the land is drawn: its shores, contours, trees, names and trail. None of it affects
// a crossing.
import random { Rng }
import ./crossing { Crossing }
import ./lake { Island, Lake, map_height, map_middle, map_width }
import ./outline { Outline }
import ./shapes
import ./vector { Vector }

pub data Label { text: Text, place: Vector }

pub fn points(shore: Outline) -> Text {
  shore.corners.map(corner => "{corner.x},{corner.y}").join(" ")
}

fn pair(place: Vector) -> Text { "{place.x.to_fixed(1)} {place.y.to_fixed(1)}" }

fn closed_path(places: [Vector]) -> Text { "M {places.map(pair).join(" ")} Z" }

// A lake always gets the same decoration.
fn rng_for(water: Lake) -> Rng { random.new(water.shore.corners.sum(corner => corner.x)) }

pub fn center_of(shore: Outline) -> Vector {
  var total = Vector {}
  for corner in shore.corners { total += vector.at(corner) }
  total / F64(shore.corners.size)
}

// Each contour of the mainland is a smoother copy of the last one, further from the lake.
pub fn contours(water: Lake) -> Text {
  var rng = rng_for(water), paths = List<Text>()
  var ring = water.shore.corners.map(corner => vector.at(corner) - map_middle)
  slopes = shapes.wiggle(edit rng, ring.size, 9)
  for _ in 0..12 {
    bumps = shapes.wiggle(edit rng, ring.size, 22)
    ring = List.filled_by(ring.size, index => {
      reach = smoothed_reach(ring, index) + 25.0 + 11.0 * slopes[index] + 7.0 * bumps[index]
      ring[index] * (reach / ring[index].length())
    })

    paths.push(closed_path(ring.map(place => map_middle + place)))
  }

  for island in water.islands { paths.extend(hill(island)) }
  paths.join(" ")
}

fn smoothed_reach(ring: [Vector], index: Int) -> F64 {
  [-2, -1, 0, 1, 2].sum(step => ring[(index + step).floor_mod(ring.size)].length()) / 5.0
}

fn hill(island: Island) -> List<Text> {
  if not is_large(island) { return [] }
  center = center_of(island.shore)
  [0.74, 0.48].map(scale => {
    closed_path(island.shore.corners.map(corner => center + (vector.at(corner) - center) * scale))
  })
}

// Spruces grow in stands on the mainland, and one to each middling island.
pub fn trees(water: Lake) -> Text {
  var rng = rng_for(water), places = List<Vector>()
  for _ in 0..130 {
    stand = Vector { x: map_width * rng.float(), y: map_height * rng.float() }
    for _ in 0..6 {
      place = stand + vector.toward(360.0 * rng.float()) * (40.0 * rng.float())
      is_crowded = places.any(other => other.distance_to(place) < 15.0)
      if not is_crowded and is_inland(water, place) { places.push(place) }
    }
  }

  for island in water.islands {
    if not is_large(island) and island.shore.corners.size > 16 {
      places.push(center_of(island.shore))
    }
  }

  places.map(place => "M {pair(place)} m 0 -8 l 4 7 h -2 l 4 7 h -12 l 4 -7 h -2 z").join(" ")
}

fn is_inland(water: Lake, place: Vector) -> Bool {
  not water.shore.contains(place.rounded())
    and water.shore.corners.all(corner => vector.at(corner).distance_to(place) > 16.0)
}

// An island has corners in proportion to its size.
fn is_large(island: Island) -> Bool { island.shore.corners.size >= 34 }

// The island that she's aground on has a name tag instead.
pub fn island_labels(water: Lake, aground_on: Text?) -> List<Label> {
  water.islands.filter(island => is_large(island) and island.name != aground_on).map(island => {
    Label { text: island.name.replace("Island", "I."), place: center_of(island.shore) }
  })
}

// The portage's trail winds away from the lake, and off the map.
pub fn trail(to_cross: Crossing) -> Text {
  landing = vector.at(to_cross.portage)
  outward = (landing - map_middle).angle()
  bends = List.filled_by(40, step => {
    sway = 14.0 * (F64(step) * 0.45).sin()
    landing + Vector { x: sway, y: -12.0 * F64(step) }.rotated(outward)
  })

  "M {bends.map(pair).join(" ")}"
}
