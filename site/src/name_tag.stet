// Finds room on the map for the name of the island that the canoe has run into.
import ./area { Area }
import ./crossing { Crossing }
import ./lake { Island }
import ./legends
import ./outline { Outline }
import ./route
import ./scenery
import ./vector { Vector }

// This holds the canoe whichever way it points, and the ring at its bow.
const canoe_reach = Vector { x: 47.0, y: 47.0 }

const marker_reach = Vector { x: 16.0, y: 16.0 }
const label_reach = Vector { x: 36.0, y: 12.0 }

// The tag goes beyond the island as seen from the canoe, or as nearly so as there's room for. It
// keeps off the canoe first, and then off the map's other writing and the markers at these places.
pub fn place(to_cross: Crossing, island: Island, canoe: Vector, markers: [Vector]) -> Area {
  reach = Vector { x: 7.0 * F64(island.name.size) + 10.0, y: 19.0 }
  land = bounds(island.shore)
  tags = [8.0, 48.0, 96.0].flat_map(gap => {
    [0.0, 30.0, -30.0, 60.0, -60.0, 90.0, -90.0, 120.0, -120.0].map(turn => {
      ray = vector.toward((land.center - canoe).angle() + turn)
      room = land.reach + reach + Vector { x: gap, y: gap }
      distance = min(room.x / ray.x.abs(), room.y / ray.y.abs())
      Area { center: land.center + ray * distance, reach }
    })
  })

  others = taken(to_cross, island, markers)
  tags.min_by(
    tag => (
      tag.overlaps(Area { center: canoe, reach: canoe_reach }),
      not legends.has_room(tag),
      others.count(other => tag.overlaps(other)),
    )
  ) else panic("there are places to try")
}

fn taken(to_cross: Crossing, island: Island, markers: [Vector]) -> List<Area> {
  var areas = scenery.island_labels(to_cross.lake, island.name)
    .map(label => { Area { center: label.place, reach: label_reach } })

  areas.push(route.signpost(to_cross))
  areas.push(Area { center: vector.at(to_cross.portage), reach: marker_reach })
  areas + markers.map(center => Area { center, reach: marker_reach })
}

fn bounds(shore: Outline) -> Area {
  var low = scenery.center_of(shore), high = low
  for corner in shore.corners.map(vector.at) {
    low = Vector { x: min(low.x, corner.x), y: min(low.y, corner.y) }
    high = Vector { x: max(high.x, corner.x), y: max(high.y, corner.y) }
  }

  area.between(low, high)
}
