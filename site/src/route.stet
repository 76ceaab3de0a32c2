// What she takes her bearing by: the ruled line, and the sign that tells its ends apart.
import ./area { Area }
import ./crossing { Crossing }
import ./lake { map_middle }
import ./legends
import ./vector { Vector }

// An edge needs this much line to be laid along, in map units.
const shortest_ruling = 900.0 / lake.meters_per_unit

// The portage's sign as it's drawn, and the room that it keeps round it.
pub const signboard = Area { center: Vector {}, reach: Vector { x: 56.0, y: 17.0 } }
const sign_margin = Vector { x: 4.0, y: 3.0 }

// The ends of all that's ruled in pencil while she takes her bearing. A short line runs on each way
// by all that it lacks, since the map's margin may cut one end off.
pub fn ruled_line(to_cross: Crossing) -> (Vector, Vector) {
  (start, portage) = (vector.at(to_cross.start), vector.at(to_cross.portage))
  lack = max(0.0, shortest_ruling - start.distance_to(portage))
  overrun = vector.toward((portage - start).angle()) * lack
  (start - overrun, portage + overrun)
}

// The portage's sign goes inland of it, or as nearly so as there's room for.
pub fn signpost(to_cross: Crossing) -> Area {
  landing = vector.at(to_cross.portage)
  places = [0.0, 45.0, -45.0, 90.0, -90.0, 135.0, -135.0, 180.0].map(turn => {
    ray = vector.toward((landing - map_middle).angle() + turn)
    center = landing + Vector { x: ray.x * 85.0, y: ray.y * 52.0 }
    Area { center, reach: signboard.reach + sign_margin }
  })

  places.first_where(legends.has_room) else places[0]
}
