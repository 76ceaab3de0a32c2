// Invents a lake round a plan. This only proposes, and `Crossing.of` decides.
import random { Rng }
import ./bearing { Needle }
import ./crossing { Crossing }
import ./lake { Island, Lake, map_height, map_width }
import ./lesson { Plan }
import ./names
import ./outline { Outline, Point }
import ./shapes
import ./vector { Vector }

const most_islands = 26

// The least water between one shore and the next, and round the canoe.
const channel = 20.0
const room_for_canoe = 50.0

// Islands stay this many degrees from the course.
const fairway = 5.0

// In the narrows, a track this many degrees off runs into an island.
const narrows = 8

data Route { start: Point, portage: Point }

pub spec fn runs_through_narrows(crossing: Crossing) -> Bool {
  every drift in [-8, 8] {
    crossing.lake.landing(crossing.start, crossing.course.turned(drift))?.island is not none
  }
}

pub fn crossing_for(plan: Plan, edit rng: Rng) -> Crossing {
  claim result.course == plan.course and result.lake.declination == plan.declination
  claim if plan.has_narrows { runs_through_narrows(result) }

  loop {
    proposed = propose(plan, edit rng) else continue
    if suits(proposed, plan) { return proposed }
  }
}

// Routes are long enough for any needle to pass, so the choice owes nothing to the declination.
pub fn needle_for(to_cross: Crossing, edit rng: Rng) -> Needle {
  claim to_cross.is_missed_by(result)

  loop {
    size = 45 + rng.below(91)
    proposed: Needle = if rng.chance(0.5) { size } else { -size }
    if to_cross.is_missed_by(proposed) { return proposed }
  }
}

fn suits(proposed: Crossing, plan: Plan) -> Bool {
  is_hemmed_in = [-narrows, narrows].all(drift => {
    proposed.landing(proposed.course.turned(drift)).island is not none
  })

  proposed.course == plan.course
    and proposed.lake.declination == plan.declination
    and (is_hemmed_in or not plan.has_narrows)
}

fn propose(plan: Plan, edit rng: Rng) -> Crossing? {
  name = names.for_lake(edit rng)
  shore = shapes.lake_shore(edit rng)
  var water = Lake { name, declination: plan.declination, shore, islands: [] }
  route = try find_route(water, plan, edit rng)
  grain = 180.0 * rng.float()
  if plan.has_narrows {
    for side in [-1.0, 1.0] {
      gatepost = try gatepost_for(water, route, side, grain, edit rng)
      water.islands.push(Island { name: "", shore: gatepost })
    }
  }

  scatter_islands(edit water, route, grain, edit rng)
  for index, island_name in names.for_islands(edit rng, water.islands.size) {
    water.islands[index].name = island_name
  }

  Crossing.of(water, route.start, route.portage)
}

// Routes are long enough that a skipped correction always misses the portage.
fn find_route(water: Lake, plan: Plan, edit rng: Rng) -> Route? {
  shortest = if plan.has_narrows { 560.0 } else { 460.0 }
  for _ in 0..60 {
    start = anywhere(edit rng)
    if not water.is_water(start) or clearance(water, vector.at(start)) < room_for_canoe { continue }
    landing = water.landing(start, plan.course) else continue
    if shortest <= landing.place.distance_to(vector.at(start)) <= 660.0 {
      // The portage's landing is in the shallows, just off the shore.
      return Route { start, portage: (landing.place - vector.along(plan.course) * 4.0).rounded() }
    }
  }

  none
}

// One of the two islands that make the narrows. It's slid out from the course until it's just
// clear.
fn gatepost_for(water: Lake, route: Route, side: F64, grain: F64, edit rng: Rng) -> Outline? {
  (start, line) = (vector.at(route.start), route.line())
  corners = shapes.island(edit rng, 50.0 + 30.0 * rng.float(), grain)
  var center = start + line * (0.5 + 0.2 * rng.float())
  while corners.any(corner => route.angle_off(center + corner) * side < fairway) {
    center += vector.toward(line.angle() + 90.0 * side) * 2.0
  }

  shore = shapes.placed(corners, center)
  fits = shore.corners.all(corner => {
    water.is_water(corner) and clearance(water, vector.at(corner)) >= channel
  })

  if fits { shore } else { none }
}

// Large islands are tried first, and then ever smaller ones, so even a cramped lake fills up.
fn scatter_islands(edit water: Lake, route: Route, grain: F64, edit rng: Rng) {
  for attempt in 0..400 {
    if water.islands.size >= most_islands { return }
    spot = anywhere(edit rng)
    if not water.is_water(spot) { continue }
    center = vector.at(spot)
    wanted = 14.0 + 105.0 * 0.988.powi(attempt)
    radius = min(wanted, min(clearance(water, center) - channel, route.clearance(center)))
    if radius < wanted * 0.55 { continue }
    shore = shapes.placed(shapes.island(edit rng, radius, grain), center)
    water.islands.push(Island { name: "", shore })
  }
}

fn anywhere(edit rng: Rng) -> Point {
  Vector { x: map_width * rng.float(), y: map_height * rng.float() }.rounded()
}

// How far it is to the nearest corner of any shore.
fn clearance(water: Lake, place: Vector) -> F64 {
  var nearest = distance_to_shore(water.shore, place)
  for island in water.islands {
    nearest = min(nearest, distance_to_shore(island.shore, place))
  }

  nearest
}

fn distance_to_shore(shore: Outline, place: Vector) -> F64 {
  shore.corners.map(corner => place.distance_to(vector.at(corner))).min() else F64.infinity()
}

fn Route.line(self) -> Vector { vector.at(@portage) - vector.at(@start) }

// How many degrees right of the course a place is, as seen from the start.
fn Route.angle_off(self, place: Vector) -> F64 {
  (place - vector.at(@start)).rotated(-@line().angle()).angle()
}

// How large an island could be here without crowding the canoe or its fairway.
fn Route.clearance(self, place: Vector) -> F64 {
  distance = place.distance_to(vector.at(@start))
  outside_fairway = min(@angle_off(place).abs() - fairway, 90.0)
  min(distance - room_for_canoe, distance * outside_fairway.to_radians().sin())
}
