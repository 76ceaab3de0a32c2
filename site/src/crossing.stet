// A crossing can only be made by `Crossing.of`, so whatever invents one needs no proof of its own.
import ./bearing { Bearing, Needle }
import ./lake { Lake, Landing }
import ./marking { Attempt }
import ./outline { Point, Segment }
import ./vector

// A paddler who lands on the mainland within this many map units can see the portage's sign.
pub const sight = 50.0

// The edge and the ring may each be a little off, and both the same way.
const leeway = 2 * marking.tolerance

// From the canoe's middle to its bow, in map units.
pub const half_canoe = 30.0

pub type Crossing {
  pub readonly lake: Lake,
  pub readonly start: Point,
  pub readonly portage: Point,
  pub readonly course: Bearing,
}
  // The straight line to the portage starts on water, and touches no edge of any shore.
  claim @lake.is_water(@start)
  claim every index in 0..@lake.shore.corners.size {
    Segment { from: @start, to: @portage }.avoids(@lake.shore.edge(index))
  }
  claim every island in @lake.islands {
    every index in 0..island.shore.corners.size {
      Segment { from: @start, to: @portage }.avoids(island.shore.edge(index))
    }
  }
  // A canoe that's a few degrees off still arrives.
  claim every drift in -leeway..=leeway { arrives(@lake, @start, @portage, @course.turned(drift)) }

pub fn Crossing.of(take lake: Lake, start: Point, portage: Point) -> Crossing? {
  course = (vector.at(portage) - vector.at(start)).bearing()
  if not lake.is_water(start) { return none }
  if not lake.is_clear(Segment { from: start, to: portage }) { return none }
  for drift in -leeway..=leeway {
    if not arrives(lake, start, portage, course.turned(drift)) { return none }
  }

  Crossing { lake, start, portage, course }
}

fn arrives(lake: Lake, start: Point, portage: Point, track: Bearing) -> Bool {
  landing = lake.landing(start, track) else return false
  landing.island is none and landing.place.distance_to(vector.at(portage)) <= sight
}

pub fn Crossing.finds_portage(self, track: Bearing) -> Bool {
  // The canoe has to reach the mainland within 150 m, which is 50 units. No island will do.
  claim result
    == (@lake.landing(@start, track) is some(landing)
      and landing.island is none
      and landing.place.distance_to(vector.at(@portage)) <= 50.0)

  arrives(@lake, @start, @portage, track)
}

// Whether a paddler who takes this needle for the map's north, and makes no correction, is sure to
// miss the portage.
pub fn Crossing.is_missed_by(self, needle: Needle) -> Bool {
  aim = @course.turned(@lake.declination - needle)
  for drift in -leeway..=leeway {
    if @finds_portage(aim.turned(drift)) { return false }
  }

  true
}

pub fn Crossing.landing(self, track: Bearing) -> Landing {
  @lake.landing(@start, track) else panic("a crossing starts inside its lake")
}

// The crossing that's left after a landing on this track. The canoe backs off only until it has a
// fair line to the portage, which it had at the start, if nowhere else.
pub fn Crossing.backed_off(self, track: Bearing, needle: Needle) -> Crossing {
  proved require @is_missed_by(needle)
  claim identical(result.lake, @lake) and result.portage == @portage and result.is_missed_by(needle)

  // It starts at the farthest place along the track that will do.
  claim any stop in 0..=@units_afloat(track) {
    result.start == (if stop == 0 { @start } else { @point_along(track, stop) })
      and every farther in stop + 1..=@units_afloat(track) {
        @fair_crossing_from(@point_along(track, farther), needle) is none
      }
  }

  for units in reverse 1..=@units_afloat(track) {
    if @fair_crossing_from(@point_along(track, units), needle) is some(onward) { return onward }
  }

  self
}

// How far the canoe's middle goes along this track before its bow touches land.
fn Crossing.units_afloat(self, track: Bearing) -> Int {
  length = @landing(track).place.distance_to(vector.at(@start))
  (length - half_canoe).floor().to_int_clamped(0, Int.max_value())
}

fn Crossing.point_along(self, track: Bearing, units: Int) -> Point {
  (vector.at(@start) + vector.along(track) * F64(units)).rounded()
}

fn Crossing.fair_crossing_from(self, start: Point, needle: Needle) -> Crossing? {
  onward = try Crossing.of(@lake, start, @portage)
  if onward.is_missed_by(needle) { onward } else { none }
}

// To the nearest ten, except that a place which is out of sight is never rounded down into sight.
pub fn Crossing.meters_from_portage(self, place: vector.Vector) -> Int {
  claim (result <= 150) == (place.distance_to(vector.at(@portage)) <= 50.0)

  distance = place.distance_to(vector.at(@portage))
  tens = tens_of_meters(distance)
  10 * if distance <= sight { tens } else { max(tens, tens_of_meters(sight) + 1) }
}

fn tens_of_meters(units: F64) -> Int {
  (units * lake.meters_per_unit / 10.0).round().to_int_clamped(0, 9999)
}

// Neither end of the line is on the mainland or on an island.
pub proof fn both_ends_are_on_water(crossing: Crossing) {
  spec (start, portage) = (crossing.start, crossing.portage)
  claim crossing.lake.shore.contains(start) and crossing.lake.shore.contains(portage)
  claim every island in crossing.lake.islands {
    not island.shore.contains(start) and not island.shore.contains(portage)
  }

  line = Segment { from: start, to: portage }
  outline.only_a_shore_parts_inside_from_outside(crossing.lake.shore, line)
  prove every island in crossing.lake.islands { not island.shore.contains(portage) } by {
    outline.only_a_shore_parts_inside_from_outside(island.shore, line)
  }
}

// Nobody earns three good marks, or is shown the answers, and then watches her canoe miss.
pub proof fn clean_work_finds_the_portage(crossing: Crossing, attempt: Attempt) {
  require attempt.course == crossing.course
  claim if attempt.is_clean() or marking.is_well_set(attempt) {
    crossing.finds_portage(attempt.track())
  }

  marking.errors_add_up(attempt)
}

pub proof fn trusting_the_needle_misses(crossing: Crossing, attempt: Attempt, needle: Needle) {
  require attempt.course == crossing.course and attempt.declination == crossing.lake.declination
  require attempt.needle == needle and crossing.is_missed_by(needle)
  claim if marking.trusts_the_needle(attempt) { not crossing.finds_portage(attempt.track()) }

  if marking.trusts_the_needle(attempt) { marking.the_needle_leads_astray(attempt, needle) }
}
