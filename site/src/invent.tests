import math { tau }
import ./bearing
import ./lesson { Lesson }

fn invented(kind: Lesson, seed: Int) -> Crossing {
  var rng = random.new(seed)
  planned = lesson.plan(kind, edit rng)
  crossing_for(planned, edit rng)
}

// This adds up the angle that the shore sweeps round a place, and shares no code with the rules.
fn encloses(shore: Outline, x: F64, y: F64) -> Bool {
  angles = shore.corners.map(corner => (F64(corner.y) - y).atan2(F64(corner.x) - x))
  var swept = 0.0
  for index, angle in angles {
    step = angles[(index + 1) % angles.size] - angle
    swept += step - tau * (step / tau).round()
  }

  swept.abs() > 1.0
}

test "every step of the way to the portage is on water" {
  kind = each(Lesson.all)
  seed = each(0..4)
  made = invented(kind, seed * 7 + Int(kind))
  (start, portage) = (vector.at(made.start), vector.at(made.portage))
  for step in 0..=100 {
    place = start + (portage - start) * (F64(step) / 100.0)
    expect encloses(made.lake.shore, place.x, place.y)
    expect not made.lake.islands.any(island => encloses(island.shore, place.x, place.y))
  }
}

fn is_afloat(water: Lake, place: Vector) -> Bool {
  encloses(water.shore, place.x, place.y)
    and not water.islands.any(island => encloses(island.shore, place.x, place.y))
}

// A walk along the track, in steps that are shorter than any island is wide.
test "a canoe stays afloat until it lands, and its landing names what it struck" {
  seed = each(0..4)
  made = invented(Lesson.all[seed], seed)
  start = vector.at(made.start)
  for degrees in seed..360 by 11 {
    landing = made.landing(bearing.Bearing(degrees))
    length = landing.place.distance_to(start)
    angle = F64(degrees).to_radians()
    heading = Vector { x: angle.sin(), y: -angle.cos() }
    expect landing.place.distance_to(start + heading * length) < 0.001
    for back in 0..length.to_int_clamped() by 8 {
      expect is_afloat(made.lake, landing.place - heading * (F64(back) + 0.001))
    }

    ashore = landing.place + heading * 0.001
    struck = made.lake.islands.first_where(island => encloses(island.shore, ashore.x, ashore.y))
    expect not is_afloat(made.lake, ashore) and landing.island == struck?.name
  }
}

// The promises that README.md makes of a line, by trying each track.
fn is_fair(made: Crossing, needle: Needle) -> Bool {
  aim = made.course.turned(made.lake.declination - needle)
  List.filled_by(9, n => n - 4).all(drift => {
    made.finds_portage(made.course.turned(drift)) and not made.finds_portage(aim.turned(drift))
  })
}

test "miss after miss, she carries on afloat, from her own track, and no farther back than she must" {
  set_time_limit(120s)
  seed = each(0..14)
  var rng = random.new(seed), made = invented(Lesson.all[seed % Lesson.all.size], seed)
  needle = needle_for(made, edit rng)
  for _ in 0..12 {
    track = made.course.turned(if rng.chance(0.5) { rng.below(61) - 30 } else { rng.below(360) })
    if made.finds_portage(track) { continue }
    onward = made.backed_off(track, needle)
    (from, struck) = (vector.at(made.start), made.landing(track).place)
    (start, portage) = (vector.at(onward.start), vector.at(made.portage))
    length = struck.distance_to(from)
    heading = (struck - from) / length

    // Places on the map are whole numbers, so the nearest can be half a square's diagonal away.
    gone = heading.dot(start - from)
    expect heading.cross(start - from).abs() < 0.71
    expect start == from or 0.0 < gone < length - 29.0
    expect onward.lake == made.lake and onward.portage == made.portage and is_fair(onward, needle)
    for step in 0..=40 {
      expect is_afloat(made.lake, start + (portage - start) * (F64(step) / 40.0))
    }

    for units in gone.to_int_clamped() + 2..(length - 30.0).to_int_clamped() {
      nearer = Crossing.of(made.lake, (from + heading * F64(units)).rounded(), made.portage)
      expect not (nearer is some(passed) and passed != onward and is_fair(passed, needle))
    }

    made = onward
  }
}

test "the distance that she's told agrees with whether she found the portage" {
  seed = each(0..20)
  made = invented(:open_water, seed)
  for drift in -12..=12 {
    track = made.course.turned(drift)
    landing = made.landing(track)
    is_near = made.meters_from_portage(landing.place) <= 150
    expect made.finds_portage(track) == (landing.island is none and is_near)
  }
}

test "a lake is full of islands, which keep apart and have their own names" {
  seed = each(0..12)
  water = invented(Lesson.all[seed % Lesson.all.size], seed).lake
  expect water.islands.size >= 12
  expect Set.of(water.islands.map(island => island.name)).size == water.islands.size
  for island in water.islands {
    others = Lake { ..water, islands: water.islands.filter(other => other.name != island.name) }
    expect island.shore.corners.all(corner => others.is_water(corner))
  }
}

test "a skipped or backward correction never finds the portage" {
  seed = each(0..30)
  made = invented(:open_water, seed)
  for drift in [-8, 8, made.lake.declination, 2 * made.lake.declination, 180] {
    expect not made.finds_portage(made.course.turned(drift))
  }
}

test "the narrows stop a canoe that's eight degrees off either way" {
  seed = each(0..12)
  made = invented(:narrows, seed)
  expect made.landing(made.course.turned(8)).island is not none
  expect made.landing(made.course.turned(-8)).island is not none
}

test "the line through the narrows is over 1,650 m long" {
  made = invented(:narrows, each(0..12))
  expect made.meters_from_portage(vector.at(made.start)) > 1650
}

test "a canoe comes to land on every bearing" {
  seed = each(0..14)
  made = invented(Lesson.all[seed % Lesson.all.size], seed)
  for degrees in 0..360 {
    expect made.lake.landing(made.start, bearing.Bearing(degrees)) is not none
  }
}

test "a lake is soon found for any course" {
  degrees = each(0..24)
  course = bearing.Bearing(degrees * 15)
  planned = Plan { course, declination: 8, has_narrows: true, plate: course, reading: course }
  var rng = random.new(degrees), tries = 1
  while not (propose(planned, edit rng) is some(made) and suits(made, planned)) {
    tries += 1
    expect tries <= 100
  }
}

// On each of these lakes, a stretch of an island's shore lies exactly in line with the track.
test "a canoe on a diagonal track leaves its start" {
  (kind, seed, degrees) = each((Lesson.fine_ring, 780, 45), (Lesson.upside_down, 389, 135))
  made = invented(kind, seed)
  expect made.landing(bearing.Bearing(degrees)).place.distance_to(vector.at(made.start)) > 40.0
}

test "every lake can have every needle, so a needle says nothing of the declination" {
  seed = each(0..14)
  made = invented(Lesson.all[seed % Lesson.all.size], seed)
  for size in 45..=135 { expect made.is_missed_by(size) and made.is_missed_by(-size) }
}

test "needles take every angle on both sides, and the same ones on an east lake as on a west" {
  set_time_limit(120s)
  [east, west] = [Lesson.far_east, Lesson.far_west].map(kind => {
    made = invented(kind, 1)
    var rng = random.new(1)
    List.filled_by(1500, _ => Int(needle_for(made, edit rng)))
  }) else panic("there are two")

  expect east == west and Set.of(east).size == 2 * 91
}
