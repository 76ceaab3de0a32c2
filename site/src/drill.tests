import ./marking { Verdict }
import ./samples { worked }

fn errors(drill: Drill) -> List<Int> { Stage.all.map(stage => Int(drill.attempt().error(stage))) }

test "each slip is put down to the stage in which it was made" {
  expect errors(worked()) == [0, 0, 0]
  expect errors(worked(edge: 5, ring: -7, correction: 3)) == [5, -7, 3]
}

test "going back takes the correction off, and keeps the other stages" {
  var drill = worked(edge: 5, ring: -7)
  drill.go_back()
  drill.go_back()
  drill.go_back()
  drill.advance()
  drill.advance()
  expect errors(drill)[..2] == [5, -7]
  expect drill.attempt().verdict(:correction) == Verdict.skipped
}

test "a crossing is logged once, and a second try isn't" {
  var drill = worked()
  expect drill.land() is none
  drill.advance()
  expect drill.land() is some(entry) and entry.found_portage
  expect drill.land() is none
  drill.retry()
  expect drill.compass == Drill(:open_water, 1).compass
  for _ in Stage.all { drill.advance() }
  expect drill.land() is none and drill.phase == :landed
}

test "a demonstration of every stage finds the portage" {
  var drill = Drill(each(Lesson.all), each(1, 2))
  for _ in Stage.all {
    var steps = 0
    while drill.demonstrate() {
      steps += 1
      expect steps < 100
    }

    drill.advance()
  }

  expect drill.attempt().track() == drill.crossing.course
  expect drill.land() is some(entry) and entry.found_portage
  expect Stage.all.all(stage => drill.attempt().verdict(stage) == Verdict.shown)
}

test "a stage is shown even if she had already set it right" {
  var drill = worked()
  expect not drill.demonstrate()
  expect drill.attempt().verdict(:correction) == Verdict.shown
}

test "an edge can be put on the canoe, and catches on either end of the line" {
  // On the last two, the canoe is near the map's margin, and the compass points off the map.
  var drill = Drill(:open_water, each(0, 1, 2, 3, 4, 5, 6, 7, 522, 742))
  (start, portage) = (vector.at(drill.crossing.start), vector.at(drill.crossing.portage))
  expect drill.pins() == [start, portage]
  drill.set_on_canoe()
  expect drill.compass.pivot(drill.pins()) == start
}

test "a demonstration keeps the edge on the canoe, even if it swings past the map's margin" {
  var drill = Drill(:about_face, 422)
  drill.set_on_canoe()
  while drill.demonstrate() {
    expect drill.compass.pivot(drill.pins()) == vector.at(drill.crossing.start)
  }
}

test "her own swing keeps the edge on the canoe, even if it passes the map's margin" {
  var drill = Drill(:about_face, 422)
  drill.set_on_canoe()
  while drill.attempt().error(:edge) != 0 {
    drill.nudge(-drill.attempt().error(:edge).clamp(-1, 1))
  }

  expect drill.compass.pivot(drill.pins()) == vector.at(drill.crossing.start)
}

test "the compass never begins with its ring over the canoe or the portage" {
  drill = Drill(:open_water, each(0..20))
  expect drill.pins().all(pin => pin.distance_to(drill.compass.center) > compass.ring_radius)
}

// She holds a line this many degrees right of the course.
fn land_off_by(edit drill: Drill, drift: Int) {
  drill.nudge(drift - drill.attempt().error(:edge))
  for _ in 0..2 {
    drill.advance()
    while drill.demonstrate() {}
  }

  drill.advance()
  _ = drill.land()
}

test "she can only carry on once she has landed, and missed" {
  (slip, is_missed) = each((0, false), (3, false), (30, true))
  var drill = worked(edge: slip)
  expect drill.carried_on() is none
  drill.advance()
  expect drill.carried_on() is none
  _ = drill.land()
  expect (drill.carried_on() is not none) == is_missed
}

// She may now be close to the map's margin, or to the portage, as she never is on a new lake.
test "wherever she carries on from, the compass lies loose, and can be laid on the new line" {
  set_time_limit(120s)
  seed = each(0..14)
  var first = Drill(Lesson.all[seed % Lesson.all.size], seed)
  for drift in 8 + seed..352 by 15 {
    first.retry()
    land_off_by(edit first, drift)
    var drill = first.carried_on() else panic("she missed")
    expect drill.pins().all(pin => pin.distance_to(drill.compass.center) > compass.ring_radius)
    expect drill.attempt().error(:edge).abs() >= 30 and not drill.attempt().had_help()
    drill.set_on_canoe()
    for _ in Stage.all {
      while drill.demonstrate() {
        expect drill.compass.pivot(drill.pins()) == vector.at(drill.crossing.start)
      }

      drill.advance()
    }

    expect drill.land() is none and drill.found_portage()
  }
}

type Step = nudge(i8) | set_on_canoe | show_me | advance | go_back | land | retry | carry_on

// The model counts the phases from 0, the edge, to 4, landed, and doesn't wrap its bearings.
test "a drill agrees with a plain model, whatever order she does things in" (steps: List<Step>) {
  var drill = Drill(:open_water, 1)
  var as_found = (Int(drill.compass.plate.degrees), Int(drill.compass.reading.degrees), 0)
  var (plate, reading, correction) = as_found
  var phase = 0, is_practice = false, shown = List.filled(3, false)

  // Few random lists would get as far as a landing, so each ends with one, and is then done again.
  to_landing = steps + [:advance, :advance, :advance, :land]
  for step in to_landing + [:carry_on] + to_landing {
    match step {
      :nudge(degrees) => {
        drill.nudge(degrees)
        if phase == 0 { plate += degrees }
        if phase == 1 { reading -= degrees }
        if phase == 2 { correction += degrees }
      }
      :set_on_canoe => drill.set_on_canoe()
      :show_me => {
        while drill.demonstrate() {}
        if phase == 0 { plate = drill.crossing.course.degrees }
        if phase == 1 { reading = plate }
        if phase == 2 { correction = -drill.crossing.lake.declination }
        if phase < 3 { shown[phase] = true }
      }
      :advance => {
        drill.advance()
        if phase < 3 { phase += 1 }
      }
      :go_back => {
        drill.go_back()
        if phase is 1 | 2 { (phase, correction) = (phase - 1, 0) }
      }
      :land => {
        expect (drill.land() is not none) == (phase == 3 and not is_practice)
        if phase == 3 { phase = 4 }
      }
      :retry => {
        drill.retry()
        (plate, reading, correction) = as_found
        (phase, is_practice) = (0, true)
        shown.fill(false)
      }
      :carry_on => {
        before = copy drill.crossing
        track = Bearing(reading + correction + before.lake.declination)
        expect (drill.carried_on() is not none) == (phase == 4 and not before.finds_portage(track))
        drill = drill.carried_on() else continue
        turn = drill.crossing.course.degrees - before.course.degrees
        as_found = (as_found.0 + turn, as_found.1 + turn, 0)
        (plate, reading, correction) = as_found
        (phase, is_practice) = (0, true)
        shown.fill(false)
      }
    }

    made = drill.attempt()
    expect made.plate == Bearing(plate) and made.reading == Bearing(reading)
    expect made.steered == Bearing(reading + correction)
    expect Stage.all.map(stage => made.verdict(stage) == Verdict.shown) == shown
    expect drill.stage() == Stage.all.get(phase) and (drill.phase == :landed) == (phase == 4)
  }
}

test "the needle varies from lake to lake, on either side of an east declination" {
  needles = List.filled_by(12, seed => Int(Drill(:far_east, seed).needle))
  expect Set.of(needles).size >= 10 and needles.any(it => it < 0) and needles.any(it => it > 0)
}
