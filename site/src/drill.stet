// One crossing, from laying the compass down to reading the marks.
import random
import ./bearing { Bearing, Needle }
import ./checkout { Leg }
import ./compass { Compass, Drag }
import ./crossing { Crossing }
import ./invent
import ./lake { Landing }
import ./lesson { Lesson }
import ./logbook { Entry }
import ./marking { Attempt, Stage }
import ./try_kind { TryKind }
import ./vector { Vector }

pub type Phase = setting(Stage) | paddling | landed

pub type Drill {
  pub readonly crossing: Crossing,
  pub readonly lesson: Lesson,  // What the lake was made to exercise.
  pub readonly kind: TryKind,
  pub readonly needle: Needle,
  pub readonly compass: Compass,
  pub readonly phase: Phase = :setting(:edge),

  shown: Set<Stage> = Set(),
  uncorrected: Bearing,
  as_found: Compass,
}
  claim if @phase is :setting(:edge) | :setting(:ring) { @uncorrected == @compass.reading }
  claim lesson.is_unset(@crossing.course, @as_found.plate, @as_found.reading)
  // Until she carries on, the line and the compass are the ones that her lesson calls for.
  claim @kind == :carrying_on or lesson.teaches(@lesson, lesson.Plan {
    course: @crossing.course,
    declination: @crossing.lake.declination,
    has_narrows: invent.runs_through_narrows(@crossing),
    plate: @as_found.plate,
    reading: @as_found.reading,
  })
  // The needle is no shortcut to the portage, and it stays put, even for a second try.
  claim @crossing.is_missed_by(@needle)
  claim every method { @needle == old @needle }
  // Nothing that she does swaps the lake, or turns practice back into a try that counts.
  claim every method {
    identical(@crossing, old @crossing) and if old @kind.is_practice() { @kind.is_practice() }
  }
  // A try stops counting, or gets its hints back, only if she starts again.
  claim every method except [retry] { @kind == old @kind }
  // Only a demonstration makes a stage shown, and only starting again undoes that.
  claim every method except [demonstrate, retry] { identical(@shown, old @shown) }
  // Once the canoe has left, the compass only comes back for practice.
  claim every method {
    if old @stage() is none and not @kind.is_practice() {
      @stage() is none and if old @phase == :landed { @phase == :landed }
    }
  }
  // Each stage's work can only be changed at that stage, short of starting again.
  claim every method except [retry] {
    (old @phase == :setting(:edge) or @attempt().plate == old @attempt().plate)
      and (old @phase == :setting(:ring) or @attempt().reading == old @attempt().reading)
      and (old @stage() is not none or @attempt() == old @attempt())
  }

// A new lake, which is a checkout's if it's given a leg.
pub fn Drill.new(to_teach: Lesson, seed: Int, leg: Leg? = none) -> Drill {
  claim result.lesson == to_teach and identical(result.compass, result.as_found)
  claim result.kind.leg() == leg and not result.kind.is_practice()
  claim result.phase == :setting(:edge) and result.shown.is_empty()

  var rng = random.new(seed)
  plan = lesson.plan(to_teach, edit rng)
  to_cross = invent.crossing_for(plan, edit rng)
  found = Compass { center: resting_place(to_cross), plate: plan.plate, reading: plan.reading }
  Drill {
    crossing: to_cross,
    lesson: to_teach,
    kind: if leg is some(awaited) { :checkout(awaited) } else { :first_try },
    needle: invent.needle_for(to_cross, edit rng),
    compass: found,
    uncorrected: found.reading,
    as_found: found,
  }
}

// The bearing that she takes next if she carries on from her landing.
pub fn Drill.carried_on(self) -> Drill? {
  claim (result is not none) == (@phase == :landed and not @found_portage())
  claim if result is some(next) {
    identical(next.crossing, @crossing.backed_off(@attempt().track(), @needle))
      and next.needle == @needle
      and next.kind == :carrying_on
      and next.kind.is_practice()
      and next.phase == :setting(:edge)
      and next.shown.is_empty()
      and identical(next.compass, next.as_found)
  }

  if not @can_carry_on() { return none }
  onward = @crossing.backed_off(@attempt().track(), @needle)

  // The compass turns with the line, so that it begins as far from right as it did before.
  turn = @crossing.course.turn_to(onward.course)
  found = Compass {
    center: resting_place(onward),
    plate: @as_found.plate.turned(turn),
    reading: @as_found.reading.turned(turn),
  }

  Drill {
    crossing: onward,
    lesson: @lesson,
    kind: :carrying_on,
    needle: @needle,
    compass: found,
    uncorrected: found.reading,
    as_found: found,
  }
}

pub fn Drill.can_carry_on(self) -> Bool { @phase == :landed and not @found_portage() }

// The compass begins in whichever quarter of the map is furthest from both ends of the route.
fn resting_place(to_cross: Crossing) -> Vector {
  (start, portage) = (vector.at(to_cross.start), vector.at(to_cross.portage))
  quarters = [(340.0, 350.0), (860.0, 350.0), (340.0, 670.0), (860.0, 670.0)]
  quarters
      .map(((x, y)) => Vector { x, y })
      .max_by(place => min(place.distance_to(start), place.distance_to(portage)).to_int_clamped())
    else panic("there are four quarters")
}

pub fn Drill.stage(self) -> Stage? {
  if @phase is :setting(stage) { stage } else { none }
}

// She's marked against this lake, and on the compass as it lies.
pub fn Drill.attempt(self) -> Attempt {
  claim result.course == @crossing.course and result.declination == @crossing.lake.declination
  claim result.plate == @compass.plate and result.steered == @compass.reading
  claim identical(result.shown, @shown) and result.needle == @needle

  Attempt {
    course: @crossing.course,
    declination: @crossing.lake.declination,
    plate: @compass.plate,
    reading: @uncorrected,
    steered: @compass.reading,
    shown: @shown,
    needle: @needle,
  }
}

pub fn Drill.pins(self) -> List<Vector> {
  [vector.at(@crossing.start), vector.at(@crossing.portage)]
}

pub fn Drill.grab(self, place: Vector) -> Drag? {
  grip = if (try @stage()) == :edge {
    @compass.plate_grip(place)
  } else {
    @compass.ring_grip(place)
  }

  Drag { grip: try grip, from: place, held: @compass }
}

// Takes as much of a move as belongs to this stage, so that earlier stages stay as she left them.
pub fn Drill.move_compass(edit self, moved: Compass) {
  claim if @stage() is some(stage) {
    @attempt().given(stage) == if stage == :edge { moved.plate } else { moved.reading }
  }

  claim @phase == old @phase and @kind == old @kind

  match @stage() else return {
    :edge => @compass = Compass { ..moved, reading: @compass.reading }
    :ring => (@compass.reading, @uncorrected) = (moved.reading, moved.reading)
    :correction => @compass.reading = moved.reading
  }
}

// Turns the plate or the ring clockwise. In the correction, it adds to the reading.
pub fn Drill.nudge(edit self, degrees: Int) {
  claim match @phase {
    :setting(:edge) => @compass.plate == old @compass.plate.turned(degrees)
    :setting(:ring) => @compass.ring_north() == old @compass.ring_north().turned(degrees)
    :setting(:correction) => @compass.reading == old @compass.reading.turned(degrees)
    else => identical(self, old self)
  }

  moved = match @stage() else return {
    :edge => @compass.swung(degrees, @pins())
    :ring => @compass.twisted(degrees)
    :correction => @compass.twisted(-degrees)
  }

  @move_compass(moved)
}

pub fn Drill.set_on_canoe(edit self) {
  claim @attempt() == old @attempt()

  @move_compass(@compass.set_against(vector.at(@crossing.start)))
}

pub fn Drill.advance(edit self) {
  claim @attempt() == old @attempt()

  // She's never marked on a stage that she wasn't given.
  claim if old @stage() is some(done) {
    if @stage() is some(next) {
      next.number == done.number + 1
    } else {
      done == :correction and @phase == :paddling
    }
  }

  @phase = match @stage() else return {
    :edge => :setting(:ring)
    :ring => :setting(:correction)
    :correction => :paddling
  }
}

// Going back from the correction takes it off the ring, so that it's never applied twice.
pub fn Drill.go_back(edit self) {
  claim @attempt().plate == old @attempt().plate and @attempt().reading == old @attempt().reading
  claim if @stage() is not none { @attempt().correction() == 0 }
  claim if old @stage() is some(left) { @stage()?.number == max(1, left.number - 1) }

  if @phase == :setting(:ring) {
    @phase = :setting(:edge)
  } else if @phase == :setting(:correction) {
    @compass.reading = @uncorrected
    @phase = :setting(:ring)
  }
}

pub fn Drill.landing(self) -> Landing { @crossing.landing(@attempt().track()) }

pub fn Drill.found_portage(self) -> Bool {
  claim if @crossing.lake.landing(@crossing.start, @attempt().track()) is some(landing) {
    result == (landing.island is none and @meters_off() <= 150)
  }

  claim if @attempt().is_clean() or marking.is_well_set(@attempt()) { result }
  claim if marking.trusts_the_needle(@attempt()) { not result }

  proof crossing.clean_work_finds_the_portage(@crossing, @attempt())
  proof crossing.trusting_the_needle_misses(@crossing, @attempt(), @needle)
  @crossing.finds_portage(@attempt().track())
}

pub fn Drill.meters_off(self) -> Int { @crossing.meters_from_portage(@landing().place) }

// Returns what to put in the logbook. That happens once for each crossing, and never for practice.
pub fn Drill.land(edit self) -> Entry? {
  claim (result is not none) == (old @phase == :paddling and not @kind.is_practice())
  claim if result is some(entry) { entry.attempt == old @attempt() and @phase == :landed }
  claim if result is some(entry) {
    entry.found_portage == @found_portage() and entry.meters_off == @meters_off()
  }

  if @phase != :paddling { return none }
  @phase = :landed
  if @kind.is_practice() { return none }
  Entry {
    lake: @crossing.lake.name,
    attempt: @attempt(),
    found_portage: @found_portage(),
    meters_off: @meters_off(),
  }
}

// Moves this stage a little toward its answer, and returns false once it's there.
pub fn Drill.demonstrate(edit self) -> Bool {
  claim every stage: Stage {
    @shown.has(stage) == ((old @shown).has(stage) or old @stage() == some(stage))
  }

  claim if not result and @stage() is some(stage) { @attempt().error(stage) == 0 }

  // Every step gets nearer, so a demonstration ends.
  claim if result {
    @stage() is some(stage) and @attempt().error(stage).abs() < (old @attempt()).error(stage).abs()
  }

  stage = @stage() else return false
  @shown.add(stage)
  error = @attempt().error(stage)
  if error == 0 { return false }
  step = if error.abs() > 24 { error / 12 } else { error.clamp(-1, 1) }
  prove 0 < step <= error or error <= step < 0
  spec before = @attempt()
  @nudge(if stage == :ring { step } else { -step })
  prove @attempt().wanted(stage) == before.wanted(stage)
  prove @attempt().given(stage) == before.given(stage).turned(-step)
  prove @attempt().error(stage) == error - step
  true
}

pub fn Drill.retry(edit self) {
  claim @kind.is_practice() and @phase == :setting(:edge) and identical(@compass, old @as_found)
  claim @shown.is_empty() and @kind.has_hints()

  self = Drill {
    ..self,
    compass: @as_found,
    uncorrected: @as_found.reading,
    phase: :setting(:edge),
    kind: @kind.repeated(),
    shown: Set(),
  }
}
