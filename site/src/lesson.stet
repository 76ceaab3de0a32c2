// Chooses what the next crossing should teach, and the numbers that make it do so.
import json { Json }
import random { Rng }
import ./bearing { Bearing, Declination }
import ./logbook { Logbook }
import ./marking { Stage }

pub type Lesson =
  | open_water
  | narrows      // A long line between two islands, which punishes a sloppy edge.
  | about_face   // A southward line, with the compass lying the wrong way round.
  | fine_ring    // The narrows again, with a large declination.
  | upside_down  // A southward line, with the ring's N nearer to south than to north.
  | far_east     // A large correction that takes the bearing back through north.
  | far_west     // The same the other way.

pub Lesson is Json

pub table stage_of(lesson: Lesson) -> Stage? {
  :open_water                => none
  :narrows or :about_face    => some(:edge)
  :fine_ring or :upside_down => some(:ring)
  :far_east or :far_west     => some(:correction)
}

pub fn choose(logbook: Logbook) -> Lesson {
  spec weak = logbook.weak_stage()
  claim stage_of(result) == weak
  claim (result == :open_water) == (weak is none)
  claim (result == :about_face) == (weak == some(:edge) and was_last_reversed(logbook, :edge))
  claim (result == :narrows) == (weak == some(:edge) and not was_last_reversed(logbook, :edge))
  claim (result == :upside_down) == (weak == some(:ring) and was_last_reversed(logbook, :ring))
  claim (result == :fine_ring) == (weak == some(:ring) and not was_last_reversed(logbook, :ring))

  // A correction stays on the latest crossing's side if she missed it there, and otherwise changes.
  claim if weak == some(:correction) and logbook.entries.last() is some(last) {
    (result == if last.attempt.declination > 0 { :far_east } else { :far_west })
      == (last.attempt.verdict(:correction) != :accurate)
  }

  match logbook.weak_stage() else return :open_water {
    :edge => if was_reversed(logbook, :edge) { :about_face } else { :narrows }
    :ring => if was_reversed(logbook, :ring) { :upside_down } else { :fine_ring }
    :correction => if needs_east(logbook) { :far_east } else { :far_west }
  }
}

// A stage that needs work was last missed in one of the two latest crossings.
spec fn was_last_reversed(book: Logbook, stage: Stage) -> Bool {
  ago = if logbook.was_missed(book, stage, 1) { 1 } else { 2 }
  ago <= book.entries.size
    and book.entries[book.entries.size - ago].attempt.verdict(stage) == :reversed
}

fn was_reversed(logbook: Logbook, stage: Stage) -> Bool {
  miss = logbook.entries.last_where(entry => not entry.attempt.is_accurate(stage)) else return false
  miss.attempt.verdict(stage) == :reversed
}

// One side repeats until she gets it right. Then it changes, so that "always subtract" can't pass.
fn needs_east(logbook: Logbook) -> Bool {
  last = logbook.entries.last() else return true
  (last.attempt.declination > 0) != last.attempt.is_accurate(:correction)
}

pub data Plan {
  course: Bearing,
  declination: Declination,
  has_narrows: Bool,
  plate: Bearing,  // How the compass is lying when the crossing begins.
  reading: Bearing,
}

// The compass never begins with the answer already set.
pub spec fn is_unset(course: Bearing, plate: Bearing, reading: Bearing) -> Bool {
  course.gap(plate) >= 30 and course.gap(reading) >= 30
}

// What each lesson promises of its line, its declination and the way that the compass is lying.
pub spec fn teaches(lesson: Lesson, planned: Plan) -> Bool {
  (course, declination) = (planned.course, planned.declination)
  is_southward = 135 <= course.degrees <= 225
  corrected = course.degrees - declination
  is_unset(course, planned.plate, planned.reading) and match lesson {
    :open_water => true
    :narrows => planned.has_narrows
    :about_face => is_southward and course.gap(planned.plate) >= 150
    :fine_ring => planned.has_narrows and declination.abs() >= 15
    :upside_down => is_southward and course.gap(planned.reading) >= 150
    :far_east => declination >= 15 and corrected < 0
    :far_west => declination <= -15 and corrected >= 360
  }
}

pub fn plan(lesson: Lesson, edit rng: Rng) -> Plan {
  claim teaches(lesson, result)
  claim result.has_narrows == (lesson is :narrows | :fine_ring)

  declination = pick_declination(lesson, edit rng)
  course = Bearing(match lesson {
    :about_face | :upside_down => 135 + rng.below(91)
    :far_east => 2 + rng.below(declination - 4)
    :far_west => 358 - rng.below(-declination - 4)
    else => rng.below(360)
  })

  Plan {
    course,
    declination,
    has_narrows: lesson is :narrows | :fine_ring,
    plate: course.turned(pick_offset(lesson == :about_face, edit rng)),
    reading: course.turned(pick_offset(lesson == :upside_down, edit rng)),
  }
}

fn pick_declination(lesson: Lesson, edit rng: Rng) -> Declination {
  least = if lesson is :fine_ring | :far_east | :far_west { 15 } else { 8 }
  size = least + rng.below(23 - least)
  match lesson {
    :far_east => size
    :far_west => -size
    else => if rng.chance(0.5) { size } else { -size }
  }
}

// How far from right a part of the compass begins.
fn pick_offset(is_trap: Bool, edit rng: Rng) -> Int {
  size = if is_trap { 150 + rng.below(20) } else { 30 + rng.below(90) }
  if rng.chance(0.5) { size } else { -size }
}
