// Marks the three stages of taking a bearing. Each stage is compared with what the learner had in
// her hands when she began it, so one mistake costs one mark.
import json { Json }
import ./bearing { Bearing, Declination, Turn }

// The edge and the ring are set by eye, so each may be this many degrees off. The correction is
// arithmetic, and has to be exact.
pub const tolerance = 2

// A line that's further off than this was never lined up at all.
const sloppy_limit = 20

pub table Stage | number: Int | title: Str {
  edge          | 1           | "Edge"
  ring          | 2           | "Ring"
  correction    | 3           | "Correction"
}

pub table Verdict | title: Str {
  accurate        | "Accurate"
  sloppy          | "Sloppy"
  astray          | "Not lined up"
  reversed        | "Reversed"
  followed_needle | "Followed the needle"
  backward        | "Backward"
  skipped         | "Skipped"
  miscounted      | "Miscounted"
}

pub data Attempt {
  course: Bearing,  // The map bearing from the canoe to the portage.
  declination: Declination,
  plate: Bearing,    // Where she pointed the baseplate's arrow on the map.
  reading: Bearing,  // What the ring read when she had turned it to the map's north.
  steered: Bearing,  // What it read when she had corrected it.
}

pub Attempt is Json

// The way that the canoe goes across the map.
pub fn Attempt.track(self) -> Bearing {
  claim result == Bearing(@steered.degrees + @declination)

  @steered.to_true(@declination)
}

// How far she turned the ring to correct it.
pub fn Attempt.correction(self) -> Turn { @reading.turn_to(@steered) }

// What would have been right at this stage, given the stage before it.
pub fn Attempt.wanted(self, stage: Stage) -> Bearing {
  match stage {
    :edge => @course
    :ring => @plate
    :correction => @reading.to_magnetic(@declination)
  }
}

pub fn Attempt.given(self, stage: Stage) -> Bearing {
  match stage {
    :edge => @plate
    :ring => @reading
    :correction => @steered
  }
}

// How far this stage alone swung the canoe to the right.
pub fn Attempt.error(self, stage: Stage) -> Turn { @wanted(stage).turn_to(@given(stage)) }

pub fn Attempt.verdict(self, stage: Stage) -> Verdict {
  match stage {
    :edge => mark_alignment(@error(:edge))
    :ring => mark_ring(@error(:ring), @declination)
    :correction => mark_correction(@correction(), @declination)
  }
}

pub fn Attempt.is_accurate(self, stage: Stage) -> Bool { @verdict(stage) == :accurate }

pub fn Attempt.missed(self) -> List<Stage> { Stage.all.filter(stage => not @is_accurate(stage)) }

pub fn Attempt.is_clean(self) -> Bool {
  claim result == every stage: Stage { @verdict(stage) == :accurate }

  @is_accurate(:edge) and @is_accurate(:ring) and @is_accurate(:correction)
}

fn mark_alignment(error: Turn) -> Verdict {
  if error.abs() <= tolerance { return :accurate }
  if error.abs() <= sloppy_limit { return :sloppy }
  if error.abs() >= 180 - sloppy_limit { :reversed } else { :astray }
}

// A ring that's turned to the needle, and not to the map's lines, is off by the declination.
fn mark_ring(error: Turn, declination: Declination) -> Verdict {
  if (error + declination).abs() <= tolerance { :followed_needle } else { mark_alignment(error) }
}

fn mark_correction(turn: Turn, declination: Declination) -> Verdict {
  if turn == -declination { return :accurate }
  if turn == 0 { return :skipped }
  if (turn > 0) == (declination > 0) { :backward } else { :miscounted }
}

// A stage's mark depends only on what she did in it, and on what the stage before left her with.
pub proof fn stages_are_marked_apart(a: Attempt, b: Attempt) {
  claim if a.course == b.course and a.plate == b.plate { a.verdict(:edge) == b.verdict(:edge) }
  claim if a.declination == b.declination and a.plate == b.plate and a.reading == b.reading {
    a.verdict(:ring) == b.verdict(:ring)
  }

  claim if a.declination == b.declination and a.reading == b.reading and a.steered == b.steered {
    a.verdict(:correction) == b.verdict(:correction)
  }
}

pub proof fn good_work_is_never_blamed(a: Attempt) {
  claim a.is_accurate(:edge) == (a.course.gap(a.plate) <= 2)
  claim a.is_accurate(:ring) == (a.plate.gap(a.reading) <= 2)
  claim a.is_accurate(:correction) == (a.track() == a.reading)
}

// These give README.md's numbers, and not the constants above, so that a changed limit is refused.
pub proof fn edge_mistakes_are_told_apart(a: Attempt) {
  spec off = a.course.gap(a.plate)
  claim (a.verdict(:edge) == :sloppy) == (3 <= off <= 20)
  claim (a.verdict(:edge) == :astray) == (21 <= off < 160)
  claim (a.verdict(:edge) == :reversed) == (a.course.opposite().gap(a.plate) <= 20)
}

// The ring is judged by where its N points on the map. The needle points along the declination.
pub proof fn ring_mistakes_are_told_apart(a: Attempt) {
  spec north = Bearing(a.plate.degrees - a.reading.degrees)
  spec off = north.gap(Bearing(0))
  spec is_on_needle = north.gap(Bearing(a.declination)) <= 2
  claim (a.verdict(:ring) == :followed_needle) == is_on_needle
  claim (a.verdict(:ring) == :sloppy) == (3 <= off <= 20 and not is_on_needle)
  claim (a.verdict(:ring) == :astray) == (21 <= off < 160 and not is_on_needle)
  claim (a.verdict(:ring) == :reversed) == (a.plate.opposite().gap(a.reading) <= 20)
}

pub proof fn correction_mistakes_are_told_apart(a: Attempt) {
  spec turn = a.reading.turn_to(a.steered)
  claim (a.verdict(:correction) == :skipped) == (a.steered == a.reading)
  claim (a.verdict(:correction) == :backward) == (turn * a.declination > 0)
  claim (a.verdict(:correction) == :miscounted)
    == (turn * a.declination < 0 and turn.abs() != a.declination.abs())
}

// Each error is the stage's own, so none is shifted onto a neighbor.
pub proof fn errors_stay_with_their_stages(a: Attempt) {
  claim a.course.turned(a.error(:edge)) == a.plate
  claim a.plate.turned(a.error(:ring)) == a.reading
  claim a.reading.turned(a.error(:correction)) == a.track()
}

// No part of a miss goes unexplained, and three good marks never hide a bad track.
pub proof fn errors_add_up(a: Attempt) {
  claim a.course.turned(a.error(:edge) + a.error(:ring) + a.error(:correction)) == a.track()
  claim if a.is_clean() { a.course.gap(a.track()) <= 4 }
}
