// Marks the three stages of taking a bearing. Each stage is compared with what the learner had in
// her hands when she began it, so one mistake costs one mark.
import json { Json }
import ./bearing { Bearing, Declination, Needle, Turn }

// The edge and the ring are set by eye, so each may be this many degrees off. The correction is
// arithmetic, and has to be exact.
pub const tolerance = 2

// A line that's further off than this was never lined up at all.
const sloppy_limit = 20

pub table Stage | number: Int | title: Str {
  edge          | 1           | "Edge"
  ring          | 2           | "Ring"
  correction    | 3           | "Correction"
}

pub Stage is Json

pub table Verdict | title: Str {
  accurate        | "Accurate"
  sloppy          | "Sloppy"
  astray          | "Not lined up"
  reversed        | "Reversed"
  followed_needle | "Followed the needle"
  backward        | "Backward"
  skipped         | "Skipped"
  miscounted      | "Miscounted"
  shown           | "Shown"
}

pub data Attempt {
  course: Bearing,  // The map bearing from the canoe to the portage.
  declination: Declination,
  plate: Bearing,             // Where she pointed the baseplate's arrow on the map.
  reading: Bearing,           // What the ring read when she had turned it to the map's north.
  steered: Bearing,           // What it read when she had corrected it.
  shown: Set<Stage> = Set(),  // The stages at which she pressed "Show me".

  // This is none in crossings that were saved while the needle still showed the declination.
  needle: Needle? = none,
}

pub Attempt is Json

// The way that the canoe goes across the map.
pub fn Attempt.track(self) -> Bearing {
  claim result == Bearing(@steered.degrees + @declination)

  @steered.to_true(@declination)
}

// Where she saw the needle on the map.
fn Attempt.drawn_needle(self) -> Turn {
  if @needle is some(needle) { needle } else { @declination }
}

// How far she turned the ring to correct it.
pub fn Attempt.correction(self) -> Turn { @reading.turn_to(@steered) }

// What would have been right at this stage, given the stage before it.
pub fn Attempt.wanted(self, stage: Stage) -> Bearing {
  match stage {
    :edge => @course
    :ring => @plate
    :correction => @reading.to_magnetic(@declination)
  }
}

pub fn Attempt.given(self, stage: Stage) -> Bearing {
  match stage {
    :edge => @plate
    :ring => @reading
    :correction => @steered
  }
}

// How far this stage alone swung the canoe to the right.
pub fn Attempt.error(self, stage: Stage) -> Turn { @wanted(stage).turn_to(@given(stage)) }

pub fn Attempt.verdict(self, stage: Stage) -> Verdict {
  if @shown.has(stage) { :shown } else { @mark_compass(stage) }
}

// The mark for the compass as she left it, whoever set it.
fn Attempt.mark_compass(self, stage: Stage) -> Verdict {
  match stage {
    :edge => mark_alignment(@error(:edge))
    :ring => mark_ring(@error(:ring), @drawn_needle())
    :correction => mark_correction(@correction(), @declination)
  }
}

pub fn Attempt.is_accurate(self, stage: Stage) -> Bool { @verdict(stage) == :accurate }

// The stages that sent the canoe off its line. One that she was shown, and left right, didn't.
pub fn Attempt.slips(self) -> List<Stage> {
  Stage.all.filter(stage => @mark_compass(stage) != :accurate)
}

pub fn Attempt.had_help(self) -> Bool { not @shown.is_empty() }

// The compass was left right at every stage, with help or without.
pub spec fn is_well_set(a: Attempt) -> Bool {
  a.course.gap(a.plate) <= 2 and a.plate.gap(a.reading) <= 2 and a.track() == a.reading
}

pub fn Attempt.is_clean(self) -> Bool {
  claim result == every stage: Stage { @verdict(stage) == :accurate }

  @is_accurate(:edge) and @is_accurate(:ring) and @is_accurate(:correction)
}

fn mark_alignment(error: Turn) -> Verdict {
  if error.abs() <= tolerance { return :accurate }
  if error.abs() <= sloppy_limit { return :sloppy }
  if error.abs() >= 180 - sloppy_limit { :reversed } else { :astray }
}

// A ring that's turned to the needle, and not to the map's lines, is off by the needle's angle.
fn mark_ring(error: Turn, needle: Turn) -> Verdict {
  if (error + needle).abs() <= tolerance { :followed_needle } else { mark_alignment(error) }
}

fn mark_correction(turn: Turn, declination: Declination) -> Verdict {
  if turn == -declination { return :accurate }
  if turn == 0 { return :skipped }
  if (turn > 0) == (declination > 0) { :backward } else { :miscounted }
}

// A stage's mark depends only on what she did in it, and on what the stage before left her with. So
// help in one stage never changes the mark of another.
pub proof fn stages_are_marked_apart(a: Attempt, b: Attempt, stage: Stage) {
  spec is_same_work = match stage {
    :edge => a.course == b.course and a.plate == b.plate
    :ring => a.drawn_needle() == b.drawn_needle() and a.plate == b.plate and a.reading == b.reading
    :correction =>
      a.declination == b.declination and a.reading == b.reading and a.steered == b.steered
  }

  claim if is_same_work and a.shown.has(stage) == b.shown.has(stage) {
    a.verdict(stage) == b.verdict(stage)
  }
}

pub proof fn help_never_counts_as_right(a: Attempt, stage: Stage) {
  claim (a.verdict(stage) == :shown) == a.shown.has(stage)
  claim if a.shown.has(stage) {
    not a.is_accurate(stage) and not a.is_clean() and a.had_help()
  }
}

pub proof fn good_work_is_never_blamed(a: Attempt) {
  claim a.is_accurate(:edge) == (not a.shown.has(:edge) and a.course.gap(a.plate) <= 2)
  claim a.is_accurate(:ring) == (not a.shown.has(:ring) and a.plate.gap(a.reading) <= 2)
  claim a.is_accurate(:correction) == (not a.shown.has(:correction) and a.track() == a.reading)
}

// These give README.md's numbers, and not the constants above, so that a changed limit is refused.
pub proof fn edge_mistakes_are_told_apart(a: Attempt) {
  require not a.shown.has(:edge)

  spec off = a.course.gap(a.plate)
  claim (a.verdict(:edge) == :sloppy) == (3 <= off <= 20)
  claim (a.verdict(:edge) == :astray) == (21 <= off < 160)
  claim (a.verdict(:edge) == :reversed) == (a.course.opposite().gap(a.plate) <= 20)
}

// The ring is judged by where its N points on the map. A crossing that was saved with no needle is
// judged as it was then, when the needle pointed along the declination.
pub proof fn ring_mistakes_are_told_apart(a: Attempt) {
  require not a.shown.has(:ring)

  spec north = Bearing(a.plate.degrees - a.reading.degrees)
  spec off = north.gap(Bearing(0))
  spec needle = if a.needle is some(drawn) { Bearing(drawn) } else { Bearing(a.declination) }
  spec is_on_needle = north.gap(needle) <= 2
  claim (a.verdict(:ring) == :followed_needle) == is_on_needle
  claim (a.verdict(:ring) == :sloppy) == (3 <= off <= 20 and not is_on_needle)
  claim (a.verdict(:ring) == :astray) == (21 <= off < 160 and not is_on_needle)
  claim (a.verdict(:ring) == :reversed) == (a.plate.opposite().gap(a.reading) <= 20)
}

pub proof fn correction_mistakes_are_told_apart(a: Attempt) {
  require not a.shown.has(:correction)

  spec turn = a.reading.turn_to(a.steered)
  claim (a.verdict(:correction) == :skipped) == (a.steered == a.reading)
  claim (a.verdict(:correction) == :backward) == (turn * a.declination > 0)
  claim (a.verdict(:correction) == :miscounted)
    == (turn * a.declination < 0 and turn.abs() != a.declination.abs())
}

// Each error is the stage's own, so none is shifted onto a neighbor.
pub proof fn errors_stay_with_their_stages(a: Attempt) {
  claim a.course.turned(a.error(:edge)) == a.plate
  claim a.plate.turned(a.error(:ring)) == a.reading
  claim a.reading.turned(a.error(:correction)) == a.track()
}

// No part of a miss goes unexplained, and three good marks never hide a bad track.
pub proof fn errors_add_up(a: Attempt) {
  claim a.course.turned(a.error(:edge) + a.error(:ring) + a.error(:correction)) == a.track()
  claim if a.is_clean() { is_well_set(a) }
  claim if is_well_set(a) { a.course.gap(a.track()) <= 4 }
}

// She laid the edge accurately, put the ring's N on the needle, and made no correction.
pub spec fn trusts_the_needle(a: Attempt) -> Bool {
  a.course.gap(a.plate) <= 2
    and a.needle is some(needle)
    and Bearing(a.plate.degrees - a.reading.degrees).gap(Bearing(needle)) <= 2
    and a.steered == a.reading
}

// No declination comes near to making up for the needle.
pub proof fn the_needle_leads_astray(a: Attempt, needle: Needle) {
  require a.needle == needle and trusts_the_needle(a)
  claim a.course.turned(a.declination - needle).gap(a.track()) <= 4
  claim a.course.gap(a.track()) >= 19
}
