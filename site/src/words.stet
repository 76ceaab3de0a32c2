// What the page says about numbers and marks.
import ./bearing { Declination }
import ./drill { Drill }
import ./marking { Attempt, Stage }

const was_shown = "You asked to be shown, which counts as a miss."

pub fn side(declination: Declination) -> Str {
  if declination > 0 { "east" } else { "west" }
}

pub fn declination(degrees: Declination) -> Text { "{degrees.abs()}° {side(degrees)}" }

pub fn signed(degrees: Int) -> Text {
  if degrees == 0 { "0°" } else if degrees > 0 { "+{degrees}°" } else { "−{-degrees}°" }
}

pub fn headline(drill: Drill) -> Text {
  if drill.landing().island is some(island) { return "Aground on {island}" }
  if not drill.found_portage() { return "The wrong stretch of shore" }
  if drill.attempt().had_help() { return "You found it, with help" }
  if drill.attempt().is_clean() { "You found the portage" } else { "You found it, with some luck" }
}

pub fn outcome(drill: Drill) -> Text {
  attempt = drill.attempt()
  drift = attempt.course.turn_to(attempt.track())
  line = match drift {
    0 => "along the line"
    180 => "the opposite way"
    else => "{drift.abs()}° {if drift > 0 { "right" } else { "left" }} of the line"
  }

  place = if drill.meters_off() <= 10 { "at" } else { "{drill.meters_off().with_commas()} m from" }
  "You steered {attempt.steered.label()}, went {line}, and landed {place} the portage."
}

pub fn explanation(attempt: Attempt, stage: Stage) -> Text {
  match stage {
    :edge => explain_edge(attempt)
    :ring => explain_ring(attempt)
    :correction => explain_correction(attempt)
  }
}

fn explain_edge(attempt: Attempt) -> Text {
  facts = "The line runs {attempt.course.label()}, and your arrow pointed {attempt.plate.label()}."
  match attempt.verdict(:edge) {
    :accurate => facts
    :shown => "{facts} {was_shown}"
    :sloppy => "{facts} Check both ends of the edge."
    :reversed => "{facts} It has to point from the canoe to the portage."
    else => "{facts} Swing the plate until its edge lies on the line."
  }
}

fn explain_ring(attempt: Attempt) -> Text {
  facts = "Your plate lay at {attempt.plate.label()}, and you read {attempt.reading.label()}."
  match attempt.verdict(:ring) {
    :accurate => facts
    :shown => "{facts} {was_shown}"
    :sloppy => "{facts} The ring’s lines weren’t quite parallel to the map’s."
    :reversed => "{facts} The ring’s N pointed down the map, to the south."
    :followed_needle => "{facts} The ring’s N was on the needle, and not on the map’s north."
    else => "{facts} Turn the ring until its N points up the map."
  }
}

fn explain_correction(attempt: Attempt) -> Text {
  size = attempt.declination.abs()
  sum = "{attempt.reading.label()} {if attempt.declination > 0 { "−" } else { "+" }} {size}°"
  facts = "For {declination(attempt.declination)}, {sum} is {attempt.wanted(:correction).label()}."
  turn = attempt.correction()
  done = "You {if turn > 0 { "added" } else { "subtracted" }} {turn.abs()}°"
  match attempt.verdict(:correction) {
    :accurate => facts
    :shown => "{facts} {was_shown}"
    :skipped => "{facts} You left the ring as it was."
    :backward => "{facts} {done} instead. East is least, and west is best."
    else => "{facts} {done}."
  }
}
