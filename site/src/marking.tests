// Where a test is about the arithmetic, its four bearings are written out.
import ./samples { attempt, clean, clean_but }

fn verdicts(marked: Attempt) -> List<Verdict> { Stage.all.map(stage => marked.verdict(stage)) }

test "a careful bearing is clean, even across north" {
  expect attempt(70, 70, 70, 58).is_clean()
  expect attempt(359, 1, 359, 347).is_clean()
  expect attempt(355, 355, 355, 7, declination: -12).is_clean()
}

test "a sloppy edge costs one mark, though every later number is wrong too" {
  sloppy = attempt(70, 76, 76, 64)
  expect verdicts(sloppy) == [:sloppy, :accurate, :accurate]
  expect sloppy.error(:edge) == 6 and sloppy.track() == Bearing(76)
}

test "a reversed plate and a reversed ring are told apart" {
  expect verdicts(attempt(70, 250, 250, 238)) == [:reversed, :accurate, :accurate]
  expect verdicts(attempt(70, 70, 250, 238)) == [:accurate, :reversed, :accurate]
}

test "mistakes that cancel out are both marked" {
  lucky = attempt(70, 250, 70, 58)
  expect lucky.track() == lucky.course
  expect verdicts(lucky) == [:reversed, :reversed, :accurate]
}

// The plate lies at 046°, so the ring's N is on the needle when it reads 046° less the needle's
// angle.
test "a ring is on the needle within two degrees of it, and beyond that isn't lined up" {
  (needle, on_needle) = each((70, 336), (-70, 116), (45, 1), (-135, 181))
  marks = [-3, -2, 0, 2, 3].map(off => {
    attempt(46, 46, on_needle + off, 0, declination: 13, needle: needle).verdict(:ring)
  })

  expect marks == [:astray, :followed_needle, :followed_needle, :followed_needle, :astray]
}

test "a ring isn't on the needle if it's turned the other way, or by the declination, or shown" {
  expect attempt(46, 46, 116, 116).verdict(:ring) == :astray
  expect attempt(46, 46, 33, 33, declination: 13).verdict(:ring) == :sloppy
  expect attempt(46, 46, 336, 336, shown: [:ring]).verdict(:ring) == :shown
}

test "in a crossing that was saved with no needle, the needle lay along the declination" {
  (declination, on_needle, other_side) = each((12, 58, 82), (-12, 82, 58))
  readings = [-3, -2, 0, 2, 3].map(off => on_needle + off) + [other_side]
  marks = readings.map(reading => {
    attempt(70, 70, reading, 0, declination: declination, needle: none).verdict(:ring)
  })

  expect marks == [:sloppy, :followed_needle, :followed_needle, :followed_needle, :sloppy, :sloppy]
}

test "only the stages that went wrong are listed as slips" {
  expect clean.slips() == []
  expect clean_but(ring: -12).slips() == [:ring]
  expect clean_but(edge: 6, correction: :skipped).slips() == [:edge, :correction]
  expect clean_but(edge: 6, shown: [:edge, :ring]).slips() == [:edge]
}

test "a stage that was shown is a miss however the compass was left, and keeps its error" {
  helped = clean_but(shown: [:correction])
  expect verdicts(helped) == [:accurate, :accurate, :shown] and not helped.is_clean()

  stopped = clean_but(edge: 180, ring: 6, correction: :backward, shown: [:edge])
  expect verdicts(stopped) == [:shown, :sloppy, :backward] and stopped.error(:edge) == 180
}

test "a backward correction misses by twice the declination" {
  backward = attempt(70, 70, 70, 82)
  expect verdicts(backward) == [:accurate, :accurate, :backward]
  expect backward.error(:correction) == 24 and backward.track() == Bearing(94)
  expect attempt(5, 5, 5, 353, declination: -12).verdict(:correction) == :backward
}

expect attempt(70, 70, 70, 70).verdict(:correction) == :skipped
expect attempt(70, 70, 70, 59).verdict(:correction) == :miscounted
expect attempt(70, 160, 160, 148).verdict(:edge) == :astray

test "each mark is shown by its own name" {
  expect Verdict.all.map(verdict => "{verdict.name}: {verdict.title}") == [
    "accurate: Accurate", "sloppy: Sloppy", "astray: Not lined up", "reversed: Reversed",
    "followed_needle: Followed the needle", "backward: Backward", "skipped: Skipped",
    "miscounted: Miscounted", "shown: Shown",
  ]
}
