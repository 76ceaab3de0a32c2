// Lakes and attempts that are simple enough to work out by hand, for several modules' tests.
import ./bearing { Bearing, Declination, Needle }
import ./crossing { Crossing }
import ./drill { Drill }
import ./lake { Island, Lake }
import ./lesson { Lesson }
import ./logbook { Entry, Logbook }
import ./marking { Attempt, Stage }
import ./outline { Coordinate, Outline, Point }
import ./party { Party }

pub fn box(west: Coordinate, north: Coordinate, east: Coordinate, south: Coordinate) -> Outline {
  corners = [(west, north), (east, north), (east, south), (west, south)]
  Outline { corners: corners.map(((x, y)) => Point { x, y }) }
}

// Its shore runs from 100 to 900 each way, and the declination is 12° east.
pub fn square_lake(islands: List<Outline>) -> Lake {
  Lake {
    name: "Square Lake",
    declination: 12,
    shore: box(100, 100, 900, 900),
    islands: islands.map(shore => Island { name: "Island {shore.corners[0].x}", shore }),
  }
}

// It runs due east from (400, 500), and passes north of an island.
pub fn eastward() -> Crossing {
  water = square_lake([box(600, 560, 700, 700)])
  Crossing.of(water, Point { x: 400, y: 500 }, Point { x: 897, y: 500 }) else panic("it's clear")
}

// For a test of the numbers themselves. The declination is 12° east, and the needle 70° clockwise,
// unless a test says otherwise.
pub fn attempt(
  course: Int,
  plate: Int,
  reading: Int,
  steered: Int,
  declination: Declination = 12,
  needle: Needle? = 70,
  shown: List<Stage> = [],
) -> Attempt {
  Attempt {
    course: Bearing(course),
    declination,
    plate: Bearing(plate),
    reading: Bearing(reading),
    steered: Bearing(steered),
    shown: Set.of(shown),
    needle,
  }
}

pub type Correction = right | skipped | backward | off_by(Int)

// Work on a line of 070°. The edge is this many degrees off, and so is the reading, and each stage
// is otherwise right for what the one before it left.
pub fn clean_but(
  edge: Int = 0,
  ring: Int = 0,
  correction: Correction = :right,
  declination: Declination = 12,
  shown: List<Stage> = [],
) -> Attempt {
  reading = 70 + edge + ring
  steered = match correction {
    :right => reading - declination
    :skipped => reading
    :backward => reading + declination
    :off_by(degrees) => reading - declination + degrees
  }

  attempt(70, 70 + edge, reading, steered, declination: declination, shown: shown)
}

pub fn clean_on(course: Int) -> Attempt { attempt(course, course, course, course - 12) }

pub const clean = clean_on(70)
pub const sloppy_edge = clean_but(edge: 6)
pub const reversed_edge = clean_but(edge: 180)
pub const sloppy_ring = clean_but(ring: 6)
pub const reversed_ring = clean_but(ring: 180)
pub const backward_east = clean_but(correction: :backward)
pub const backward_west = clean_but(correction: :backward, declination: -12)

pub fn logbook_of(attempts: List<Attempt>) -> Logbook {
  var book = Logbook {}
  for made in attempts {
    book.add(Entry { lake: "Square Lake", attempt: made, found_portage: false, meters_off: 300 })
  }

  book
}

// Their ids count from 1, their logbooks are empty, and it's the first one's turn.
pub fn party_of(names: List<Text>) -> Party {
  var made = Party(Logbook {})
  for index, name in names {
    {
      if index == 0 { made.rename(1, name) } else { made.add(name) }
    } catch _ {
      panic("{name} was refused")
    }
  }

  made
}

pub fn landed(made: Attempt) -> Entry {
  Entry { lake: "Square Lake", attempt: made, found_portage: true, meters_off: 10 }
}

// A drill that's ready to paddle, with each stage this many degrees off. The course is whatever the
// seed gives, so each stage is set from the one before it.
pub fn worked(
  edge: Int = 0,
  ring: Int = 0,
  correction: Int = 0,
  lesson: Lesson = :open_water,
) -> Drill {
  var drill = Drill(lesson, 1)
  drill.nudge(drill.compass.plate.turn_to(drill.crossing.course) + edge)
  drill.advance()
  drill.nudge(-drill.compass.ring_north().degrees - ring)
  drill.advance()
  drill.nudge(-drill.crossing.lake.declination + correction)
  drill
}

// Bow is in a checkout, and has done this many of its lakes right.
pub fn checking(done: Int) -> Party {
  var made = party_of(["Bow", "Stern"])
  made.begin_checkout(made.whose_turn(), 0)
  for _ in 0..done { made.record(made.next_assignment(), landed(clean)) }

  made
}

pub fn names_in(party: Party) -> List<Text> { party.paddlers.map(paddler => paddler.name) }
