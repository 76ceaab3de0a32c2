// Reads the map and the compass back as they're drawn.
import test_tabs { BrowserTab, css, open_tab }
import ./drill { Drill }
import ./lesson { Lesson }
import ./outline { Outline, Segment }
import ./paddler { FixedSeed, course, cross, declination, lay_edge, numbers, open_lake, portage }
import ./paddler { rotation, seen_at, start }
import ./samples { backward_east, backward_west, clean, logbook_of, reversed_edge, reversed_ring }
import ./samples { sloppy_edge, sloppy_ring }
import ./session { Seeds }

with test_tabs

// The lake's shore is the first.
fn drawn_shores(tab: BrowserTab) -> List<Outline> {
  List.filled_by(1 + tab.count(css(".island")), index => {
    pairs = numbers(tab, ".chart > polygon:nth-of-type({index + 1})", "points").chunks(2)
    Outline { corners: pairs.map(pair => Vector { x: pair[0], y: pair[1] }.rounded()) }
  })
}

test "the page draws the very lake and compass that her lesson is given"
    with Seeds = FixedSeed { seed: 780 } {
  (kind, made) = each(
    (Lesson.open_water, clean),
    (Lesson.narrows, sloppy_edge),
    (Lesson.about_face, reversed_edge),
    (Lesson.fine_ring, sloppy_ring),
    (Lesson.upside_down, reversed_ring),
    (Lesson.far_east, backward_east),
    (Lesson.far_west, backward_west),
  )
  tab = paddler.open_with(logbook_of([made]))
  given = Drill(kind, 780)
  water = given.crossing.lake
  expect drawn_shores(tab) == [water.shore] + water.islands.map(island => island.shore)
  expect [start(tab), portage(tab)] == given.pins() and course(tab) == given.crossing.course.degrees
  expect declination(tab) == water.declination and tab.texts(css(".lake-name")) == [water.name]
  expect rotation(tab, ".plate") == given.compass.plate.degrees
  expect rotation(tab, ".ring") == given.compass.ring_north().degrees
  expect rotation(tab, ".needle") == given.needle
}

test "the pencil line runs over drawn water to the portage" {
  tab = open_tab("/")
  end = Vector { x: numbers(tab, ".pencil", "x2")[0], y: numbers(tab, ".pencil", "y2")[0] }
  expect end == portage(tab) and tab.is_visible("Portage") and tab.count(css(".island")) >= 12
  line = Segment { from: start(tab).rounded(), to: end.rounded() }
  for index, shore in drawn_shores(tab) {
    expect shore.avoids(line) and shore.contains(line.from) == (index == 0)
  }
}

test "the canoe and the sign are at their own ends of the line" {
  tab = open_tab("/")
  expect paddler.position(tab, ".canoe") == start(tab)
  expect paddler.position(tab, ".sign").distance_to(portage(tab)) < 90.0
}

test "every shore that has shallows round it is drawn as land" {
  tab = open_tab("/")
  shallows = ".shallows > g:first-child > polygon"
  expect tab.count(css(shallows)) == 1 + tab.count(css(".island"))
  for place in 1..=tab.count(css(shallows)) {
    expect numbers(tab, "{shallows}:nth-of-type({place})", "points")
      == numbers(tab, ".chart > polygon:nth-of-type({place})", "points")
  }
}

test "the canoe lands on the first drawn shore in its way, and the heading says which kind" {
  set_time_limit(120s)
  tab = open_tab("/")
  cross(tab, edge: each(-6, 16, 180))
  landing = paddler.landing(tab)
  ahead = vector.toward((landing - start(tab)).angle()) * 3.0
  short = Segment { from: start(tab).rounded(), to: (landing - ahead).rounded() }
  beyond = Segment { from: short.from, to: (landing + ahead).rounded() }
  shores = drawn_shores(tab)
  expect shores.all(shore => shore.avoids(short)) and shores.any(shore => not shore.avoids(beyond))
  expect tab.has_text(css("h2"), "Aground on") == shores[0].avoids(beyond)
  expect tab.is_visible("The wrong stretch of shore") != shores[0].avoids(beyond)
}

test "the map's diagram leans the way that the map says" {
  side = each("east", "west")
  tab = open_lake(side)
  expect rotation(tab, ".magnetic-north") == declination(tab)

  true_north = tab.bounding_box(css(".true-north"))
  expect true_north.width < true_north.height / 30.0
  for part in [".magnetic-north", ".magnetic:not(.stated)"] {
    expect (seen_at(tab, part).x > seen_at(tab, ".true-north").x) == (side == "east")
  }
}

test "the map's north lines run straight up it, and their arrows are at the top" {
  tab = open_tab("/")
  map = tab.bounding_box(css("#map"))
  lines = tab.bounding_boxes(css(".north-lines line"))
  arrows = tab.bounding_boxes(css(".north-lines path"))
  expect lines.size == 11 and arrows.size == 11
  for index, line in lines {
    selector = ".north-lines line:nth-of-type({index + 1})"
    expect numbers(tab, selector, "x1") == numbers(tab, selector, "x2")
    tip = numbers(tab, ".north-lines path:nth-of-type({index + 1})", "d")
    expect tip[0] == numbers(tab, selector, "x1")[0] and tip[1] < numbers(tab, selector, "y1")[0]
    expect line.width < 1.0 and line.height > map.height * 0.98
    expect arrows[index].y < line.y
      and arrows[index].x < line.x < arrows[index].x + arrows[index].width
  }

  // Wherever the compass lies, one of them shows through its dial.
  across = [map.x] + lines.map(line => line.x) + [map.x + map.width]
  reach = 2.0 * numbers(tab, ".dial", "r")[0] * map.width / 1200.0
  for index in 1..across.size { expect 0.0 < across[index] - across[index - 1] < reach }
}

test "the scale bar is 500 m, at 3 m to a unit" {
  tab = open_tab("/")
  expect numbers(tab, ".scale-bar:not(.dark)", "d")[2].is_near(166.67, 0.01)
  expect tab.texts(css(".scale-bar ~ text")) == ["0", "500 m"]
}

test "the number that's printed at the ring's index is the reading" {
  tab = open_tab("/")
  lay_edge(tab)
  expect rotation(tab, ".index") == course(tab)
  expect tab.texts(css(".main dd")) == [paddler.label(course(tab) - rotation(tab, ".ring"))]
  labels = tab.texts(css(".graduation")).join(" ")
  expect labels == "N 30 60 E 120 150 S 210 240 W 300 330"
  expect rotation(tab, ".graduation:nth-of-type(4)") == 90
}
