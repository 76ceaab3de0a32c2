// Reads the map and the compass back as they're drawn.
import test_tabs { BrowserTab, css, open_tab }
import ./outline { Outline, Segment }
import ./paddler { course, cross, declination, lay_edge, numbers, portage, rotation, start }

with test_tabs

// The lake's shore is the first.
fn drawn_shores(tab: BrowserTab) -> List<Outline> {
  List.filled_by(1 + tab.count(css(".island")), index => {
    pairs = numbers(tab, ".chart > polygon:nth-of-type({index + 1})", "points").chunks(2)
    Outline { corners: pairs.map(pair => Vector { x: pair[0], y: pair[1] }.rounded()) }
  })
}

test "the pencil line runs over drawn water to the portage" {
  tab = open_tab("/")
  end = Vector { x: numbers(tab, ".pencil", "x2")[0], y: numbers(tab, ".pencil", "y2")[0] }
  expect end == portage(tab) and tab.is_visible("Portage") and tab.count(css(".island")) >= 12
  line = Segment { from: start(tab).rounded(), to: end.rounded() }
  for index, shore in drawn_shores(tab) {
    expect shore.avoids(line) and shore.contains(line.from) == (index == 0)
  }
}

test "the canoe lands on the first drawn shore in its way, and the heading says which kind" {
  set_time_limit(120s)
  tab = open_tab("/")
  cross(tab, edge: each(-6, 16, 180))
  landing = Vector { x: numbers(tab, ".landing", "cx")[0], y: numbers(tab, ".landing", "cy")[0] }
  ahead = vector.toward((landing - start(tab)).angle()) * 3.0
  short = Segment { from: start(tab).rounded(), to: (landing - ahead).rounded() }
  beyond = Segment { from: short.from, to: (landing + ahead).rounded() }
  shores = drawn_shores(tab)
  expect shores.all(shore => shore.avoids(short)) and shores.any(shore => not shore.avoids(beyond))
  expect tab.has_text(css("h2"), "Aground on") == shores[0].avoids(beyond)
  expect tab.is_visible("The wrong stretch of shore") != shores[0].avoids(beyond)
}

test "the map's diagram and the needle lean the way that the map says" {
  tab = open_tab("/")
  expect rotation(tab, ".magnetic-north") == declination(tab)
  expect rotation(tab, ".needle") == declination(tab)
}

test "the scale bar is 500 m, at 3 m to a unit" {
  expect numbers(open_tab("/"), ".scale-bar:not(.dark)", "d")[2].is_near(166.67, 0.01)
}

test "the number that's printed at the ring's index is the reading" {
  tab = open_tab("/")
  lay_edge(tab)
  expect rotation(tab, ".index") == course(tab)
  expect tab.texts(css(".main dd")) == [paddler.label(course(tab) - rotation(tab, ".ring"))]
  labels = tab.texts(css(".graduation")).join(" ")
  expect labels == "N 30 60 E 120 150 S 210 240 W 300 330"
  expect rotation(tab, ".graduation:nth-of-type(4)") == 90
}
