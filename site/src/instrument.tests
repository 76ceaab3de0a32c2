// She lines the compass up by eye, so each part has to be drawn the way that it's marked.
import test_tabs { BrowserTab, css, open_tab, wait }
import ./bearing
import ./paddler { course, declination, known_lake, label, lay_edge, open_lake, paddle, rotation }
import ./paddler { seen_bearing, setting_off, turn_ring, verdicts }
import ./session { Seeds }
import ./vector { Vector }

with test_tabs

// The corners of a path that's drawn by M, L, H and V.
fn corners(tab: BrowserTab, selector: Str) -> List<Vector> {
  path = tab.attribute(css(selector), "d") else panic("{selector} isn't a path")
  words = path.split(' ').list()
  var pen = Vector {}, found = List<Vector>()
  for index, word in words {
    if word == "Z" or word.to_float() is not none { continue }
    numbers = words[index + 1..min(index + 3, words.size)].filter_map(next => next.to_float())
    pen = match word {
      "M" | "L" => Vector { x: numbers[0], y: numbers[1] }
      "H" => Vector { ..pen, x: numbers[0] }
      "V" => Vector { ..pen, y: numbers[0] }
      else => panic("{selector} uses {word}")
    }

    found.push(pen)
  }

  found
}

// An arrow points up if it's the same on both sides, and comes to a single point at the top.
fn points_up(arrow: [Vector]) -> Bool {
  top = arrow.map(corner => corner.y).min() else return false
  arrow.all(corner => arrow.has(Vector { ..corner, x: -corner.x }))
    and arrow.all(corner => corner.y > top or corner.x == 0.0)
}

test "before they're turned, the plate's edges and every arrow run straight up" {
  tab = open_tab("/")
  expect corners(tab, ".edges").map(corner => corner.x) == [-112.0, -112.0, 112.0, 112.0]
  for arrow in [".travel", ".shed", ".needle .north"] { expect points_up(corners(tab, arrow)) }
}

test "the needle's north end is the red one" {
  tab = open_tab("/")
  fills = [".north", ".south"].map(end => tab.attribute(css(".needle {end}"), "fill") else "")
  expect fills == ["#d92b1c", "#ffffff"]
}

test "the ring has a tick every two degrees, and a long one every ten" {
  tab = open_tab("/")
  for (ticks, spacing) in [(".ticks:not(.tens)", 2), (".ticks.tens", 10)] {
    bearings = corners(tab, ticks).map(end => Int(end.bearing().degrees))
    expect bearings == List.filled_by(2 * 360 / spacing, end => end / 2 * spacing)
  }
}

test "each green handle is drawn where a hand swings the plate" {
  tab = open_tab("/")
  upright = Compass { center: Vector {}, plate: bearing.Bearing(0), reading: bearing.Bearing(0) }
  for handle in [1, 2] {
    pad = paddler.position(tab, ".handle:nth-of-type({handle}) > g")
    expect upright.plate_grip(pad) == some(:swing)
  }
}

test "once the edge and the ring are set, the arrow is seen on the line, and the N at north" {
  tab = open_tab("/")
  lay_edge(tab)
  turn_ring(tab)
  wait(1s)
  for part in [".edges", ".travel", ".index"] { expect seen_bearing(tab, part) == course(tab) }
  expect seen_bearing(tab, ".shed") == 0
  for (point, degrees) in [(1, 0), (4, 90), (7, 180), (10, 270)] {
    expect seen_bearing(tab, ".graduation:nth-of-type({point})") == degrees
  }
}

test "once the ring is set, its lines are seen to run with the map's, red half to the north" {
  tab = open_tab("/")
  lay_edge(tab, off_by: 40)
  turn_ring(tab)
  wait(1s)
  hub = paddler.seen_at(tab, ".needle circle")
  northern = tab.bounding_boxes(css(".orienting.north[d*=v]"))
  southern = tab.bounding_boxes(css(".orienting:not(.north)[d*=v]"))
  expect northern.size == 6 and southern.size == 6
  expect northern.all(line => line.width < 0.1 and (line.y + line.height).is_near(hub.y, 0.5))
  expect southern.all(line => line.width < 0.1 and line.y.is_near(hub.y, 0.5))
}

test "a ring that's turned to the drawn needle is marked as following it" {
  tab = open_lake(each("east", "west"))
  lay_edge(tab)
  turn_ring(tab, north_at: rotation(tab, ".needle"))
  paddle(tab)
  expect verdicts(tab) == ["Accurate", "Followed the needle", "Skipped"]
  expect tab.count(css(".is-found")) == 0
}

test "following the needle sends the canoe far from the line" with Seeds = known_lake {
  tab = open_tab("/")
  lay_edge(tab)
  expect tab.has_text(css(".coach"), "the map isn’t lying with its north to the north")
  turn_ring(tab, north_at: rotation(tab, ".needle"))
  paddle(tab)
  expect verdicts(tab) == ["Accurate", "Followed the needle", "Skipped"]
  expect tab.texts(css(".error")) == ["0°", "−70°", "+13°"]
  expect tab.has_text(css(".outcome"), "You steered 336°, went 57° left of the line")
  expect not tab.has_text(css("h2"), "found")
}

test "a ring that's off by the declination is only sloppy" with Seeds = known_lake {
  tab = open_tab("/")
  paddler.cross(tab, ring_north: 13, correction: 0)
  expect verdicts(tab) == ["Accurate", "Sloppy", "Skipped"]
  expect tab.texts(css(".error")) == ["0°", "−13°", "+13°"]
  expect tab.is_visible("You found it, with some luck")
}

test "the needle is seen at the same angle in every stage, and on a second try"
    with Seeds = known_lake {
  tab = open_tab("/")
  tab.set_reduced_motion(true)
  for _ in 0..2 {
    for next in setting_off {
      tab.press("shift+right")
      expect seen_bearing(tab, ".needle .north") == 70
      tab.click(next)
    }

    tab.click("Try it again")
  }
}

test "a right correction turns the ring's N by the declination, and she paddles on that reading" {
  tab = open_lake(each("east", "west"))
  lay_edge(tab)
  turn_ring(tab)
  paddler.add(tab, -declination(tab))
  expect rotation(tab, ".ring") == declination(tab).floor_mod(360)

  tab.click("Paddle")
  steered = course(tab) - declination(tab)
  expect tab.is_visible("Paddling on {label(steered)}") and rotation(tab, ".in-hand .plate") == 0
  expect label(-rotation(tab, ".in-hand .ring")) == label(steered)
}
