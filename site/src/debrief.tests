import test_tabs { css, open_tab }
import ./paddler { course, cross, declination, label, landing, numbers, open_lake, portage }
import ./paddler { position, rotation, start, verdicts }
import ./vector { Vector }

with test_tabs

test "a careful bearing lands at the portage, and leads to another lake" {
  tab = open_tab("/")
  cross(tab)
  steered = label(course(tab) - declination(tab))
  expect tab.is_focused(css("h2", text: "You found the portage"))
  expect tab.is_visible("You steered {steered}, went along the line, and landed at the portage.")
  expect verdicts(tab) == ["Accurate", "Accurate", "Accurate"]
  expect tab.texts(css(".error")) == ["0°", "0°", "0°"]
  expect landing(tab).distance_to(portage(tab)) < 8.0
  sight = ["cx", "cy", "r"].map(attribute => numbers(tab, ".sight.is-found", attribute)[0])
  expect sight == [portage(tab).x, portage(tab).y, 50.0]

  last_start = start(tab)
  tab.click("Next lake")
  expect start(tab) != last_start and tab.is_visible("The edge is set")
  expect tab.count(css(".wake")) == 0
}

test "a reversed compass sends the canoe the other way, and costs one mark" {
  tab = open_tab("/")
  cross(tab, edge: 180)
  expect verdicts(tab) == ["Reversed", "Accurate", "Accurate"]
  expect (start(tab) - landing(tab)).bearing().degrees == course(tab)
  expect rotation(tab, ".canoe") == (course(tab) + 180) % 360
  expect tab.count(css(".slip")) == 0 and tab.count(css(".key")) == 0

  meters = (landing(tab).distance_to(portage(tab)) * 0.3).round().to_int_clamped() * 10
  expect tab.has_text(
    css(".outcome"),
    "the opposite way, and landed {meters.with_commas()} m from the portage.",
  )
}

test "several mistakes are each given their share, and their own track" {
  tab = open_tab("/")
  expect declination(tab) == 13
  cross(tab, edge: -6, ring_north: 4, correction: -1)
  expect verdicts(tab) == ["Sloppy", "Sloppy", "Backward"]
  expect tab.texts(css(".error")) == ["−6°", "−4°", "+26°"]
  expect tab.has_text(css(".outcome"), "You steered {label(course(tab) + 3)}, went 16° right of")
  expect (landing(tab) - start(tab)).bearing().label() == label(course(tab) + 16)
  for (stage, error) in [("edge", -6), ("ring", -4), ("correction", 26)] {
    dot = ".slip-{stage} .end"
    end = Vector { x: numbers(tab, dot, "cx")[0], y: numbers(tab, dot, "cy")[0] }
    expect (end - start(tab)).bearing().label() == label(course(tab) + error)
    expect ["x2", "y2"].map(axis => numbers(tab, ".slip-{stage} line", axis)[0]) == [end.x, end.y]
  }

  expect tab.texts(css(".slip text")) == ["1", "2", "3"] and tab.count(css(".key")) == 1
  advice = tab.texts(css(".marks p"))
  expect advice[0].starts_with("The line runs {label(course(tab))}")
  expect advice[1].starts_with("Your plate lay at {label(course(tab) - 6)}")
  expect advice[2].starts_with("For 13° east, {label(course(tab) - 10)} − 13°")

  expect rotation(tab, ".marks li:nth-child(1) .wanted") == course(tab)
  expect rotation(tab, ".marks li:nth-child(1) .given") == course(tab) - 6
  expect rotation(tab, ".marks li:nth-child(2) .given") == 4
  expect rotation(tab, ".marks li:nth-child(2) .wanted") == 0
  expect rotation(tab, ".marks li:nth-child(3) .wanted") == course(tab) - 23
  expect rotation(tab, ".marks li:nth-child(3) .given") == course(tab) + 3
}

test "a backward correction on a west lake sends the canoe, and its wake, to the left" {
  tab = open_lake("west")
  cross(tab, correction: -1)
  drift = -2 * declination(tab)
  track = label(course(tab) - drift)
  expect verdicts(tab) == ["Accurate", "Accurate", "Backward"]
  expect tab.texts(css(".error")) == ["0°", "0°", "−{drift}°"]
  expect tab.has_text(css(".outcome"), "went {drift}° left of the line")
  expect tab.count(css(".is-found")) == 0 and tab.count(css(".marks .is-good")) == 2
  expect tab.texts(css(".marks .danger")) == ["Backward"]

  canoe = position(tab, ".canoe")
  expect (landing(tab) - start(tab)).bearing().label() == track
  expect (canoe - start(tab)).bearing().label() == track and canoe.distance_to(landing(tab)) < 30.0
  wake = ["x1", "y1", "x2", "y2"].map(end => numbers(tab, ".wake:not(.casing)", end)[0])
  expect wake == [start(tab).x, start(tab).y, canoe.x, canoe.y]
}

test "mistakes that cancel out are called luck" {
  tab = open_tab("/")
  cross(tab, edge: 180, ring_north: 180)
  expect tab.is_visible("You found it, with some luck")
  expect verdicts(tab) == ["Reversed", "Reversed", "Accurate"]
  expect tab.texts(css(".slip text")) == ["1", "2"]
}
