// What "Show me" does, what stops it, and what it costs her, from the marks to the next lake.
import test_tabs { BrowserTab, css, open_tab, wait }
import ./paddler { add, course, cross, declination, known_lake, lay_edge, numbers, open_heron_lake }
import ./paddler { paddle, position, read_logbook, rotation, start, turn_ring, verdicts }
import ./paddler { watch_demonstration, weak_stage }
import ./session { Seeds }

with test_tabs

test "Show me does each stage, and each is logged as a miss" {
  tab = open_tab("/")
  for next in ["The edge is set", "The ring is set", ""] {
    expect tab.is_visible("“Show me” counts as a miss for this stage.")
    tab.click("Show me")
    wait(3s)
    if not next.is_empty() { tab.click(next) }
  }

  paddle(tab)
  expect tab.is_visible("You found it, with help") and not tab.is_visible("Practice:")
  expect tab.count(css(".hit")) == 0 and tab.count(css(".miss")) == 3
  tab.click("Next lake")
  cross(tab)
  expect tab.is_visible("You found the portage")
}

test "Show me lays the edge on the canoe, and along the line" {
  tab = open_tab("/")
  tab.click("Show me")
  wait(3s)
  expect rotation(tab, ".plate") == course(tab) and numbers(tab, ".pin", "cx") == [start(tab).x]
}

test "a demonstration stops when she moves on" {
  tab = open_tab("/")
  tab.click("Show me")
  tab.click("The edge is set")
  ring = rotation(tab, ".ring")
  wait(3s)
  expect rotation(tab, ".ring") == ring and ring != 0
}

test "a demonstration stops when she turns the ring, takes hold of it, or goes back" {
  tab = open_tab("/")
  lay_edge(tab, off_by: 20)
  wait(1s)
  tab.click("Show me")
  match each("button", "pointer", "back") {
    "button" => tab.click("Turn 1° clockwise")
    "pointer" => {
      tab.point_at(css("#map"), 600.0, 300.0)
      tab.pointer_down()
    }
    else => tab.click("Back")
  }

  left_at = (rotation(tab, ".plate"), rotation(tab, ".ring"))
  wait(3s)
  expect (rotation(tab, ".plate"), rotation(tab, ".ring")) == left_at and left_at.1 != 0
}

test "a right click doesn't take hold of the compass, so a demonstration goes on" {
  tab = open_tab("/")
  tab.click("Show me")
  center = position(tab, ".compass")
  tab.point_at(css("#map"), center.x, center.y)
  tab.right_click(css("#map"))
  wait(3s)
  expect rotation(tab, ".plate") == course(tab)
}

fn cross_with_correction_shown(tab: BrowserTab) {
  lay_edge(tab)
  turn_ring(tab)
  watch_demonstration(tab)
  paddle(tab)
}

const one_helped_crossing = paddler.LogbookPage {
  tally: "Out of 1 crossing, 1 found the portage, and 0 had every stage right.",
  rows: ["1 | Heron Lake | Accurate | Accurate | Shown, 0° | Portage"],
}

test "a correction that she was shown is logged as a miss, and drilled" with Seeds = known_lake {
  tab = open_heron_lake()
  cross_with_correction_shown(tab)
  expect tab.has_text(css(".outcome"), "You steered 033°")
  expect verdicts(tab) == ["Accurate", "Accurate", "Shown"]
  expect tab.is_visible("You found it, with help") and tab.texts(css(".marks .danger")) == ["Shown"]
  expect read_logbook(tab) == one_helped_crossing and weak_stage(tab) == ["Correction"]
  tab.click("Next lake")
  expect declination(tab) >= 15
}

test "help with the ring doesn't hide her own reversed edge" with Seeds = known_lake {
  tab = open_heron_lake()
  lay_edge(tab, off_by: 180)
  watch_demonstration(tab)
  tab.click("The ring is set")
  add(tab, -13)
  paddle(tab)
  expect tab.has_text(css(".outcome"), "You steered 213°") and not tab.has_text(css("h2"), "found")
  expect verdicts(tab) == ["Reversed", "Shown", "Accurate"] and tab.count(css(".slip")) == 0
  expect read_logbook(tab).rows
    == ["1 | Heron Lake | Reversed, +180° | Shown, 0° | Accurate | 2,090 m off"]
  expect weak_stage(tab) == ["Edge"]
  tab.click("Next lake")
  expect 135 <= course(tab) <= 225 and 150 <= (rotation(tab, ".plate") - course(tab)).abs() <= 210
}

test "going back before a demonstration ends doesn't undo it" with Seeds = known_lake {
  tab = open_heron_lake()
  lay_edge(tab)
  for button in ["Show me", "Back", "The edge is set"] { tab.click(button) }
  expect rotation(tab, ".ring") != 0
  turn_ring(tab)
  add(tab, -13)
  paddle(tab)
  expect verdicts(tab) == ["Accurate", "Shown", "Accurate"] and weak_stage(tab) == ["Ring"]
  tab.click("Next lake")
  expect tab.has_text(css(".lesson"), "This lake: the narrows")
}

test "a second try begins with no stage shown, and leaves the logbook as it was"
    with Seeds = known_lake {
  set_time_limit(120s)
  tab = open_heron_lake()
  cross_with_correction_shown(tab)
  tab.click("Try it again")
  cross(tab)
  expect verdicts(tab) == ["Accurate", "Accurate", "Accurate"]
  expect tab.is_visible("You found the portage") and read_logbook(tab) == one_helped_crossing
  tab.reload()
  expect read_logbook(tab) == one_helped_crossing
}

test "help on a second try is marked in the same way, and isn't recorded" with Seeds = known_lake {
  set_time_limit(120s)
  tab = open_heron_lake()
  cross(tab)
  tab.click("Try it again")
  cross_with_correction_shown(tab)
  expect verdicts(tab) == ["Accurate", "Accurate", "Shown"]
  expect tab.is_visible("You found it, with help") and tab.count(css(".miss")) == 0
}

test "a stage that was shown has the error that she left, and help is named before luck"
    with Seeds = known_lake {
  tab = open_heron_lake()
  watch_demonstration(tab)
  cross(tab, edge: 7, ring_north: 7)
  expect verdicts(tab) == ["Shown", "Sloppy", "Accurate"]
  expect tab.texts(css(".error")) == ["+7°", "−7°", "0°"]
  expect tab.is_visible("You found it, with help") and tab.texts(css(".slip text")) == ["1", "2"]
}
