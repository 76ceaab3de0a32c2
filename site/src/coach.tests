// What "Show me" costs her, from the marks to the next lake.
import test_tabs { BrowserTab, css }
import ./paddler { add, course, cross, declination, lay_edge, open_heron_lake, paddle }
import ./paddler { read_logbook, rotation, turn_ring, verdicts, watch_demonstration, weak_stage }
import ./session { Seeds }

with test_tabs
with Seeds = paddler.known_lake

fn cross_with_correction_shown(tab: BrowserTab) {
  lay_edge(tab)
  turn_ring(tab)
  watch_demonstration(tab)
  paddle(tab)
}

const one_helped_crossing = paddler.LogbookPage {
  tally: "Out of 1 crossing, 1 found the portage, and 0 had every stage right.",
  rows: ["1 | Heron Lake | Accurate | Accurate | Shown, 0° | Portage"],
}

test "a correction that she was shown is logged as a miss, and drilled" {
  tab = open_heron_lake()
  cross_with_correction_shown(tab)
  expect tab.has_text(css(".outcome"), "You steered 033°")
  expect verdicts(tab) == ["Accurate", "Accurate", "Shown"]
  expect tab.is_visible("You found it, with help") and tab.texts(css(".marks .danger")) == ["Shown"]
  expect read_logbook(tab) == one_helped_crossing and weak_stage(tab) == ["Correction"]
  tab.click("Next lake")
  expect declination(tab) >= 15
}

test "help with the ring doesn't hide her own reversed edge" {
  tab = open_heron_lake()
  lay_edge(tab, off_by: 180)
  watch_demonstration(tab)
  tab.click("The ring is set")
  add(tab, -13)
  paddle(tab)
  expect tab.has_text(css(".outcome"), "You steered 213°") and not tab.has_text(css("h2"), "found")
  expect verdicts(tab) == ["Reversed", "Shown", "Accurate"] and tab.count(css(".slip")) == 0
  expect read_logbook(tab).rows
    == ["1 | Heron Lake | Reversed, +180° | Shown, 0° | Accurate | 2,090 m off"]
  expect weak_stage(tab) == ["Edge"]
  tab.click("Next lake")
  expect 135 <= course(tab) <= 225 and 150 <= (rotation(tab, ".plate") - course(tab)).abs() <= 210
}

test "going back before a demonstration ends doesn't undo it" {
  tab = open_heron_lake()
  lay_edge(tab)
  for button in ["Show me", "Back", "The edge is set"] { tab.click(button) }
  expect rotation(tab, ".ring") != 0
  turn_ring(tab)
  add(tab, -13)
  paddle(tab)
  expect verdicts(tab) == ["Accurate", "Shown", "Accurate"] and weak_stage(tab) == ["Ring"]
  tab.click("Next lake")
  expect tab.has_text(css(".lesson"), "This lake: the narrows")
}

test "a second try begins with no stage shown, and leaves the logbook as it was" {
  set_time_limit(120s)
  tab = open_heron_lake()
  cross_with_correction_shown(tab)
  tab.click("Try it again")
  cross(tab)
  expect verdicts(tab) == ["Accurate", "Accurate", "Accurate"]
  expect tab.is_visible("You found the portage") and read_logbook(tab) == one_helped_crossing
  tab.reload()
  expect read_logbook(tab) == one_helped_crossing
}

test "help on a second try is marked in the same way, and isn't recorded" {
  set_time_limit(120s)
  tab = open_heron_lake()
  cross(tab)
  tab.click("Try it again")
  cross_with_correction_shown(tab)
  expect verdicts(tab) == ["Accurate", "Accurate", "Shown"]
  expect tab.is_visible("You found it, with help") and tab.count(css(".miss")) == 0
}

test "a stage that was shown has the error that she left, and help is named before luck" {
  tab = open_heron_lake()
  watch_demonstration(tab)
  cross(tab, edge: 7, ring_north: 7)
  expect verdicts(tab) == ["Shown", "Sloppy", "Accurate"]
  expect tab.texts(css(".error")) == ["+7°", "−7°", "0°"]
  expect tab.is_visible("You found it, with help") and tab.texts(css(".slip text")) == ["1", "2"]
}
