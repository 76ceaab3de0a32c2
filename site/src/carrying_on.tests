// Taking a new bearing after a miss, from the button to the logbook.
import test_tabs { BrowserTab, css, open_tab, wait }
import ./outline { Point }
import ./paddler { add, begin_checkout, course, cross, declination, give_turn, landing, lay_edge }
import ./paddler { numbers, open_heron_lake, open_party, paddle, portage, position, read_logbook }
import ./paddler { read_party, rotation, run_aground, set_off, start, turn_ring, verdicts }
import ./paddler { watch_demonstration, weak_stage }
import ./session { Seeds }
import ./vector { Vector }

with test_tabs
with Seeds = paddler.known_lake

const carry_on = "Carry on from here"

const carrying_on =
  "This lake: you’re carrying on after a miss, with a new bearing to the same portage."

const practice = "Practice: carrying on won’t go in your logbook."
const the_miss = "1 | Heron Lake | Sloppy, −6° | Accurate | Accurate | 370 m off"

fn open_carrying_on() -> BrowserTab {
  tab = open_heron_lake()
  run_aground(tab)
  tab.click(carry_on)
  tab
}

test "she carries on from just off the shore, with a new line on the same lake" {
  tab = open_heron_lake()
  (set_out, sign) = (start(tab), portage(tab))
  shores = tab.texts(css(".lake-name, .place-name"))
  run_aground(tab)
  (struck, aground) = (landing(tab), position(tab, ".canoe"))
  expect tab.count(css(".wake, .landing, .island-name")) == 4
  tab.click(carry_on)

  expect tab.texts(css("[aria-current=step]")) == ["Edge"]
  expect position(tab, ".canoe") == start(tab) and portage(tab) == sign
  expect 72.0 < 3.0 * start(tab).distance_to(struck) <= 100.0 and 62 <= course(tab) <= 68
  expect (start(tab) - set_out).bearing().degrees == 40
  expect start(tab).distance_to(set_out) < aground.distance_to(set_out)
  expect declination(tab) == 13 and rotation(tab, ".needle") == 70
  expect tab.texts(css(".lake-name, .place-name")) == shores
  expect tab.count(css(".wake, .landing, .island-name, .start, .sight, .pin")) == 0
  expect tab.is_visible("Show me") and tab.is_visible("toward the portage")
  expect tab.texts(css(".lesson")) == [carrying_on, practice]

  plate = rotation(tab, ".plate")
  tab.press("right")
  expect rotation(tab, ".plate") == (plate + 1) % 360
}

test "the canoe, the island's tag and the new line are in their exact places" {
  tab = open_heron_lake()
  run_aground(tab)
  [x, y, width, height] = ["x", "y", "width", "height"].map(name => {
    numbers(tab, ".island-name rect", name)[0]
  }) else panic("there are four")

  expect landing(tab).rounded() == Point { x: 735, y: 319 }
  expect position(tab, ".canoe").rounded() == Point { x: 720, y: 337 }
  expect Vector { x: x + width / 2.0, y: y + height / 2.0 }.rounded() == Point { x: 728, y: 256 }
  tab.click(carry_on)
  expect start(tab).rounded() == Point { x: 715, y: 342 } and course(tab) == 63
}

test "the crossing that README.md walks through has the numbers that it gives" {
  set_time_limit(120s)
  tab = open_heron_lake()
  run_aground(tab)
  expect tab.has_text(css(".outcome"), "You steered 027°, went 6° left of the line")
  expect read_logbook(tab).rows == [the_miss] and weak_stage(tab) == ["Edge"]
  tab.click(carry_on)
  cross(tab)
  expect tab.is_visible("You found the portage") and course(tab) == 63
  expect tab.has_text(css(".outcome"), "You steered 050°")
}

test "she finds the portage from her new place, and only the miss is in her logbook" {
  set_time_limit(120s)
  tab = open_carrying_on()
  saved = tab.stored(:local, "party")
  lay_edge(tab)
  turn_ring(tab)
  add(tab, -13)
  tab.click("Paddle")
  expect position(tab, ".canoe") == start(tab)
  wait(8s)
  expect verdicts(tab) == ["Accurate", "Accurate", "Accurate"]
  expect tab.is_visible("You found the portage") and not tab.is_visible(carry_on)
  expect read_logbook(tab).rows == [the_miss] and tab.stored(:local, "party") == saved
  expect weak_stage(tab) == ["Edge"] and tab.texts(css(".lesson"))[1] == practice
  tab.click("Next lake")
  expect tab.texts(css(".lesson"))
    == ["This lake: a long line through the narrows, where a sloppy edge can run you aground."]
  cross(tab)
  expect read_logbook(tab).rows.size == 2
}

test "after another miss she may try the same bearing again, or carry on again" {
  set_time_limit(120s)
  tab = open_carrying_on()
  (place, line, plate) = (start(tab), course(tab), rotation(tab, ".plate"))
  cross(tab, correction: -1)
  expect verdicts(tab) == ["Accurate", "Accurate", "Backward"]
  expect tab.has_text(css(".outcome"), "went 26° right of the line")
  expect tab.is_visible("The wrong stretch of shore") and tab.is_visible(carry_on)
  tab.click("Try it again")
  expect position(tab, ".canoe") == place and start(tab) == place and course(tab) == line
  expect rotation(tab, ".plate") == plate and tab.texts(css(".lesson")) == [carrying_on, practice]

  cross(tab, correction: -1)
  tab.click(carry_on)
  expect (start(tab) - place).bearing().degrees == line + 26
  cross(tab)
  expect tab.is_visible("You found the portage") and read_logbook(tab).rows == [the_miss]
}

test "an edge that's laid on the old bearing is marked against the new line" {
  set_time_limit(120s)
  tab = open_carrying_on()
  line = course(tab)
  cross(tab, edge: 46 - line)
  expect 16 <= line - 46 <= 22 and tab.texts(css(".error")) == ["−{line - 46}°", "0°", "0°"]
  expect tab.is_visible(
    "The line runs 0{line}°, and your arrow pointed 046°. Check both ends of the edge."
  )
  expect read_logbook(tab).rows == [the_miss]
}

test "a stage that she was shown before the miss isn't shown when she carries on" {
  set_time_limit(120s)
  tab = open_heron_lake()
  lay_edge(tab, off_by: -6)
  watch_demonstration(tab)
  tab.click("The ring is set")
  add(tab, -13)
  paddle(tab)
  tab.click(carry_on)
  cross(tab)
  expect verdicts(tab) == ["Accurate", "Accurate", "Accurate"]
  expect tab.is_visible("You found the portage")
  expect read_logbook(tab).rows
    == ["1 | Heron Lake | Sloppy, −6° | Shown, 0° | Accurate | 370 m off"]
}

test "she can't carry on from a portage that she found by luck, but can after a second try misses" {
  tab = open_heron_lake()
  cross(tab, edge: -3)
  expect tab.is_visible("You found it, with some luck") and not tab.is_visible(carry_on)
  tab.click("Try it again")
  run_aground(tab)
  tab.click(carry_on)
  expect tab.texts(css(".lesson")) == [carrying_on, practice]
}

test "she can't carry on until her checkout has ended, and then it changes nothing" {
  set_time_limit(120s)
  tab = open_party()
  begin_checkout(tab)
  cross(tab)
  expect not tab.is_visible(carry_on) and not tab.is_visible("Try it again")
  tab.click("Next lake")
  cross(tab, correction: -1)
  ended: List<Text> = ["Bow | 2 | Correction | Not yet", "Stern | 0 | None | Not checked"]
  expect read_party(tab) == ended and tab.is_visible("Try it again")
  tab.click(carry_on)
  expect tab.is_visible("toward the portage") and tab.texts(css(".lesson"))[0] == carrying_on
  watch_demonstration(tab)
  expect rotation(tab, ".plate") == course(tab)
  if each(false, true) { cross(tab) }
  tab.reload()
  expect read_party(tab) == ended and tab.is_visible("Show me")
  expect tab.count(css(".lesson")) == 1 and tab.has_text(css(".lesson"), "This lake: a large")
}

test "a change of turn, here or in another tab, drops it and saves no crossing" {
  set_time_limit(120s)
  tab = open_party()
  run_aground(tab)
  tab.click(carry_on)
  if each(false, true) { set_off(tab) }

  other = open_tab("/")
  give_turn(if each(false, true) { other } else { tab }, "Stern")
  wait(8s)
  expect course(tab) == 46 and tab.count(css(".lesson")) == 1
  expect read_party(tab) == ["Bow | 1 | Edge | Not checked", "Stern | 0 | None | Not checked"]
}

test "a checkout that begins in another tab ends the offer, and takes nothing from carrying on" {
  tab = open_heron_lake()
  run_aground(tab)
  phase = each("aground", "carrying on", "under way")
  if phase != "aground" { tab.click(carry_on) }
  if phase == "under way" { set_off(tab) }
  begin_checkout(open_tab("/"))
  wait(8s)
  expect not tab.is_visible(carry_on) and not tab.is_visible("Show me")
  expect read_party(tab) == ["Paddler 1 | 1 | Edge | Checking, 0 of 5"]
}

fn ends_of(tab: BrowserTab, line: Str) -> List<Vector> {
  ["1", "2"].map(end => Vector {
    x: numbers(tab, line, "x{end}")[0],
    y: numbers(tab, line, "y{end}")[0],
  })
}

test "a short line is ruled on past its ends, until she paddles"
    with Seeds = paddler.FixedSeed { seed: 301 } {
  set_time_limit(120s)
  (width, height) = each((1280, 800), (390, 844))
  tab = open_tab("/")
  tab.set_frame_rate(10)
  tab.resize(width, height)
  expect course(tab) == 79 and declination(tab) == -21 and tab.count(css(".route line")) == 1
  cross(tab, edge: 5)
  tab.click(carry_on)
  wait(1s)
  expect course(tab) == 359 and (0.3 * start(tab).distance_to(portage(tab))).round() == 13.0
  expect ends_of(tab, ".pencil") == [start(tab), portage(tab)]
  expect position(tab, ".canoe") == start(tab) and tab.count(css(".route line")) == 2
  [back, ahead] = ends_of(tab, ".ruled-on") else panic("a line has two ends")
  expect (ahead - back).bearing().degrees == 359

  // The line runs up the map, which is 3,000 m high.
  (map, seen) = (tab.bounding_box(css("#map")), tab.bounding_box(css(".ruled-on")))
  pixels = min(seen.y + seen.height, map.y + map.height) - max(seen.y, map.y)
  expect 3000.0 * pixels / map.height >= 900.0
    and map.y >= 0.0
    and map.y + map.height <= F64(height)

  lay_edge(tab)
  turn_ring(tab)
  add(tab, 21)
  expect tab.count(css(".ruled-on")) == 1
  tab.click("Paddle")
  expect tab.count(css(".ruled-on")) == 0
  wait(8s)
  expect verdicts(tab) == ["Accurate", "Accurate", "Accurate"]
  expect tab.is_visible("You found the portage") and tab.count(css(".ruled-on")) == 0
  tab.click("Try it again")
  expect tab.count(css(".ruled-on")) == 1
}
