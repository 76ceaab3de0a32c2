import test_tabs { BoundingBox, css, open_tab, wait }
import ./paddler { add, course, cross, label, lay_edge, open_screen, paddle, rotation, set_off }
import ./paddler { setting_off, turn_ring }
import ./samples

with test_tabs

test "the correction starts from her own reading, and Back takes it off again" {
  tab = open_tab("/")
  lay_edge(tab, off_by: 7)
  turn_ring(tab)
  add(tab, -12)
  stated = tab.texts(css(".stated"))[0]
  expect tab.texts(css(".figures dd")) == [label(course(tab) + 7), stated, label(course(tab) - 5)]
  tab.click("Back")
  expect tab.texts(css(".figures dd")) == [label(course(tab) + 7)]
}

test "each stage tells her which way to point, and the correction shows what she read" {
  tab = open_tab("/")
  expect tab.texts(css(".coach p strong")) == ["toward the portage"]
  lay_edge(tab)
  expect tab.texts(css(".coach p strong")) == ["N points up the map"]
  expect tab.is_visible("↑ Map north")
  turn_ring(tab, north_at: 5)
  expect tab.texts(css(".figures dd"))[0] == label(course(tab) - 5)
}

test "a double click finishes only one stage" {
  tab = open_tab("/")
  tab.double_click("The edge is set")
  expect tab.texts(css("[aria-current=step]")) == ["Ring"]
  tab.double_click("Back")
  expect tab.texts(css("[aria-current=step]")) == ["Edge"]

  // The second click on Back didn't land on Show me.
  cross(tab)
  expect tab.is_visible("You found the portage")
}

test "a held Enter finishes only one stage" {
  tab = open_tab("/")
  tab.focus("The edge is set")
  tab.key_down("enter")
  for _ in 0..3 { tab.key_repeat("enter") }
  tab.key_up("enter")
  expect tab.texts(css("[aria-current=step]")) == ["Ring"]
}

test "the rule that she's told for the correction is the one that she's marked by" {
  tab = paddler.open_lake("west")
  lay_edge(tab)
  turn_ring(tab)
  expect tab.is_visible("subtract east, add west")
  expect tab.texts(css(".nudges button")) == ["−10°", "−1°", "+1°", "+10°"]
  stated = tab.texts(css(".figures dd"))[1]
  add(tab, stated.replace("° west", "").to_int() else panic("it's west"))
  paddle(tab)
  expect tab.is_visible("You found the portage")
}

test "the arrow keys adjust each stage, but not from inside the logbook" {
  tab = open_tab("/")
  plate = rotation(tab, ".plate")
  for key in ["shift+right", "left"] { tab.press(key) }
  tab.click("Logbook")
  for key in ["right", "escape"] { tab.press(key) }
  expect rotation(tab, ".plate") == (plate + 9) % 360

  lay_edge(tab)
  ring = rotation(tab, ".ring")
  tab.press("right")
  expect rotation(tab, ".ring") == (ring + 1) % 360

  turn_ring(tab)
  tab.press("shift+left")
  expect tab.texts(css(".main dd")) == [label(course(tab) - 10)]
}

test "each turning button's icon curls the way that the button turns" {
  tab = open_tab("/")
  for place in 1..=4 {
    button = ".nudges button:nth-child({place})"
    plate = rotation(tab, ".plate")
    tab.click(css(button))
    is_clockwise = (rotation(tab, ".plate") - plate).floor_mod(360) < 180

    // The icon begins with an arc, whose fifth number is 1 if it runs clockwise.
    path = tab.attribute(css("{button} path:first-child"), "d") else panic("it has an icon")
    expect path.contains(if is_clockwise { "a9 9 0 1 1" } else { "a9 9 0 1 0" })
  }
}

test "Show me does each stage, and each is logged as a miss" {
  tab = open_tab("/")
  for next in ["The edge is set", "The ring is set", ""] {
    expect tab.is_visible("“Show me” counts as a miss for this stage.")
    tab.click("Show me")
    wait(3s)
    if not next.is_empty() { tab.click(next) }
  }

  paddle(tab)
  expect tab.is_visible("You found it, with help") and not tab.is_visible("Practice:")
  expect tab.count(css(".hit")) == 0 and tab.count(css(".miss")) == 3
  tab.click("Next lake")
  cross(tab)
  expect tab.is_visible("You found the portage")
}

test "a demonstration stops when she moves on" {
  tab = open_tab("/")
  tab.click("Show me")
  tab.click("The edge is set")
  ring = rotation(tab, ".ring")
  wait(3s)
  expect rotation(tab, ".ring") == ring and ring != 0
}

test "a second try is on the same lake, and doesn't change her record" {
  tab = open_tab("/")
  first_course = course(tab)
  cross(tab, ring_north: 180)
  tab.click("Try it again")
  expect course(tab) == first_course
  cross(tab)
  expect tab.is_visible("You found the portage") and tab.is_visible("Practice:")
  expect tab.count(css(".hit")) == 2 and tab.count(css(".miss")) == 1
  tab.click("Next lake")
  expect not tab.is_visible("Practice:")
}

test "nothing that she presses breaks the page" {
  set_time_limit(180s)
  open_tab("/").run_random_steps(120)
}

test "each screen fits a phone, with the map and the buttons in view together" {
  tab = open_screen(360, 740, is_touch: each(false, true))
  for next in setting_off {
    expect not tab.overflows_horizontally(css("html"))
    button = tab.bounding_box(next)
    expect tab.bounding_box(css("#map")).y >= 0.0 and button.y + button.height <= 740.0
    expect not tab.overflows_horizontally(css(".actions"))
    tab.click(next)
  }
}

test "the page's background reaches the foot of the window" {
  (width, height) = each((1280, 800), (1000, 1200), (390, 1100))
  tab = open_tab("/")
  tab.resize(width, height)
  page = tab.bounding_box(css("body"))
  expect page.y + page.height >= F64(height)
}

fn is_within(part: BoundingBox, frame: BoundingBox) -> Bool {
  part.x >= frame.x
    and part.y >= frame.y
    and part.x + part.width <= frame.x + frame.width
    and part.y + part.height <= frame.y + frame.height
}

test "on a phone held sideways, the map and the stage are wholly in view together, on every try" {
  set_time_limit(120s)
  screen = BoundingBox { x: 0.0, y: 0.0, width: 844.0, height: 390.0 }
  tab = open_screen(844, 390, is_touch: each(false, true))
  tab.set_reduced_motion(true)
  for again in ["Try it again", "Next lake", "Next lake"] {
    for next in setting_off {
      (map, panel) = (tab.bounding_box(css("#map")), tab.bounding_box(css(".panel")))
      expect is_within(map, screen) and is_within(panel, screen) and not map.overlaps(panel)
      expect map.height > 350.0 and not tab.overflows_horizontally(css(".panel"))
      parts = tab.bounding_boxes(css(".coach button, .coach h2, .cost"))
      expect parts.size >= 9 and parts.all(part => is_within(part, panel))
      tab.click(next)
    }

    // She reads down to her progress before she goes on.
    tab.hover(css(".lesson:last-child"))
    tab.click(again)
  }
}

test "the three buttons after a miss fit a phone, upright or sideways" {
  set_time_limit(120s)
  (width, height) = each((320, 740), (360, 740), (667, 375), (844, 390), (1280, 800))
  screen = BoundingBox { x: 0.0, y: 0.0, width: F64(width), height: F64(height) }
  tab = open_screen(width, height, is_touch: each(false, true))
  tab.set_reduced_motion(true)
  set_off(tab)

  // Below 360 pixels, other cards are a little too wide, such as the one with her dots.
  for part in ["html", ".panel"] {
    expect width < 360 or not tab.overflows_horizontally(css(part))
  }

  tab.hover("Next lake")
  buttons = ["Try it again", "Carry on from here", "Next lake"].map(name => tab.bounding_box(name))
  expect buttons.all(button => is_within(button, tab.bounding_box(css(".actions"))))
  expect buttons.all(button => button.x >= 0.0 and button.x + button.width <= screen.width)
  expect buttons[1].y == buttons[0].y and (buttons[2].y == buttons[0].y or width < 360)
  for place in 1..=3 {
    expect not tab.overflows_horizontally(css(".actions button:nth-child({place})"))
  }

  tab.click("Carry on from here")
  expect is_within(tab.bounding_box(css("#map")), screen)
}

// A full party, with names of 20 letters, on a touch screen.
fn open_full_party(width: Int, height: Int) -> test_tabs.BrowserTab {
  names = List.filled_by(12, n => "Wilhelmina Woodman{n + 10}")
  tab = open_screen(width, height, is_touch: true, party: samples.party_of(names))
  tab.set_reduced_motion(true)
  tab
}

test "whose turn it is stays in view, and so do a checkout's count, map, buttons and result" {
  set_time_limit(120s)
  (width, height) = each((360, 740), (844, 390), (768, 1024), (1024, 600))
  screen = BoundingBox { x: 0.0, y: 0.0, width: F64(width), height: F64(height) }
  tab = open_full_party(width, height)
  expect is_within(tab.bounding_box("The edge is set"), screen)
  tab.hover("Begin a checkout")
  expect is_within(tab.bounding_box(css(".turn")), screen)
  paddler.begin_checkout(tab)
  for next in setting_off[..] + ["Next lake"] {
    parts = tab.bounding_boxes(css(".turn, #map, .examiner, .coach button"))
    expect parts.size >= 3 and parts.all(part => is_within(part, screen))
    expect not tab.bounding_box(css(".masthead")).overlaps(tab.bounding_box(css("#map")))
    for part in ["html", ".panel", ".turn"] { expect not tab.overflows_horizontally(css(part)) }
    tab.click(next)
  }
}

test "a full party's list fits a phone, upright or sideways" {
  set_time_limit(120s)
  (width, height) = each((360, 740), (667, 375), (844, 390), (1280, 800))
  tab = open_full_party(width, height)
  paddler.begin_checkout(tab)
  tab.click("Party")
  for part in [".party", ":has(> table)"] { expect not tab.overflows_horizontally(css(part)) }
  parts = tab.bounding_boxes(css(".party .fact, .party button, .party input"))
  expect parts.size >= 12 * 7
    and parts.all(part => part.x >= 0.0 and part.x + part.width <= F64(width))

  // No name is squeezed into more than two lines.
  expect tab.bounding_boxes(css(".who .fact")).all(name => name.height < 55.0)
}
