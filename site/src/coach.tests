// Each stage's instructions, buttons and keys.
import test_tabs { css, open_tab }
import ./paddler { add, course, cross, label, lay_edge, paddle, rotation, turn_ring }

with test_tabs

test "the correction starts from her own reading, and Back takes it off again" {
  tab = open_tab("/")
  lay_edge(tab, off_by: 7)
  turn_ring(tab)
  add(tab, -12)
  stated = tab.texts(css(".stated"))[0]
  expect tab.texts(css(".figures dd")) == [label(course(tab) + 7), stated, label(course(tab) - 5)]
  tab.click("Back")
  expect tab.texts(css(".figures dd")) == [label(course(tab) + 7)]
}

test "each stage tells her which way to point, and the correction shows what she read" {
  tab = open_tab("/")
  expect tab.texts(css(".coach p strong")) == ["toward the portage"]
  lay_edge(tab)
  expect tab.texts(css(".coach p strong")) == ["N points up the map"]
  expect tab.is_visible("↑ Map north")
  turn_ring(tab, north_at: 5)
  expect tab.texts(css(".figures dd"))[0] == label(course(tab) - 5)
}

test "a double click finishes only one stage" {
  tab = open_tab("/")
  tab.double_click("The edge is set")
  expect tab.texts(css("[aria-current=step]")) == ["Ring"]
  tab.double_click("Back")
  expect tab.texts(css("[aria-current=step]")) == ["Edge"]

  // The second click on Back didn't land on Show me.
  cross(tab)
  expect tab.is_visible("You found the portage")
}

test "a held Enter finishes only one stage" {
  tab = open_tab("/")
  tab.focus("The edge is set")
  tab.key_down("enter")
  for _ in 0..3 { tab.key_repeat("enter") }
  tab.key_up("enter")
  expect tab.texts(css("[aria-current=step]")) == ["Ring"]
}

test "the rule that she's told for the correction is the one that she's marked by" {
  tab = paddler.open_lake("west")
  lay_edge(tab)
  turn_ring(tab)
  expect tab.is_visible("subtract east, add west")
  expect tab.texts(css(".nudges button")) == ["−10°", "−1°", "+1°", "+10°"]
  stated = tab.texts(css(".figures dd"))[1]
  add(tab, stated.replace("° west", "").to_int() else panic("it's west"))
  paddle(tab)
  expect tab.is_visible("You found the portage")
}

test "the arrow keys adjust each stage, but not from inside the logbook" {
  tab = open_tab("/")
  plate = rotation(tab, ".plate")
  for key in ["shift+right", "left"] { tab.press(key) }
  tab.click("Logbook")
  for key in ["right", "escape"] { tab.press(key) }
  expect rotation(tab, ".plate") == (plate + 9) % 360

  lay_edge(tab)
  ring = rotation(tab, ".ring")
  tab.press("right")
  expect rotation(tab, ".ring") == (ring + 1) % 360

  turn_ring(tab)
  tab.press("shift+left")
  expect tab.texts(css(".main dd")) == [label(course(tab) - 10)]
}

test "each turning button's icon curls the way that the button turns" {
  tab = open_tab("/")
  for place in 1..=4 {
    button = ".nudges button:nth-child({place})"
    plate = rotation(tab, ".plate")
    tab.click(css(button))
    is_clockwise = (rotation(tab, ".plate") - plate).floor_mod(360) < 180

    // The icon begins with an arc, whose fifth number is 1 if it runs clockwise.
    path = tab.attribute(css("{button} path:first-child"), "d") else panic("it has an icon")
    expect path.contains(if is_clockwise { "a9 9 0 1 1" } else { "a9 9 0 1 0" })
  }
}
