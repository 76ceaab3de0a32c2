// What happens when two things want the compass at once, and what a second crossing starts from.
import test_tabs { css, open_tab, wait }
import ./paddler { course, cross, lay_edge, numbers, open_screen, position, rotation, set_off }
import ./paddler { start }
import ./vector { Vector }

with test_tabs

const map = "#map"

test "Show me lays the edge on the canoe, and along the line" {
  tab = open_tab("/")
  tab.click("Show me")
  wait(3s)
  expect rotation(tab, ".plate") == course(tab) and numbers(tab, ".pin", "cx") == [start(tab).x]
}

test "a demonstration stops when she turns the ring, takes hold of it, or goes back" {
  tab = open_tab("/")
  lay_edge(tab, off_by: 20)
  wait(1s)
  tab.click("Show me")
  match each("button", "pointer", "back") {
    "button" => tab.click("Turn 1° clockwise")
    "pointer" => {
      tab.point_at(css(map), 600.0, 300.0)
      tab.pointer_down()
    }
    else => tab.click("Back")
  }

  left_at = (rotation(tab, ".plate"), rotation(tab, ".ring"))
  wait(3s)
  expect (rotation(tab, ".plate"), rotation(tab, ".ring")) == left_at and left_at.1 != 0
}

test "a right click doesn't take hold of the compass, so a demonstration goes on" {
  tab = open_tab("/")
  tab.click("Show me")
  center = position(tab, ".compass")
  tab.point_at(css(map), center.x, center.y)
  tab.right_click(css(map))
  wait(3s)
  expect rotation(tab, ".plate") == course(tab)
}

test "a finger goes on dragging the compass after another is lifted" {
  tab = open_tab("/")
  center = position(tab, ".compass")
  tab.finger_down(css(map), center.x, center.y)
  tab.finger_down(css(map), 100.0, 500.0, finger: 2)
  tab.finger_up(finger: 2)
  tab.finger_move(css(map), center.x, center.y - 120.0)
  expect position(tab, ".compass").distance_to(center + Vector { y: -120.0 }) < 2.0
}

test "on a phone, a finger drags the compass and doesn't scroll the page" {
  tab = open_screen(360, 500, is_touch: true)
  center = position(tab, ".compass")
  tab.finger_down(css(map), center.x, center.y)
  tab.finger_move(css(map), center.x, center.y - 300.0)
  expect position(tab, ".compass").distance_to(center + Vector { y: -300.0 }) < 5.0
}

test "on a second try, the canoe sets out from the start again" {
  tab = open_tab("/")
  cross(tab)
  tab.click("Try it again")
  set_off(tab)
  expect position(tab, ".canoe") == start(tab)
}
