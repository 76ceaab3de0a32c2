// What happens when two things want the compass at once, and what a second crossing starts from.
import test_tabs { css, open_tab, wait }
import ./bearing
import ./paddler { course, cross, lay_edge, numbers, open_screen, open_with, position, rotation }
import ./paddler { saved_party, set_off, start }
import ./samples { attempt, clean_on, logbook_of }
import ./vector { Vector }

with test_tabs

const map = "#map"

test "Show me lays the edge on the canoe, and along the line" {
  tab = open_tab("/")
  tab.click("Show me")
  wait(3s)
  expect rotation(tab, ".plate") == course(tab) and numbers(tab, ".pin", "cx") == [start(tab).x]
}

test "a demonstration stops when she turns the ring, takes hold of it, or goes back" {
  tab = open_tab("/")
  lay_edge(tab, off_by: 20)
  wait(1s)
  tab.click("Show me")
  match each("button", "pointer", "back") {
    "button" => tab.click("Turn 1° clockwise")
    "pointer" => {
      tab.point_at(css(map), 600.0, 300.0)
      tab.pointer_down()
    }
    else => tab.click("Back")
  }

  left_at = (rotation(tab, ".plate"), rotation(tab, ".ring"))
  wait(3s)
  expect (rotation(tab, ".plate"), rotation(tab, ".ring")) == left_at and left_at.1 != 0
}

test "a right click doesn't take hold of the compass, so a demonstration goes on" {
  tab = open_tab("/")
  tab.click("Show me")
  center = position(tab, ".compass")
  tab.point_at(css(map), center.x, center.y)
  tab.right_click(css(map))
  wait(3s)
  expect rotation(tab, ".plate") == course(tab)
}

test "a finger goes on dragging the compass after another is lifted" {
  tab = open_tab("/")
  center = position(tab, ".compass")
  tab.finger_down(css(map), center.x, center.y)
  tab.finger_down(css(map), 100.0, 500.0, finger: 2)
  tab.finger_up(finger: 2)
  tab.finger_move(css(map), center.x, center.y - 120.0)
  expect position(tab, ".compass").distance_to(center + Vector { y: -120.0 }) < 2.0
}

test "on a phone, a finger drags the compass and doesn't scroll the page" {
  tab = open_screen(360, 500, is_touch: true)
  center = position(tab, ".compass")
  tab.finger_down(css(map), center.x, center.y)
  tab.finger_move(css(map), center.x, center.y - 300.0)
  expect position(tab, ".compass").distance_to(center + Vector { y: -300.0 }) < 5.0
}

test "on a second try, the canoe sets out from the start again" {
  tab = open_tab("/")
  cross(tab)
  tab.click("Try it again")
  set_off(tab)
  expect position(tab, ".canoe") == start(tab)
}

test "a crossing is saved as she worked it, and practice saves nothing" {
  tab = open_tab("/")
  needle = bearing.Needle.of(rotation(tab, ".needle")) else panic("it's far from north")
  cross(tab, edge: 7, ring_north: -3, correction: -1)
  (line, declination) = (course(tab), paddler.declination(tab))
  first_try = saved_party(tab).whose_turn().book
  expect first_try.entries.map(entry => entry.attempt) == [
    attempt(line, line + 7, line + 10, line + 10 + declination, declination: 13, needle: needle),
  ]

  tab.click("Try it again")
  cross(tab)
  expect saved_party(tab).whose_turn().book == first_try
}

test "a full logbook that was saved earlier takes another crossing" {
  before = logbook_of(List.filled_by(100, n => clean_on(n)))
  tab = open_with(before)
  cross(tab)
  after = saved_party(tab).whose_turn().book
  expect after.entries[..99] == before.entries[1..] and after.forgotten == 1
  expect after.entries.size == 100 and after.entries[99].attempt.course.degrees == course(tab)
}

test "she still gets her marks when the browser can't save them" {
  tab = open_tab("/")
  tab.set_storage_full(true)
  cross(tab)
  expect tab.is_visible("You found the portage") and tab.stored(:local, "party") is none
}

test "a crossing is kept if she reloads while the canoe is on its way" {
  tab = open_tab("/")
  set_off(tab)
  wait(700ms)
  tab.reload()
  expect tab.count(css(".hit")) + tab.count(css(".miss")) == 3
}

test "once she has pressed Paddle, the crossing is saved once, whenever and however she leaves" {
  set_time_limit(120s)
  kind = each("unaided", "helped", "practice")
  tab = open_tab("/")
  tab.set_frame_rate(10)
  if kind == "helped" { tab.click("Show me") }
  if kind == "practice" {
    for button in ["The edge is set", "The ring is set"] { tab.click(button) }
    paddler.paddle(tab)
    tab.click("Try it again")
    tab.store(:local, "party", none)
  }

  for button in ["The edge is set", "The ring is set"] { tab.click(button) }
  plate = rotation(tab, ".plate")
  tab.click("Paddle")

  // The camera is pulling back, the canoe is moving, or it has landed.
  wait(each(0ms, 700ms, 8s))
  match each("reload", "close", "hide", "hide and return") {
    "reload" => tab.reload()
    "close" => tab.close()
    "hide" => tab.hide()
    else => {
      tab.hide()
      tab.show()
    }
  }

  wait(8s)
  later = test_tabs.open_blank_tab()
  if kind == "practice" {
    expect later.stored(:local, "party") is none
  } else {
    entries = saved_party(later).whose_turn().book.entries
    expect entries.map(entry => Int(entry.attempt.plate.degrees)) == [plate]
    expect entries[0].attempt.had_help() == (kind == "helped")
  }
}

test "on a small screen, every try begins with the whole map in view" {
  set_time_limit(120s)
  (width, height) = each((375, 600), (667, 375), (800, 360))
  tab = open_tab("/")
  tab.set_reduced_motion(true)
  tab.resize(width, height)
  first = tab.bounding_box(css(map))
  expect first.y + first.height < F64(height) + 1.0
  for again in ["Try it again", "Next lake"] {
    set_off(tab)
    tab.click(again)
    shown = tab.bounding_box(css(map))
    expect shown.y > -1.0 and shown.y + shown.height < F64(height) + 1.0
  }
}
