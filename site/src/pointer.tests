// Dragging the compass, by mouse and by finger.
import test_tabs { BrowserTab, css, open_tab, wait }
import ./paddler { course, label, numbers, open_screen, portage, position, rotation, start }
import ./vector { Vector }

with test_tabs

const map = "#map"

fn point(tab: BrowserTab, place: Vector) { tab.point_at(css(map), place.x, place.y) }

fn drag(tab: BrowserTab, from: Vector, to: Vector) {
  point(tab, from)
  tab.pointer_down()
  point(tab, to)
  tab.pointer_up()
}

fn on_plate(tab: BrowserTab, right: F64, forward: F64) -> Vector {
  position(tab, ".compass") + Vector { x: right, y: -forward }.rotated(F64(rotation(tab, ".plate")))
}

test "a bearing can be taken by dragging alone" {
  tab = open_tab("/")

  // The left edge is dropped a little short of the canoe, and catches on it.
  center = position(tab, ".compass")
  expect tab.count(css(".pin")) == 0
  drag(tab, center, center + start(tab) - on_plate(tab, -122.0, -100.0))
  expect on_plate(tab, -112.0, -100.0).distance_to(start(tab)) < 1.5
  expect numbers(tab, ".pin", "cx") == [start(tab).x]

  handle = on_plate(tab, 0.0, 270.0)
  swing = F64(course(tab) - rotation(tab, ".plate"))
  drag(tab, handle, start(tab) + (handle - start(tab)).rotated(swing))
  expect rotation(tab, ".plate") == course(tab)
  expect on_plate(tab, -112.0, -100.0).distance_to(start(tab)) < 1.5

  tab.click("The edge is set")
  wait(1s)
  [left, top, zoom] = numbers(tab, ".camera", "style") else panic("it has a transform")
  hub = position(tab, ".compass") * zoom + Vector { x: left, y: top }
  north = vector.toward(F64(rotation(tab, ".ring")))
  drag(tab, hub + north * 250.0, hub + Vector { y: -250.0 })
  expect rotation(tab, ".ring") == 0 and rotation(tab, ".plate") == course(tab)
  expect tab.texts(css(".figures dd")) == [label(course(tab))]
}

test "dragging the ring corrects her reading, and leaves the earlier stages alone" {
  tab = paddler.open_lake("west")
  paddler.lay_edge(tab)
  paddler.turn_ring(tab)
  wait(1s)
  [left, top, zoom] = numbers(tab, ".camera", "style") else panic("it has a transform")
  hub = position(tab, ".compass") * zoom + Vector { x: left, y: top }
  drag(tab, hub + Vector { y: -250.0 }, hub + vector.toward(F64(paddler.declination(tab))) * 250.0)
  expect tab.texts(css(".main dd")) == [label(course(tab) - paddler.declination(tab))]
  paddler.paddle(tab)
  expect tab.texts(css(".error")) == ["0°", "0°", "0°"]
}

test "the compass stays put when the bare map is dragged, or once it's let go" {
  tab = open_tab("/")
  center = position(tab, ".compass")
  drag(tab, on_plate(tab, 160.0, 0.0), portage(tab))
  drag(tab, center, center)
  point(tab, portage(tab))
  expect position(tab, ".compass") == center
}

test "a second finger doesn't take the compass, and an interrupted touch lets go of it" {
  tab = open_tab("/")
  (center, handle) = (position(tab, ".compass"), on_plate(tab, 0.0, 270.0))
  plate = rotation(tab, ".plate")
  tab.finger_down(css(map), center.x, center.y)
  tab.finger_down(css(map), handle.x, handle.y, finger: 2)
  tab.finger_move(css(map), 600.0, 500.0, finger: 2)
  expect position(tab, ".compass") == center and rotation(tab, ".plate") == plate

  tab.cancel_touch()
  drag(tab, handle, on_plate(tab, 270.0, 0.0))
  expect rotation(tab, ".plate") == (plate + 90) % 360
}

test "a drag that's still held when the stage changes moves nothing more" {
  tab = open_tab("/")
  (plate, ring) = (rotation(tab, ".plate"), rotation(tab, ".ring"))
  point(tab, on_plate(tab, 0.0, 270.0))
  tab.pointer_down()
  tab.press_in("The edge is set", "enter")
  point(tab, on_plate(tab, 270.0, 0.0))
  tab.pointer_up()
  expect rotation(tab, ".plate") == plate and rotation(tab, ".ring") == ring
}

test "a finger goes on dragging the compass after another is lifted" {
  tab = open_tab("/")
  center = position(tab, ".compass")
  tab.finger_down(css(map), center.x, center.y)
  tab.finger_down(css(map), 100.0, 500.0, finger: 2)
  tab.finger_up(finger: 2)
  tab.finger_move(css(map), center.x, center.y - 120.0)
  expect position(tab, ".compass").distance_to(center + Vector { y: -120.0 }) < 2.0
}

test "on a phone, a finger drags the compass and doesn't scroll the page" {
  tab = open_screen(360, 500, is_touch: true)
  center = position(tab, ".compass")
  tab.finger_down(css(map), center.x, center.y)
  tab.finger_move(css(map), center.x, center.y - 300.0)
  expect position(tab, ".compass").distance_to(center + Vector { y: -300.0 }) < 5.0
}
