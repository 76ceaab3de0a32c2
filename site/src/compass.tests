import ./outline { Point }

fn place(x: F64, y: F64) -> Vector { Vector { x, y } }

// It points east, so its long edges run along y = 388 and y = 612, from x = 410 to 910.
fn lying() -> Compass {
  Compass { center: place(600.0, 500.0), plate: Bearing(90), reading: Bearing(40) }
}

test "the ends swing the plate, and its middle slides it" {
  expect lying().plate_grip(place(880.0, 500.0)) == some(:swing)
  expect lying().plate_grip(place(440.0, 560.0)) == some(:swing)
  expect lying().plate_grip(place(700.0, 420.0)) == some(:slide)
  expect lying().plate_grip(place(600.0, 300.0)) is none
}

test "an edge catches on a pin that's beside it, but not on one that's past its end" {
  pins = [place(500.0, 640.0)]
  expect lying().slid(place(0.0, 15.0), pins).center.rounded() == Point { x: 600, y: 528 }
  expect lying().slid(place(0.0, 5.0), pins).center.rounded() == Point { x: 600, y: 505 }
  expect lying().slid(place(200.0, 15.0), pins).center.rounded() == Point { x: 800, y: 515 }
}

test "a plate swings about the pin that it rests on, and otherwise about its ring" {
  drag = Drag { grip: :swing, from: place(880.0, 500.0), held: lying() }
  free = drag.moved_to(place(600.0, 800.0), [])
  expect free.plate == Bearing(180) and free.center.rounded() == Point { x: 600, y: 500 }

  pinned = drag.moved_to(place(388.0, 232.0), [place(500.0, 612.0)])
  expect pinned.plate == Bearing(0) and pinned.center.rounded() == Point { x: 388, y: 512 }
  expect pinned.reading == Bearing(40)
}

test "the ring's N follows the hand" {
  drag = Drag { grip: :twist, from: place(600.0, 400.0), held: lying() }
  turned = drag.moved_to(place(700.0, 500.0), [])
  expect lying().ring_north() == Bearing(50) and turned.ring_north() == Bearing(140)
  expect turned.reading == Bearing(310) and turned.plate == Bearing(90)
}

test "a plate that's set against a pin stays on it as it swings" (first: Bearing, turn: u8) {
  pins = [place(300.0, 700.0)]
  placed = Compass { ..lying(), plate: first }.set_against(pins[0])
  expect placed.plate == first and placed.swung(turn, pins).pivot(pins) is not none
}

type Percent = Int where 0 <= it <= 100

fn is_on_map(held: Compass) -> Bool {
  104.0 <= held.center.x <= 1096.0 and 104.0 <= held.center.y <= 896.0
}

// The pin is anywhere that a lake can reach, and either edge is caught on it at any point.
test "an edge that rests on a pin stays on it, however it's swung" (
  toward_pin: Bearing,
  reach: Percent,
  plate: Bearing,
  along_edge: Percent,
  is_left_edge: Bool,
  turns: List<i8>,
) {
  ray = vector.along(toward_pin) * (F64(reach) / 100.0)
  pin = place(600.0 + 570.0 * ray.x, 500.0 + 470.0 * ray.y)
  caught = place(if is_left_edge { -112.0 } else { 112.0 }, 185.0 - 4.9 * F64(along_edge))
  var held = Compass { ..lying(), plate, center: pin - caught.rotated(F64(plate.degrees)) }
  if not is_on_map(held) { held = held.set_against(pin) }
  for turn in turns {
    swung = held.swung(turn, [pin])
    expect swung.pivot([pin]) == pin and is_on_map(swung)
    expect swung.plate == held.plate.turned(turn) and swung.reading == held.reading
    held = swung
  }
}

test "a plate can be set against a pin by any margin of the map, whichever way it points" {
  pin = each(place(600.0, 80.0), place(600.0, 920.0), place(80.0, 500.0), place(1120.0, 500.0))
  for degrees in 0..360 {
    expect Compass { ..lying(), plate: Bearing(degrees) }.set_against(pin).pivot([pin]) == pin
  }
}

test "the ring can't be dragged off the map" {
  expect lying().slid(place(-5000.0, 5000.0), []).center.rounded() == Point { x: 104, y: 896 }
}

test "the ring can't be swung off the map" {
  near_edge = Compass { ..lying(), center: place(600.0, 120.0) }
  expect near_edge.swung(-90, [place(430.0, 232.0)]).center.rounded() == Point { x: 318, y: 104 }
}

test "the ring is held on or near its rim, and not at its hub" {
  grips = [5.0, 90.0, 150.0, 200.0].map(east => lying().ring_grip(place(600.0 + east, 500.0)))
  expect grips == [none, some(:twist), some(:twist), none]
}
