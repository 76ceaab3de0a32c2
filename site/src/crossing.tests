import ./outline { Outline }
import ./samples { box, eastward, square_lake }

fn is_accepted(islands: List<Outline>, start_x: outline.Coordinate = 400) -> Bool {
  Crossing.of(square_lake(islands), Point { x: start_x, y: 500 }, Point { x: 897, y: 500 })
    is not none
}

test "the course is the map bearing to the portage" { expect eastward().course == Bearing(90) }

// Four units in 497 is 0.46°, and five is 0.58°.
test "the course is the whole degree that's nearest to the line" {
  (y, degrees) = each((495, 89), (496, 90), (504, 90), (505, 91))
  made = Crossing.of(square_lake([]), eastward().start, Point { x: 897, y })
  expect made?.course == Bearing(degrees)
}

test "a crossing is refused if an island is in the way, or too near the line" {
  expect is_accepted([box(600, 520, 650, 600)])
  expect not is_accepted([box(600, 450, 650, 600)])
  expect not is_accepted([box(600, 510, 650, 600)])
}

test "a crossing is refused if it starts on land" {
  expect not is_accepted([box(300, 200, 899, 800)])
  expect not is_accepted([], start_x: 50)

  // This island reaches the mainland, so the line crosses no shore, and only its start is at fault.
  expect not is_accepted([box(300, 200, 950, 800)])
}

test "a portage has to be at the shore" {
  expect Crossing.of(square_lake([]), Point { x: 400, y: 500 }, Point { x: 800, y: 500 }) is none
}

test "a canoe stops at the first land that it meets" {
  water = square_lake([box(700, 400, 750, 600), box(600, 400, 650, 600), box(200, 400, 250, 600)])
  landing = water.landing(Point { x: 400, y: 500 }, Bearing(90)) else panic("it lands")
  expect landing.place.rounded() == Point { x: 600, y: 500 } and landing.island == "Island 600"
}

test "a canoe that heads straight into a corner lands there" {
  landing = square_lake([]).landing(Point { x: 500, y: 500 }, Bearing(45)) else panic("it lands")
  expect landing.place.rounded() == Point { x: 900, y: 100 } and landing.island is none
}

// 500 tan 5° is 43.7 units, and 500 tan 6° is 52.6, which is 158 m.
test "the portage is found from 150 m along the shore, and no further" {
  expect eastward().finds_portage(Bearing(85)) and not eastward().finds_portage(Bearing(84))
  expect eastward().meters_from_portage(eastward().landing(Bearing(84)).place) == 160
}

test "a miss of 153 m isn't reported as 150 m" {
  along_shore = [548.0, 550.0, 551.0, 554.0, 556.0].map(y => vector.Vector { x: 897.0, y })
  expect along_shore.map(place => eastward().meters_from_portage(place))
    == [140, 150, 160, 160, 170]
}

test "running aground on an island isn't finding the portage, however near it is" {
  water = square_lake([box(880, 537, 895, 560)])
  near = Crossing.of(water, eastward().start, eastward().portage) else panic("it's clear")
  aground = near.landing(Bearing(95))
  expect aground.island == "Island 880" and near.meters_from_portage(aground.place) == 140
  expect not near.finds_portage(Bearing(95)) and near.finds_portage(Bearing(85))
}

test "a crossing is refused if a track that's four degrees off ends on an island by the portage" {
  expect is_accepted([box(880, 537, 895, 560)]) and not is_accepted([box(880, 530, 895, 560)])
  expect is_accepted([box(880, 440, 895, 463)]) and not is_accepted([box(880, 440, 895, 470)])
}

// From 64 units out, a track that's 33° off lands 42 units from the portage, and one at 54°
// lands 88.
test "a needle is refused on a route so short that following it could find the portage" {
  start = Point { x: 836, y: 500 }
  short = Crossing.of(square_lake([]), start, eastward().portage) else panic("it's clear")
  expect not short.is_missed_by(45) and short.is_missed_by(70) and short.is_missed_by(-45)
  expect eastward().is_missed_by(45)
}

// The track meets the island at (600, 572.8), after 212.8 units, and 182 units along is (571, 562).
test "a canoe backs off only until its bow is clear, if it has a fair line from there" {
  onward = eastward().backed_off(Bearing(110), 70)
  expect onward.start == Point { x: 571, y: 562 } and onward.course == Bearing(79)
  expect onward.portage == eastward().portage and onward.lake == eastward().lake
}

// The island's corner is at (600, 560). The line from (500, 600) meets the island at y = 575. That
// from (474, 574) is clear, but a track 4° right of it isn't. From (473, 573), both are clear.
test "a canoe backs farther if an island is in the way, or too near the line" {
  expect eastward().backed_off(Bearing(135), 70).start == Point { x: 473, y: 573 }
}

// 713 tan 4° is 49.9 units, and the portage is 3 units off the shore.
test "a canoe backs farther if accurate work could miss from so far away" {
  expect eastward().backed_off(Bearing(270), 70).start == Point { x: 187, y: 500 }
}

// From (829, 462) the line runs 119°. A needle of 45° can send her due east, past the island, to
// land 38 units from the portage.
test "a canoe backs farther if following the needle could find the portage" {
  water = square_lake([box(860, 440, 880, 460)])
  near = Crossing.of(water, eastward().start, eastward().portage) else panic("it's clear")
  (nearest, farther) = (near.backed_off(Bearing(85), 90), near.backed_off(Bearing(85), 45))
  expect nearest.start == Point { x: 829, y: 462 } and not nearest.is_missed_by(45)
  expect farther.start.x < 829 and farther.is_missed_by(45)
}

test "a canoe goes back to where it set out if its track was too short, or no other place will do" {
  hemmed_in = eastward().backed_off(Bearing(110), 70)
  expect hemmed_in.landing(Bearing(110)).island == "Island 600"
  expect hemmed_in.backed_off(Bearing(110), 70) == hemmed_in

  far_off = eastward().backed_off(Bearing(270), 70)
  expect far_off.backed_off(Bearing(270), 70) == far_off
}
