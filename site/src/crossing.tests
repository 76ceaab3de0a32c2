import ./outline { Outline }
import ./samples { box, eastward, square_lake }

fn is_accepted(islands: List<Outline>, start_x: outline.Coordinate = 400) -> Bool {
  Crossing.of(square_lake(islands), Point { x: start_x, y: 500 }, Point { x: 897, y: 500 })
    is not none
}

test "the course is the map bearing to the portage" { expect eastward().course == Bearing(90) }

test "a crossing is refused if an island is in the way, or too near the line" {
  expect is_accepted([box(600, 520, 650, 600)])
  expect not is_accepted([box(600, 450, 650, 600)])
  expect not is_accepted([box(600, 510, 650, 600)])
}

test "a crossing is refused if it starts on land" {
  expect not is_accepted([box(300, 200, 899, 800)])
  expect not is_accepted([], start_x: 50)

  // This island reaches the mainland, so the line crosses no shore, and only its start is at fault.
  expect not is_accepted([box(300, 200, 950, 800)])
}

test "a portage has to be at the shore" {
  expect Crossing.of(square_lake([]), Point { x: 400, y: 500 }, Point { x: 800, y: 500 }) is none
}

test "a canoe stops at the first land that it meets" {
  water = square_lake([box(700, 400, 750, 600), box(600, 400, 650, 600), box(200, 400, 250, 600)])
  landing = water.landing(Point { x: 400, y: 500 }, Bearing(90)) else panic("it lands")
  expect landing.place.rounded() == Point { x: 600, y: 500 } and landing.island == "Island 600"
}

test "a canoe that heads straight into a corner lands there" {
  landing = square_lake([]).landing(Point { x: 500, y: 500 }, Bearing(45)) else panic("it lands")
  expect landing.place.rounded() == Point { x: 900, y: 100 } and landing.island is none
}

// 500 tan 5° is 43.7 units, and 500 tan 6° is 52.6, which is 158 m.
test "the portage is found from 150 m along the shore, and no further" {
  expect eastward().finds_portage(Bearing(85)) and not eastward().finds_portage(Bearing(84))
  expect eastward().meters_from_portage(eastward().landing(Bearing(84)).place) == 160
}
