import ./samples { box, square_lake }

test "water is inside the lake's shore, and outside every island" {
  water = square_lake([box(200, 400, 300, 600), box(600, 400, 700, 600)])
  is_wet = [50, 150, 250, 450, 650, 850, 950].map(x => water.is_water(Point { x, y: 500 }))
  expect is_wet == [false, true, false, true, false, true, false]
}
