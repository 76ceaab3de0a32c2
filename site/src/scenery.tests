import ./drill { Drill }
import ./samples

test "the portage's sign is on the map, and hides neither a legend nor the portage" {
  to_cross = Drill(:open_water, each(0..60)).crossing
  offset = signpost(to_cross) - vector.at(to_cross.portage)
  expect has_room_for_sign(signpost(to_cross))
  expect offset.x.abs() > 68.0 or offset.y.abs() > 29.0
}

test "a shore is drawn through exactly its own corners" {
  expect points(samples.box(1, 2, 30, 40)) == "1,2 30,2 30,40 1,40"
}
