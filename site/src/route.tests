import ./drill { Drill }
import ./lake { map_height, map_width }
import ./lesson { Lesson }
import ./outline { Point }

test "the portage's sign is on the map, and hides neither a legend nor the portage" {
  to_cross = Drill(:open_water, each(0..60)).crossing
  offset = signpost(to_cross).center - vector.at(to_cross.portage)
  expect legends.has_room(signpost(to_cross))
  expect offset.x.abs() > 68.0 or offset.y.abs() > 29.0
}

test "the portage's sign gives way to the longest title, the declination and the scale" {
  (seed, name, sign) = each(
    (79, "Kettle Lake", Point { x: 394, y: 72 }),
    (110, "Merganser Lake", Point { x: 1011, y: 256 }),
    (298, "Moose Ear Lake", Point { x: 266, y: 884 }),
  )
  to_cross = Drill(:open_water, seed).crossing
  expect to_cross.lake.name == name and signpost(to_cross).center.rounded() == sign
}

// A place for each 3 m of what's ruled on the map.
fn ruled_places(to_cross: Crossing) -> List<Vector> {
  (from, to) = ruled_line(to_cross)
  length = from.distance_to(to)
  List
    .filled_by(
      length.to_int_clamped(0, 9999) + 1,
      step => from + (to - from) * (F64(step) / length),
    )
    .filter(place => 0.0 <= place.x <= map_width and 0.0 <= place.y <= map_height)
}

fn is_covered(to_cross: Crossing, place: Vector) -> Bool {
  sign = signpost(to_cross)
  from_sign = place - sign.center
  place.distance_to(vector.at(to_cross.start)) <= 30.0
    or place.distance_to(vector.at(to_cross.portage)) <= 12.0
    or (from_sign.x.abs() <= sign.reach.x and from_sign.y.abs() <= sign.reach.y)
}

test "wherever she takes a bearing from, 900 m of its line is on the map, and half of that shows" {
  set_time_limit(120s)
  seed = each(294..322)
  first = Drill(if seed == 301 { :open_water } else { Lesson.all[seed % Lesson.all.size] }, seed)
  expect ruled_line(first.crossing) == (first.pins()[0], first.pins()[1])
  for drift in -21..=21 by 2 {
    track = first.crossing.course.turned(drift)
    if first.crossing.finds_portage(track) { continue }
    onward = first.crossing.backed_off(track, first.needle)
    places = ruled_places(onward)
    expect places.size >= 300 and places.count(place => not is_covered(onward, place)) >= 150

    // It runs straight through the canoe and the portage, and past them only if they're close.
    (from, to) = ruled_line(onward)
    (start, portage) = (vector.at(onward.start), vector.at(onward.portage))
    by_way_of = from.distance_to(start) + start.distance_to(portage) + portage.distance_to(to)
    expect by_way_of - from.distance_to(to) < 0.000001
    is_short = 3.0 * start.distance_to(portage) < 900.0
    expect (from != start) == is_short and (to != portage) == is_short
  }
}
