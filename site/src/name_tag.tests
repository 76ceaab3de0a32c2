import ./bearing { Bearing }
import ./drill { Drill }
import ./lesson { Lesson }

// How far it is from a place to the nearest point of the tag.
fn distance_to(tag: Area, spot: Vector) -> F64 {
  (low, high) = (tag.center - tag.reach, tag.center + tag.reach)
  spot.distance_to(Vector { x: spot.x.clamp(low.x, high.x), y: spot.y.clamp(low.y, high.y) })
}

test "wherever she runs aground, the tag is by the island, on the map, and hides nothing" {
  seed = each(0..28)
  to_cross = Drill(Lesson.all[seed % Lesson.all.size], seed).crossing
  var groundings = 0
  for degrees in seed % 3..360 by 3 {
    landing = to_cross.landing(Bearing(degrees))
    island = to_cross.lake.islands.first_where(it => it.name == landing.island) else continue
    heading = vector.along(Bearing(degrees))
    (canoe, marker) = (landing.place - heading * 24.0, landing.place + heading * 80.0)
    tag = place(to_cross, island, canoe, [marker])
    groundings += 1

    expect distance_to(tag, canoe) > 35.0 and distance_to(tag, landing.place) > 22.0
    expect distance_to(tag, marker) > 14.0 and legends.has_room(tag)
    expect not taken(to_cross, island, []).any(other => tag.overlaps(other))
    expect island.shore.contains(scenery.center_of(island.shore).rounded())
    gaps = island.shore.corners.map(corner => distance_to(tag, vector.at(corner)))
    expect gaps.min() is some(gap) and 0.0 < gap < 200.0
  }

  expect groundings > 20
}

test "the tag is clear of a canoe that has carried on, even if it runs aground at once" {
  seed = each(0..7)
  first = Drill(Lesson.all[seed], seed)
  var short_tracks = 0
  for missed in [8, 30, 100, 200, 330, 352] {
    onward = first.crossing.backed_off(first.crossing.course.turned(missed), first.needle)
    start = vector.at(onward.start)
    for degrees in 0..360 by 9 {
      landing = onward.landing(Bearing(degrees))
      island = onward.lake.islands.first_where(it => it.name == landing.island) else continue
      length = landing.place.distance_to(start)
      canoe = start + vector.along(Bearing(degrees)) * max(0.0, length - 24.0)
      tag = place(onward, island, canoe, [])
      if length < 40.0 { short_tracks += 1 }
      expect distance_to(tag, canoe) > 35.0 and legends.has_room(tag)
    }
  }

  expect short_tracks > 0
}
