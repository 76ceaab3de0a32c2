import ./samples { box, square_lake }

test "water is inside the lake's shore, and outside every island" {
  water = square_lake([box(200, 400, 300, 600), box(600, 400, 700, 600)])
  is_wet = [50, 150, 250, 450, 650, 850, 950].map(x => water.is_water(Point { x, y: 500 }))
  expect is_wet == [false, true, false, true, false, true, false]
}

// How far a place is from the nearest point of a shore.
fn distance_to(shore: Outline, place: Vector) -> F64 {
  distances = List.filled_by(shore.corners.size, index => {
    from = vector.at(shore.edge(index).from)
    (along, offset) = (vector.at(shore.edge(index).to) - from, place - from)
    share = (offset.x * along.x + offset.y * along.y) / (along.x * along.x + along.y * along.y)
    place.distance_to(from + along * share.clamp(0.0, 1.0))
  })

  distances.min() else panic("a shore has corners")
}

// Corners are whole numbers, so only a track that's a multiple of 45° can meet one exactly. On so
// small a grid, the islands touch those tracks, run along them and straddle them in every way.
test "a canoe lands on its track, on the shore that's named, and crosses no other" {
  set_time_limit(120s)
  (start, track) = (Point { x: 500, y: 500 }, Bearing(45 * each(0..8)))
  (from, heading) = (vector.at(start), vector.along(track))
  grid = List.filled_by(81, n => Point { x: 460 + n % 9 * 10, y: 460 + n / 9 * 10 })
  for first in grid {
    for second in grid {
      if first == second { continue }
      island = Outline { corners: [first, second, Point { x: second.x + 3, y: second.y + 7 }] }
      water = square_lake([island])
      if not water.is_water(start) or distance_to(island, from) < 1.0 { continue }
      landing = water.landing(start, track) else panic("it starts in the lake")
      struck = if landing.island is none { water.shore } else { island }
      expect distance_to(struck, landing.place) < 0.001
      length = landing.place.distance_to(from)
      expect landing.place.distance_to(from + heading * length) < 0.001

      // It may have brushed the island on its way, but it was never inside.
      for step in 0..min(length, 60.0).to_int_clamped() / 2 {
        passed = (from + heading * F64(2 * step)).rounded()
        expect not island.contains(passed) or distance_to(island, vector.at(passed)) < 1.0
      }
    }
  }
}
