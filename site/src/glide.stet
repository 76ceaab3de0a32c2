// Moves the canoe across the map once she has pressed Paddle, and then lands it.
import ./session
import ./vector

// In map units a second.
const canoe_speed = 190.0

// How far the canoe has gone, in map units.
pub var paddled = 0.0

task paddle {
  run while session.current.phase == :paddling

  @paddled = 0.0
  distance = session.current.landing().place.distance_to(vector.at(session.current.crossing.start))
  Window.scroll_into_view("map")
  if not Window.matches_media("(prefers-reduced-motion: reduce)") {
    // If she leaves the page, the canoe lands at once, so that the crossing is still saved.
    await race(
      () => await glide(distance),
      () => await Window.wait_for(["visibilitychange", "pagehide"]),
    )
  }

  @paddled = distance
  session.land_and_save()
}

fn glide(distance: F64) {
  // The camera pulls back first.
  await sleep(600ms)
  var last_frame = await Window.next_frame()
  while @paddled < distance {
    now = await Window.next_frame()

    // A long gap between frames counts as a short one, so that the canoe doesn't jump.
    @paddled = min(distance, @paddled + canoe_speed * min(now - last_frame, 100.0) / 1000.0)
    last_frame = now
  }
}
