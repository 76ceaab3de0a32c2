import random
import ./chart
import ./crossing { Crossing }
import ./invent
import ./lake { map_height, map_width }
import ./lesson
import ./vector

var shown = first_crossing()

fn first_crossing() -> Crossing {
  var rng = random.new(Random.below(1_000_000_000))
  plan = lesson.plan(:open_water, edit rng)
  invent.crossing_for(plan, edit rng)
}

view Page() {
  <main>
    <svg
      id="map"
      viewBox="0 0 {map_width} {map_height}"
      role="img"
      aria-label="A map of {@shown.lake.name}"
    >
      <chart.Chart crossing={@shown}/>
      <chart.Route crossing={@shown}/>
      <chart.Canoe place={vector.at(@shown.start)} angle={0.0}/>
    </svg>
  </main>
}
