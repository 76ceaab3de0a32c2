// The canoe's track across the map, and where it ends.
import ./chart { Canoe }
import ./crossing { half_canoe }
import ./drill { Drill }
import ./marking { Stage }
import ./name_tag
import ./scenery
import ./vector { Vector }

// The canoe stops with this much of its bow up on the shore, so that it's seen to be aground.
const beached = 6.0

pub view Voyage(drill: Drill, paddled: F64) {
  live start = vector.at(drill.crossing.start)
  live track = drill.attempt().track()
  live canoe = @start + vector.along(@track) * max(0.0, paddled - (half_canoe - beached))

  if drill.phase == :landed { <SeparateSlips drill={drill}/> }
  <line class="wake casing" x1={@start.x} y1={@start.y} x2={@canoe.x} y2={@canoe.y}/>
  <line class="wake" x1={@start.x} y1={@start.y} x2={@canoe.x} y2={@canoe.y}/>
  <circle class="start" cx={@start.x} cy={@start.y} r="7"/>
  if drill.phase == :landed {
    place = drill.landing().place
    <IslandName drill={drill} canoe={@canoe}/>
    <circle
      class="landing"
      class.is-found={drill.found_portage()}
      cx={place.x}
      cy={place.y}
      r="20"
    />
  }
  <Canoe place={@canoe} angle={F64(@track.degrees)}/>
}

// The stretch of shore from which the portage can be seen.
pub view Sight(drill: Drill) {
  <circle
    class="sight"
    class.is-found={drill.found_portage()}
    cx={drill.crossing.portage.x}
    cy={drill.crossing.portage.y}
    r={crossing.sight}
  />
}

// Most islands are too small to be named on the map, but the headline names the one that she hit.
view IslandName(drill: Drill, canoe: Vector) {
  struck = drill.landing().island else return
  island = drill.crossing.lake.islands.first_where(it => it.name == struck) else return
  numbers = drawn_slips(drill).map(stage => number_place(drill, stage))
  tag = name_tag.place(drill.crossing, island, canoe, numbers)
  (corner, size, middle) = (tag.top_left(), tag.size(), scenery.center_of(island.shore))

  <g class="island-name">
    <line x1={middle.x} y1={middle.y} x2={tag.center.x} y2={tag.center.y}/>
    <circle cx={middle.x} cy={middle.y} r="4"/>
    <rect x={corner.x} y={corner.y} width={size.x} height={size.y} rx="5"/>
    <text x={tag.center.x} y={tag.center.y + 8.0}>{island.name}</text>
  </g>
}

// When there are several mistakes, this shows where each would have led by itself.
view SeparateSlips(drill: Drill) {
  live start = vector.at(drill.crossing.start)

  for stage in drawn_slips(drill) {
    (end, tag) = (slip_end(drill, stage), number_place(drill, stage))
    <g class="slip slip-{stage.name}">
      <line x1={@start.x} y1={@start.y} x2={end.x} y2={end.y}/>
      <circle class="end" cx={end.x} cy={end.y} r="6"/>
      <circle cx={tag.x} cy={tag.y} r="14"/>
      <text x={tag.x} y={tag.y + 7.0}>"{stage.number}"</text>
    </g>
  }
}

fn drawn_slips(drill: Drill) -> List<Stage> {
  slips = drill.attempt().slips()
  if slips.size > 1 { slips } else { [] }
}

fn slip_end(drill: Drill, stage: Stage) -> Vector {
  drill.crossing.landing(drill.crossing.course.turned(drill.attempt().error(stage))).place
}

// Each number has its own place along its track, since two tracks may run together.
fn number_place(drill: Drill, stage: Stage) -> Vector {
  start = vector.at(drill.crossing.start)
  start + (slip_end(drill, stage) - start) * (0.5 + 0.2 * F64(Int(stage)))
}
