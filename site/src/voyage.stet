// The canoe's track across the map, and where it ends.
import ./chart { Canoe }
import ./crossing
import ./drill { Drill }
import ./vector

// The canoe stops with its bow on the shore.
const bow = 24.0

pub view Voyage(drill: Drill, paddled: F64) {
  live start = vector.at(drill.crossing.start)
  live track = drill.attempt().track()
  live canoe = @start + vector.along(@track) * max(0.0, paddled - bow)

  if drill.phase == :landed { <SeparateSlips drill={drill}/> }
  <line class="wake casing" x1={@start.x} y1={@start.y} x2={@canoe.x} y2={@canoe.y}/>
  <line class="wake" x1={@start.x} y1={@start.y} x2={@canoe.x} y2={@canoe.y}/>
  <circle class="start" cx={@start.x} cy={@start.y} r="7"/>
  if drill.phase == :landed {
    place = drill.landing().place
    <circle
      class="landing"
      class.is-found={drill.found_portage()}
      cx={place.x}
      cy={place.y}
      r="20"
    />
  }
  <Canoe place={@canoe} angle={F64(@track.degrees)}/>
}

// The stretch of shore from which the portage can be seen.
pub view Sight(drill: Drill) {
  <circle
    class="sight"
    class.is-found={drill.found_portage()}
    cx={drill.crossing.portage.x}
    cy={drill.crossing.portage.y}
    r={crossing.sight}
  />
}

// When there are several mistakes, this shows where each would have led by itself.
view SeparateSlips(drill: Drill) {
  live attempt = drill.attempt()
  live start = vector.at(drill.crossing.start)

  if @attempt.slips().size > 1 {
    for stage in @attempt.slips() {
      end = drill.crossing.landing(@attempt.course.turned(@attempt.error(stage))).place

      // Each number has its own place along its track, since two tracks may run together.
      tag = @start + (end - @start) * (0.5 + 0.2 * F64(Int(stage)))
      <g class="slip slip-{stage.name}">
        <line x1={@start.x} y1={@start.y} x2={end.x} y2={end.y}/>
        <circle class="end" cx={end.x} cy={end.y} r="6"/>
        <circle cx={tag.x} cy={tag.y} r="14"/>
        <text x={tag.x} y={tag.y + 7.0}>"{stage.number}"</text>
      </g>
    }
  }
}
