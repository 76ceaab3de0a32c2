// The map with everything that lies on it, which is where the pointer works.
import ./camera
import ./chart
import ./glide
import ./instrument { Instrument }
import ./lake { map_height, map_width }
import ./pointer
import ./session
import ./vector
import ./voyage { Sight, Voyage }

pub view Board() {
  live to_cross = session.current.crossing
  live stage = session.current.stage()
  live aground_on = if session.current.phase == :landed {
    session.current.landing().island
  } else {
    none
  }

  live shift = camera.view_of_map.corner * -camera.view_of_map.zoom

  <div class="board" class.is-live={@stage is not none}>
    <svg
      id="map"
      viewBox="0 0 {map_width} {map_height}"
      role="img"
      aria-label="A map of {@to_cross.lake.name}, with a compass on it"
      on.pointerdown={pointer.press(event)}
      on.pointermove={pointer.move(event)}
      on.pointerup={pointer.release(event)}
      on.pointercancel={pointer.release(event)}
    >
      <g
        class="camera"
        style.transform="translate({@shift.x}px, {@shift.y}px) scale({camera.view_of_map.zoom})"
      >
        <chart.Chart crossing={@to_cross} aground_on={@aground_on}/>
        if session.current.phase == :landed { <Sight drill={session.current}/> }
        <chart.Route crossing={@to_cross} is_taking_bearing={@stage is not none}/>
        if @stage is none {
          <Voyage drill={session.current} paddled={glide.paddled}/>
        } else {
          <chart.Canoe place={vector.at(@to_cross.start)} angle={0.0}/>
          <Instrument
            lying={session.current.compass}
            needle={session.current.needle}
            stage={@stage}
          />
          if @stage == some(:edge)
              and session.current.compass.pivot(session.current.pins()) is some(pin) {
            <circle class="pin" cx={pin.x} cy={pin.y} r="8"/>
          }
        }
      </g>
    </svg>
    if camera.is_close_up { <p class="north-tag">"↑ Map north"</p> }
  </div>
}
