// The drawing of the compass.
import ./compass { Compass, back_handle, front_handle, half_width, nose, ring_radius, tail }
import ./marking { Stage }
import ./vector

const dial_radius = 76.0

const graduations: List<Text> = [
  "N", "30", "60", "E", "120", "150", "S", "210", "240", "W", "300", "330",
]

// The stage says which parts can be taken hold of.
pub view Instrument(lying: Compass, needle: Int, stage: Stage?) {
  <g
    class="compass"
    class.is-loose={stage == some(:edge)}
    class.is-still={stage is none}
    transform="translate({lying.center.x} {lying.center.y})"
  >
    <g class="plate" transform="rotate({lying.plate.degrees})">
      <Plate/>
      if stage == some(:edge) {
        <Handle from={nose} to={front_handle}/>
        <Handle from={back_handle} to={tail}/>
      }
    </g>
    <g class="ring" transform="rotate({lying.ring_north().degrees})"><Ring/></g>
    <g class="needle" transform="rotate({needle})">
      <path class="north" fill="#d92b1c" d="M 0 -60 L 5 0 H -5 Z"/>
      <path class="south" fill="#ffffff" d="M 0 60 L 5 0 H -5 Z"/>
      <circle r="3.5"/>
    </g>
    <path class="index" d="M 0 -97 l -5 -13 h 10 z" transform="rotate({lying.plate.degrees})"/>
  </g>
}

view Plate() {
  <rect
    class="acrylic"
    x={-half_width}
    y={nose}
    width={2.0 * half_width}
    height={tail - nose}
    rx="16"
  />
  <path class="ruler" d={ruler()}/>
  <path
    class="edges"
    d="M {-half_width} {nose + 14.0} V {tail - 14.0} M {half_width} {nose + 14.0} V {tail - 14.0}"
  />
  <path class="travel" d="M -4 -110 V -176 H -24 L 0 -224 L 24 -176 H 4 V -110 Z"/>
  <text class="engraving" x="-12" y="-138" text-anchor="end">"GO THIS"</text>
  <text class="engraving" x="12" y="-138">"WAY"</text>
}

view Handle(from: F64, to: F64) {
  <g class="handle">
    <rect x={-half_width} y={from} width={2.0 * half_width} height={to - from}/>
    <g transform="translate(0 {(from + to) / 2.0}) scale(1 {-to.sign()})">
      <rect class="pad" x="-56" y="-22" width="112" height="44" rx="22"/>
      <path d="M -34 5 Q 0 -11 34 5 m -7 -14 l 7 14 l -16 3 M -27 -9 l -7 14 l 16 3"/>
    </g>
  </g>
}

view Ring() {
  <circle class="dial" r={dial_radius}/>
  for offset in [-54.0, -36.0, -18.0, 18.0, 36.0, 54.0] key offset.to_fixed(0) {
    reach = (dial_radius * dial_radius - offset * offset).sqrt()
    <path class="orienting north" d="M {offset} 0 v {-reach}"/>
    <path class="orienting" d="M {offset} 0 v {reach}"/>
  }
  <path class="orienting north shed" d="M -8 0 V -56 L 0 -74 L 8 -56 V 0"/>
  <path class="orienting" d="M -8 0 V 60 H 8 V 0"/>
  <circle
    class="bezel"
    r={(ring_radius + dial_radius) / 2.0}
    stroke-width={ring_radius - dial_radius}
  />
  <path class="ticks" d={ticks(2, 4.0)}/>
  <path class="ticks tens" d={ticks(10, 8.0)}/>
  for index, label in graduations key index {
    <text
      class="graduation"
      class.cardinal={index % 3 == 0}
      class.n={index == 0}
      y="-81"
      transform="rotate({index * 30})"
    >
      {label}
    </text>
  }
}

fn ticks(spacing: Int, length: F64) -> Text {
  marks = List.filled_by(360 / spacing, index => {
    ray = vector.toward(F64(index * spacing))
    (outer, inner) = (ray * (ring_radius - 1.0), ray * (ring_radius - 1.0 - length))
    "M {outer.x} {outer.y} L {inner.x} {inner.y}"
  })

  marks.join(" ")
}

fn ruler() -> Text {
  marks = List.filled_by(46, index => {
    y = nose + 25.0 + 10.0 * F64(index)
    length = if index % 5 == 0 { 12.0 } else { 6.0 }
    "M {-half_width} {y} h {length} M {half_width} {y} h {-length}"
  })

  marks.join(" ")
}
