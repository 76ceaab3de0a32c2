// The printed map. Shores are drawn from the very corners that a crossing is checked against.
import ./area { Area }
import ./bearing { Declination }
import ./crossing { Crossing, half_canoe }
import ./lake { Lake, map_height, map_width }
import ./legends { bar_length }
import ./route
import ./scenery
import ./vector { Vector }
import ./words

// They're close enough that there's always one under the compass's ring.
const north_line_spacing = 100

pub view Chart(crossing: Crossing, aground_on: Text?) {
  <g class="chart">
    <Terrain water={crossing.lake} aground_on={aground_on}/>
    <path class="trail" d={scenery.trail(crossing)}/>
    <NorthLines/>
    <Title name={crossing.lake.name}/>
    <DeclinationDiagram declination={crossing.lake.declination}/>
    <Scale/>
  </g>
}

view Terrain(water: Lake, aground_on: Text?) {
  live shore = scenery.points(water.shore)

  <rect class="land" width={map_width} height={map_height}/>
  <clipPath id="lake"><polygon points={@shore}/></clipPath>
  <polygon class="water" points={@shore}/>
  <g class="shallows" clip-path="url(#lake)">
    for depth in [46, 26, 11] {
      <g stroke-width={depth}>
        <polygon points={@shore}/>
        for island in water.islands key island.name {
          <polygon points={scenery.points(island.shore)}/>
        }
      </g>
    }
  </g>
  for island in water.islands key island.name {
    <polygon class="island" points={scenery.points(island.shore)}/>
  }
  <path class="contours" d={scenery.contours(water)}/>
  <path class="trees" d={scenery.trees(water)}/>
  for label in scenery.island_labels(water, aground_on) key label.text {
    <text class="place-name" x={label.place.x} y={label.place.y + 5.0}>{label.text}</text>
  }
}

view NorthLines() {
  <g class="north-lines">
    for line in 1..12 {
      x = line * north_line_spacing
      <line x1={x} x2={x} y1="14" y2={map_height}/>
      <path d="M {x} 4 l 6 18 l -6 -5 l -6 5 z"/>
    }
  </g>
}

// What's on a legend is placed from its top left corner, which is at a whole unit.
view Legend(box: Area, children: view()) {
  corner = box.top_left().rounded()

  <g class="legend" transform="translate({corner.x} {corner.y})">
    <rect width={box.size().x} height={box.size().y} rx="3"/>
    children()
  </g>
}

view Title(name: Str) {
  live box = legends.title(name.size)

  <Legend box={@box}><text class="lake-name" x={@box.reach.x} y="38">{name}</text></Legend>
}

view DeclinationDiagram(declination: Declination) {
  live tip = vector.toward(F64(declination)) * 104.0
  live lean = if declination > 0 { 1 } else { -1 }

  <Legend box={legends.diagram}>
    middle = legends.diagram.reach.x
    <g transform="translate({middle - F64(16 * @lean)} 138)">
      <path class="true-north" d="M 0 0 V -104"/>
      <text x={-4 * @lean} y="-112">"True"</text>
      <path
        class="magnetic-north"
        d="M 0 0 V -92 l {7 * @lean} 20 h {-7 * @lean}"
        transform="rotate({declination})"
      />
      <text class="magnetic" x={@tip.x * 0.6 + F64(26 * @lean)} y="-96">"Mag."</text>
    </g>
    <text class="magnetic stated" x={middle} y="165">{words.declination(declination)}</text>
  </Legend>
}

view Scale() {
  <Legend box={legends.scale}>
    <g transform="translate(22 32)">
      <path class="scale-bar" d="M 0 0 h {bar_length} v 7 H 0 z"/>
      <path class="scale-bar dark" d="M 0 0 h {bar_length / 2.0} v 7 H 0 z"/>
      <text y="-8">"0"</text>
      <text x={bar_length} y="-8">"500 m"</text>
    </g>
  </Legend>
}

// The pencil line has no arrow, since telling one end from the other is part of the drill.
pub view Route(crossing: Crossing, is_taking_bearing: Bool) {
  live sign = route.signpost(crossing).center

  <g class="route">
    (from, to) = route.ruled_line(crossing)
    if is_taking_bearing and from != vector.at(crossing.start) {
      <line class="ruled-on" x1={from.x} y1={from.y} x2={to.x} y2={to.y}/>
    }
    <line
      class="pencil"
      x1={crossing.start.x}
      y1={crossing.start.y}
      x2={crossing.portage.x}
      y2={crossing.portage.y}
    />
    <circle class="portage" cx={crossing.portage.x} cy={crossing.portage.y} r="10"/>
    <g class="sign" transform="translate({@sign.x} {@sign.y})">
      (corner, size) = (route.signboard.top_left(), route.signboard.size())
      <rect x={corner.x} y={corner.y} width={size.x} height={size.y} rx="5"/>
      <text y="7">"Portage"</text>
    </g>
  </g>
}

pub view Canoe(place: Vector, angle: F64) {
  <g class="canoe" transform="translate({place.x} {place.y}) rotate({angle})">
    (bow, stern) = (-half_canoe, half_canoe)
    <path class="hull" d="M 0 {bow} C 12 -16 12 16 0 {stern} C -12 16 -12 -16 0 {bow} Z"/>
    <path class="ribs" d="M 0 -22 C 7 -12 7 12 0 22 C -7 12 -7 -12 0 -22 Z"/>
    <path class="paddle" d="M -4 2 L 17 12"/>
    <circle class="paddler" cy="6" r="5"/>
  </g>
}
