/* The map is paper, so it keeps its colors in the dark. */
text {
  font: 16px var(--font-sans);
  fill: #33301f;
  text-anchor: middle;
}

polygon, path { stroke-linejoin: round }

.land { fill: #e2e6c0 }
.water { fill: #8fc3d6; stroke: #3a7590; stroke-width: 3 }
.shallows { fill: none; stroke: #e9fafb }
.shallows > g { opacity: 0.24 }
.island { fill: #e9e9c6; stroke: #3a7590; stroke-width: 1.5 }
.contours { fill: none; stroke: #a9824a; stroke-width: 0.9; opacity: 0.5 }
.trees { fill: #6f9662; opacity: 0.75 }
.trail { fill: none; stroke: #7a3b16; stroke-width: 3.5; stroke-dasharray: 9 6 }

.place-name {
  font: italic 17px var(--font-heading);
  fill: #4a4526;
  stroke: #e9e9c6;
  stroke-width: 4;
  paint-order: stroke;
}

.north-lines { fill: #1f3f8f }
.north-lines line { stroke: #1f3f8f; stroke-width: 1.3; opacity: 0.7 }

.legend > rect { fill: #fbf7e6; stroke: #6b6545; stroke-width: 1.2 }
.lake-name { font: italic 30px var(--font-heading); fill: #1d4c63 }
.true-north { stroke: #1f3f8f; stroke-width: 2.5 }
.magnetic-north { fill: #c22f21; stroke: #c22f21; stroke-width: 2.5 }
.magnetic { fill: #b02618 }
.stated { font-size: 21px; font-weight: 700 }
.scale-bar { fill: #fff; stroke: #33301f }
.scale-bar.dark { fill: #33301f }

.pencil, .ruled-on { stroke: #2b2b2b; stroke-width: 1.6; vector-effect: non-scaling-stroke }
.ruled-on { opacity: 0.5 }
.portage { fill: #ffd23c; stroke: #2b2b2b; stroke-width: 3 }
.sign rect { fill: #ffd23c; stroke: #2b2b2b; stroke-width: 2 }
.sign text { font-size: 22px; font-weight: 700; fill: #2b2b2b }

.hull { fill: #cf3524; stroke: #5c130b; stroke-width: 1.5 }
.ribs { fill: #f0cf96 }
.paddle { stroke: #5b3a17; stroke-width: 3; stroke-linecap: round }
.paddler { fill: #20483a }
