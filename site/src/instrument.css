.acrylic { fill: #ffffff66; stroke: #fff; stroke-width: 3 }
.ruler { stroke: #22303a; stroke-width: 1 }
.edges { stroke: #e0590f; stroke-width: 2; vector-effect: non-scaling-stroke }
.travel, .index { fill: #ffb020; stroke: #22303a; stroke-width: 2; stroke-linejoin: round }
.index { stroke-width: 1 }
.engraving { font: 700 15px var(--font-sans); letter-spacing: 1px; fill: #22303a }

.handle { cursor: grab }
.handle > rect { fill: transparent }
.pad { fill: #1f6a55; opacity: 0.92 }
.handle:hover .pad { fill: #15503f }
.handle path { fill: none; stroke: #fff; stroke-width: 4; stroke-linecap: round; stroke-linejoin: round }

.ring, .needle { cursor: grab }
.is-loose, .is-loose .ring, .is-loose .needle { cursor: move }
.is-still { pointer-events: none }

.dial { fill: transparent }
.bezel { fill: none; stroke: #1d272e }
.orienting { fill: none; stroke: #1d272e; stroke-width: 0.9 }
.orienting.north { stroke: #d92b1c }
.orienting.shed { fill: #d92b1c26; stroke-width: 2; stroke-linejoin: round }
.ticks { stroke: #e8edf0; stroke-width: 0.6 }
.ticks.tens { stroke-width: 1.2 }
.graduation { font: 600 11px var(--font-sans); fill: #e8edf0; text-anchor: middle }
.graduation.cardinal { font-size: 15px; font-weight: 800 }
.graduation.n { fill: #ff7563 }

.needle { stroke: #1d272e; stroke-width: 0.6; opacity: 0.8 }
.needle circle { fill: #c9a44c }
