.wake { stroke: #b3261a; stroke-width: 4.5; stroke-linecap: round; stroke-dasharray: 1 10 }
.wake.casing { stroke: #ffffffb0; stroke-width: 11; stroke-dasharray: none }
.start { fill: #fff; stroke: #b3261a; stroke-width: 3 }

.sight { fill: #ffd23c30; stroke: #8a6a00; stroke-width: 2; stroke-dasharray: 6 5 }
.sight.is-found { fill: #2fb36b40; stroke: #14693a }

.landing { fill: none; stroke: #b3261a; stroke-width: 4; transform-box: fill-box; transform-origin: center }
.landing.is-found { stroke: #14693a }

.island-name { fill: #b3261a }
.island-name line { stroke: #b3261a; stroke-width: 2 }
.island-name rect { fill: #fbf7e6; stroke: #b3261a; stroke-width: 2 }
.island-name text { font: italic 700 25px var(--font-heading); fill: #7d1a12; text-anchor: middle }

.slip { fill: #5b2a86 }
.slip line { stroke: #5b2a86; stroke-width: 2.5; stroke-dasharray: 10 7 }

.slip text { font: 700 20px var(--font-sans); fill: #fff; text-anchor: middle }

@media (prefers-reduced-motion: no-preference) {
  .landing { animation: ripple 1.1s ease-out 3 }
}

@keyframes ripple {
  from { scale: 0.3 }
  to { scale: 3; opacity: 0 }
}
