.paper { fill: var(--paper); shape-rendering: crispEdges }
.shade { stroke: var(--shade); stroke-width: 34; stroke-linecap: round }
.hatching { stroke: var(--ink); stroke-width: 1.3; stroke-opacity: 0.75 }
.ground { fill: var(--ground) }
.water { fill: var(--water) }
.deep-water { fill: var(--deep-water) }
.grid { stroke: #4f7f9c; stroke-opacity: 0.28; stroke-width: 1.2 }
.walls { stroke: var(--ink); stroke-width: 6; stroke-linecap: round }

text { text-anchor: middle; dominant-baseline: central; user-select: none }
.margins { fill: var(--margin-ink, #776a55); font: 16px var(--font-sans) }

.room-number circle { fill: var(--ink) }
.room-number text { fill: var(--ground); font: 700 22px var(--font-sans) }
.room-number path { fill: var(--ink); stroke: var(--ink); stroke-width: 2; stroke-linejoin: round }
.room-number.outside text { font-size: 18px }

.room-number.unreached circle {
  fill: var(--ground);
  stroke: var(--red-ink);
  stroke-width: 3;
  stroke-dasharray: 6 3;
}

.room-number.unreached text { fill: var(--red-ink) }
.room-number.unreached path { fill: var(--red-ink); stroke: var(--red-ink) }
