.paper { fill: var(--paper); shape-rendering: crispEdges }
.shade { stroke: var(--shade); stroke-width: 34; stroke-linecap: round }
.hatching { stroke: var(--ink); stroke-width: 1.3; stroke-opacity: 0.75 }
.ground { fill: var(--ground) }
.water { fill: var(--water) }
.deep-water { fill: var(--deep-water) }
.grid { stroke: #4f7f9c; stroke-opacity: 0.28; stroke-width: 1.2 }
.walls { stroke: var(--ink); stroke-width: 6; stroke-linecap: round }

text { text-anchor: middle; dominant-baseline: central; user-select: none }
.margins { fill: var(--margin-ink, #776a55); font: 16px var(--font-sans) }
