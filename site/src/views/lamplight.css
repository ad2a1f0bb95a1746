/* In the mask, white is full darkness and black is full light. */
.unknown { fill: #fff }
.remembered { fill: #7a7a7a }
.remembered-rock { stroke: #a8a8a8; stroke-width: 7 }

.lamplight { --margin-ink: #b9bfd9 }
.darkness { fill: #0c1126; mix-blend-mode: multiply; shape-rendering: crispEdges }
.thin .darkness { fill: #5c6794 }
.thin .remembered-rock { display: none }
.glow { fill: #ffb733; fill-opacity: 0.2; mix-blend-mode: multiply }

.party { cursor: grab }
.halo { fill: #ff9d1c; fill-opacity: 0.35 }
.token { fill: #8c1f14; stroke: #fff6df; stroke-width: 3 }
.party path { fill: #ffd666 }
