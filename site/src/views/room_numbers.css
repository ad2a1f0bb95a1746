text { text-anchor: middle; dominant-baseline: central; user-select: none }

.room-number circle { fill: var(--ink) }
.room-number text { fill: var(--ground); font: 700 22px var(--font-sans) }
.room-number path { fill: var(--ink); stroke: var(--ink); stroke-width: 2; stroke-linejoin: round }
.room-number.outside text { font-size: 18px }

.room-number.unreached circle {
  fill: var(--ground);
  stroke: var(--red-ink);
  stroke-width: 3;
  stroke-dasharray: 6 3;
}

.room-number.unreached text { fill: var(--red-ink) }
.room-number.unreached path { fill: var(--red-ink); stroke: var(--red-ink) }
