.symbol {
  fill: none;
  stroke: var(--ink);
  stroke-width: 2.5;
  stroke-linecap: round;
  stroke-linejoin: round;
}

text {
  fill: var(--ink);
  stroke: none;
  font: 700 17px var(--font-sans);
  text-anchor: middle;
  dominant-baseline: central;
}

circle { fill: var(--lock); stroke-width: 2 }
.jambs { stroke-width: 5; stroke-linecap: butt }
.door rect { fill: var(--lock, var(--ground)) }
.key path { stroke-width: 4 }
.entrance { stroke-width: 3 }
.stairs-down { fill: var(--ink) }
.stairs-up { fill: var(--ground) }
.treasure { fill: #e2b768 }
.trap { fill: var(--ground); stroke: var(--red-ink) }

.secret-door text {
  fill: var(--red-ink);
  stroke: var(--ground);
  stroke-width: 6;
  paint-order: stroke;
  font: 700 32px var(--font-heading);
}

.used .door rect { fill: none; stroke-width: 1.5; stroke-dasharray: 2 4 }
.used .key, .used .locked > :is(circle, text) { opacity: 0.3 }

.swatch { flex: none; width: 22px; height: 22px; border-radius: 4px; background: var(--ground) }
.swatch.rock { background: repeating-linear-gradient(135deg, var(--shade) 0 3px, #6b5f4b 3px 4px) }
.swatch.water { background: var(--water) }
.swatch.deep-water { background: var(--deep-water) }
