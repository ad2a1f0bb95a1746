@import "stet/look";

@palette { color: #e0a63c; gray: warm }

:root {
  --font-size: 14px;
  --font-heading: "Iowan Old Style", "Palatino Linotype", Palatino, Georgia, "Liberation Serif", serif;

  /* The map is ink on paper, whatever is around it. */
  --paper: #eee3c8;
  --shade: #d9cba9;
  --ground: #fffcf2;
  --water: #bfe0e6;
  --deep-water: #79b2cc;
  --ink: #2c241c;
  --red-ink: #b5281e;
}

.lock-gold { --lock: #f3c33c }
.lock-ruby { --lock: #f4807c }
.lock-jade { --lock: #62cf9a }
.lock-cobalt { --lock: #7fb0f7 }
.lock-amethyst { --lock: #c99af2 }

.app { --chosen: color-mix(in srgb, var(--primary) 18%, transparent) }

.top-bar {
  display: flex;
  align-items: center;
  gap: 4px 16px;
  padding: 6px 16px;
  background: var(--card);
  border-bottom: 1px solid var(--border);
}

.top-bar h1 {
  margin: 0;
  display: flex;
  align-items: center;
  gap: 8px;
  color: var(--primary-text);
  font-size: 17px;
  white-space: nowrap;
}

.top-bar [role="tablist"] {
  flex: none;
  gap: 2px;
  margin: 0;
  padding: 3px;
  border: 0;
  border-radius: 8px;
  background: var(--background);
  box-shadow: none;
}

.top-bar [role="tab"] {
  min-height: 30px;
  margin: 0;
  padding: 0 20px;
  border: 0;
  border-radius: 6px;
  box-shadow: none;
  font-weight: 600;
}

.top-bar [role="tab"][aria-selected="true"] {
  background: var(--primary);
  color: var(--primary-foreground);
}

[role="tabpanel"] { height: 100%; margin: 0; padding: 0 }

.title {
  flex: 1 1 120px;
  width: 0;
  border-color: transparent;
  background: none;
  box-shadow: none;
  font: 700 20px var(--font-heading);
  text-align: center;
  text-overflow: ellipsis;
}

.title:hover, .title:focus { border-color: var(--border); background: var(--background) }
.actions { display: flex; gap: 2px; margin-left: auto }

.table-top {
  display: flex;
  flex-direction: column;
  gap: 8px;
  padding: 14px 14px 10px;
}

/* The zoom buttons sit beside the hint, where they cover none of the map. */
.table-top .zoomable { overflow: visible }
.table-top .zoomable-buttons { inset: calc(100% + 8px) 0 auto auto }

.hint {
  flex: none;
  height: 34px;
  padding-right: 120px;
  line-height: 1.2;
  display: flex;
  align-items: center;
  justify-content: space-between;
  gap: 16px;
  color: var(--muted-foreground);
}

.hint b { color: var(--foreground) }
.hint .news { color: var(--primary-text) }
.place { white-space: nowrap; font-variant-numeric: tabular-nums }

.ripples {
  fill: none;
  stroke: #27607d;
  stroke-opacity: 0.6;
  stroke-width: 1.8;
  stroke-linecap: round;
}

.cursor { fill: #e0a63c33; stroke: #b9770e; stroke-width: 3 }
.chosen { fill: #e0a63c; fill-opacity: 0.35 }
.awaited { opacity: 0.45 }
.awaited .square { fill: var(--ground); stroke: var(--ink); stroke-width: 2; stroke-dasharray: 5 4 }
.stranded { fill: #b5281e22; stroke: var(--red-ink); stroke-width: 5 }

.panel {
  display: grid;
  grid-template-columns: minmax(0, 1fr);
  align-content: start;
  gap: 22px;
  padding: 16px;
  overflow: auto;
  background: var(--card);
  border-left: 1px solid var(--border);
}

.panel section { display: grid; grid-template-columns: minmax(0, 1fr); gap: 10px }
.panel h2 { margin: 0; font: 700 18px var(--font-heading) }
.panel .segmented { display: flex; width: auto }
.panel .segmented button { flex: 1 }

.number-chip {
  display: inline-grid;
  place-items: center;
  min-width: 20px;
  height: 20px;
  border-radius: 10px;
  background: var(--paper);
  color: var(--ink);
  font-size: 11px;
}

.help { width: min(640px, 94vw); max-width: none }
.help h2 { font: 700 22px var(--font-heading) }
.help p { color: inherit }
.help .shortcuts { display: block; columns: 170px; column-gap: 28px }

/* A wide window is filled, and its panels scroll. A narrow one scrolls as a whole. */
@media screen and (width >= 900px) {
  .app { display: grid; grid-template: auto minmax(0, 1fr) / minmax(0, 1fr); height: 100dvh }

  .screen {
    display: grid;
    grid-template: minmax(0, 1fr) / minmax(0, 1fr) clamp(270px, 23vw, 360px);
    height: 100%;
  }

  .screen.with-tools { grid-template-columns: auto minmax(0, 1fr) clamp(270px, 23vw, 360px) }
  .table-top > .board { flex: 1 1 0 }
}

/* A square's name is longer with its level, and has to leave room for the hint. */
@media screen and (width < 1200px) {
  .place { flex: none; max-width: 4.2em; text-align: right; white-space: normal }
}

@media screen and (width < 900px) {
  .top-bar { flex-wrap: wrap; padding: 6px 10px }
  .top-bar [role="tablist"] { margin-left: auto }
  .top-bar [role="tab"] { padding: 0 12px }
  .actions { margin: 0 auto }
  .table-top { padding: 8px }
  .table-top > .board { aspect-ratio: 38 / 28 }
  .panel { border-left: 0 }
  .hint { height: auto; min-height: 34px; font-size: 12px }
}

@media print {
  :root, body, .app { background: #fff }
  .top-bar, .panel, .hint, .app .level-bar, .app .toolbox, .app .zoomable-buttons { display: none }
}
