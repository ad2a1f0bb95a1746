h3 { margin: 0; color: var(--muted-foreground); font-size: 13px; overflow-wrap: anywhere }
.rooms { margin: 0 -8px; padding: 0; list-style: none }
li { margin: 0; border-radius: 6px }
li:hover { background: var(--muted) }
li.open { background: var(--chosen) }

button {
  display: grid;
  grid-template-columns: auto minmax(0, 1fr) auto;
  align-items: center;
  gap: 0 8px;
  width: 100%;
  padding: 7px 8px;
  text-align: left;
  white-space: normal;
}

strong { overflow-wrap: anywhere }
small { color: var(--muted-foreground) }
.facts { grid-column: 2 / -1 }

.fields { display: grid; grid-template-columns: minmax(0, 1fr); gap: 6px; padding: 0 8px 8px }
