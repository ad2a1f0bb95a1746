.lamps { display: grid; grid-template-columns: repeat(4, 1fr); gap: 4px }

.lamps button {
  display: flex;
  flex-direction: column;
  gap: 0;
  padding: 7px 0;
  border-radius: 6px;
  background: var(--muted);
}

.lamps small { color: var(--muted-foreground) }

.lamps [aria-pressed="true"] {
  background: var(--chosen);
  box-shadow: inset 0 0 0 1px var(--primary);
}

.carried { display: flex; flex-wrap: wrap; gap: 6px 14px; min-height: 22px }
.carried span { display: flex; align-items: center; gap: 6px }
.carried b { font-weight: 400 }

section.here {
  align-content: start;
  gap: 4px;
  min-height: 96px;
  padding: 12px 14px;
  border-radius: 4px;
  background: var(--paper);
  color: var(--ink);
  overflow-wrap: anywhere;
}

.here p { font: italic 16px/1.35 var(--font-heading); white-space: pre-line }
