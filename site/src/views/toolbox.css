.toolbox {
  display: flex;
  flex-direction: column;
  gap: 2px;
  padding: 12px 8px;
  overflow: auto;
  background: var(--card);
  border-right: 1px solid var(--border);
}

.tool {
  display: flex;
  flex: none;
  align-items: center;
  gap: 10px;
  padding: 6px 8px;
  border-radius: 6px;
  white-space: nowrap;
}

.tool :global(svg) { flex: none; width: 28px; height: 28px }
.tool small { margin-left: auto; color: var(--muted-foreground) }
.tool:hover { background: var(--muted) }
.tool[aria-pressed="true"] { background: var(--chosen); box-shadow: inset 0 0 0 1px var(--primary) }

.locks {
  display: flex;
  align-items: center;
  justify-content: space-between;
  gap: 4px;
  padding: 6px 8px 8px;
}

.locks button {
  flex: none;
  width: 24px;
  height: 24px;
  min-height: 0;
  border-radius: 50%;
  background: var(--lock);
  color: var(--ink);
  font-size: 12px;
  font-weight: 700;
  text-align: center;
}

.locks [aria-pressed="true"] { box-shadow: 0 0 0 2px var(--card), 0 0 0 3.5px var(--foreground) }

@media (width < 900px) {
  .toolbox { flex-direction: row; padding: 6px; border-right: 0 }
  .tool { flex-direction: column; gap: 2px; font-size: 12px }
  .tool small { display: none }
}
