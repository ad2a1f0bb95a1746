.problems { display: grid; gap: 6px }

.verdict {
  display: flex;
  align-items: start;
  justify-content: start;
  gap: 8px;
  padding: 8px 10px;
  border-radius: 6px;
  background: color-mix(in srgb, var(--tone) 16%, transparent);
  text-align: left;
  white-space: normal;
}

.verdict :global(svg) { flex: none; margin-top: 2px; color: var(--tone) }
.fine { --tone: #62cf9a }
.is-error { --tone: #ff7a70 }
.is-warning { --tone: #f3c33c }

.stages { display: grid; gap: 6px; margin: 0; padding: 0; list-style: none }
.stages li { display: flex; gap: 8px; margin: 0 }
.stages p { display: flex; flex: 1; flex-wrap: wrap; align-items: center; gap: 3px }
.stages span { margin-right: auto }
