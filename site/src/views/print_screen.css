label {
  display: flex;
  align-items: start;
  gap: 10px;
  width: auto;
  padding: 10px;
  border-radius: 6px;
  background: var(--muted);
  cursor: pointer;
}

label:has(:checked) { background: var(--chosen); box-shadow: inset 0 0 0 1px var(--primary) }
label small { display: block; color: var(--muted-foreground) }

@media screen {
  .preview { padding: min(24px, 3vw); overflow: auto }
}
