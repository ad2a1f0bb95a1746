.players-window { display: flex; flex-direction: column; height: 100dvh; background: #0b0f1e }
.players-window > :global(.board) { flex: 1 1 0 }
