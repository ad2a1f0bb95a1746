.board { min-width: 0; min-height: 0 }
svg { display: block; border-radius: 4px; touch-action: none; outline-offset: -3px }
svg:focus:not(:focus-visible) { outline: none }

@media (width < 900px) {
  .board { aspect-ratio: 38 / 28 }
}
