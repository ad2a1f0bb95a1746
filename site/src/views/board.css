.board { min-width: 0; min-height: 0 }
svg { display: block; touch-action: none; outline-offset: -3px }
svg:focus:not(:focus-visible) { outline: none }
