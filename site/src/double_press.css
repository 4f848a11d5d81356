.shield { position: fixed; z-index: 1; width: 16px; aspect-ratio: 1; translate: -50% -50%; touch-action: pinch-zoom }
.for-finger { width: 64px }
