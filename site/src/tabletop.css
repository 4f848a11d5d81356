.tabletop {
  display: block;
  width: 100%;
  border-radius: 50%;
  box-shadow: 0 1.5rem 4rem rgb(0 0 0 / 0.55);
  transition: box-shadow 1s;
  user-select: none;
}

/* On a win, the table glows and light runs along its chains. */
.solved { box-shadow: 0 0 5rem rgb(255 194 51 / 0.4) }
.solved :global(.dial) { fill-opacity: 0.24; transition: fill-opacity 1s }
.solved :global(.chains) { stroke: #ffd267; stroke-opacity: 0.8; stroke-width: 0.06; stroke-dasharray: 1.6 }

@media (prefers-reduced-motion: no-preference) {
  .solved :global(.chains) { animation: flow 1.6s ease-out }
}

@keyframes flow { from { stroke-dashoffset: 1.6 } }

.ready { cursor: crosshair; touch-action: pinch-zoom }
.ready .gate { cursor: grab }
.ready .gate:hover circle { fill: #46341c }

.graduations {
  fill: none;
  stroke: var(--brass);
  stroke-opacity: 0.4;
  stroke-width: 0.2;
  stroke-dasharray: 0.06 0.94;
}

.gate circle { fill: #140e09; stroke: var(--brass); stroke-opacity: 0.55; stroke-width: 0.025 }

.gate text {
  fill: var(--brass);
  font: 19px var(--font-heading);
  text-anchor: middle;
  dominant-baseline: central;
}
