.tabletop {
  display: block;
  width: 100%;
  border-radius: 50%;
  box-shadow: 0 1.5rem 4rem rgb(0 0 0 / 0.55);
  user-select: none;
}

.ready { cursor: crosshair; touch-action: none }
.ready .gate { cursor: grab }
.ready .gate:hover circle { fill: #46341c }

.graduations {
  fill: none;
  stroke: var(--brass);
  stroke-opacity: 0.4;
  stroke-width: 0.2;
  stroke-dasharray: 0.06 0.94;
}

.gate circle { fill: #140e09; stroke: var(--brass); stroke-opacity: 0.55; stroke-width: 0.025 }

.gate text {
  fill: var(--brass);
  font: 19px var(--font-heading);
  text-anchor: middle;
  dominant-baseline: central;
}
