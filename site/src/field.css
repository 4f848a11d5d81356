/* A needle takes the color of the direction that it's read as. */
.north { color: #ff6b6b }
.northeast { color: #ffa14d }
.east { color: #f7df5e }
.southeast { color: #8fe06a }
.south { color: #3fdcc6 }
.southwest { color: #54b2ff }
.west { color: #9a8cff }
.northwest { color: #f07fe0 }

.dial { fill: currentColor; fill-opacity: 0.13 }
.chains { fill: none; stroke: #cfe8f5; stroke-opacity: 0.2; stroke-width: 0.1; stroke-linecap: round }
.head { fill: currentColor }
.tail { fill: #6d8290 }
.facet { fill: rgb(0 0 0 / 0.18) }
.pin { fill: var(--ivory); stroke: #0b151c; stroke-width: 0.025 }

.miss { animation: appear 0.5s }
.ring { fill: none; stroke: currentColor; stroke-opacity: 0.65; stroke-width: 0.022 }
.dot { fill: currentColor; stroke: #0b151c; stroke-width: 0.02 }
@keyframes appear { from { opacity: 0 } }

.aura { fill: none; stroke: rgb(200 215 225 / 0.16); stroke-width: 0.015 }
.iron { fill: #7d868e; stroke: #c3cad0; stroke-width: 0.035 }
.bolt { fill: #3a4148 }

.rose { display: block; width: 9rem; margin: 0 auto 0.5rem }
.picture { display: block; width: 100% }
.plate { fill: #0b171f; stroke: var(--brass); stroke-width: 0.07 }
