.course, .wake, .spin-arrow, .band, .field-line {
  fill: none;
  stroke: var(--ivory);
  stroke-linecap: round;
  stroke-linejoin: round;
}

.course { stroke-width: 0.075; stroke-dasharray: 0 0.2 }
.wake { stroke-width: 0.5; stroke-opacity: 0.11; transition: stroke-opacity 2.5s }
.wake.fading { stroke-opacity: 0 }

.magnet { cursor: grab }
.field-line { stroke-width: 0.018; stroke-opacity: 0.4 }
.shadow { fill: rgb(0 0 0 / 0.45) }
.south-pole { fill: #dfe6ec }
.north-pole { fill: #e5372f }
.band { stroke-width: 0.11 }
.spin-arrow { stroke-width: 0.04 }

@media (prefers-reduced-motion: no-preference) {
  .spin-arrow { animation: whirl 4s linear infinite }
}

@keyframes whirl { to { rotate: 1turn } }
