.scuffs { transition: opacity 0.6s }
.dimmed { opacity: 0.2 }

.scuff { fill: none; stroke: #e6f4ff; stroke-linecap: round; stroke-linejoin: round }
.scuff, .scuff polyline { transition: stroke 0.15s, stroke-width 0.15s, stroke-opacity 0.15s }
.haze { stroke: #060e14; stroke-width: 0.26; stroke-opacity: 0.6 }
.scratch { stroke-width: 0.07; stroke-opacity: 0.9 }

.lit { stroke: #ffc233 }
.lit .haze { stroke: inherit; stroke-width: 0.42; stroke-opacity: 0.4 }
.lit .scratch { stroke-width: 0.15; stroke-opacity: 1 }
