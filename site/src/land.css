.far-hills { fill: #8a4b8f }
.near-hills { fill: #54397e }
.turf { fill: #5cb874 }
.soil { fill: #5a3a55 }
.stratum { fill: none; stroke: #4a2f4c; stroke-width: 2.4; stroke-linecap: round }
.pebble { fill: #7d566b }
.roots { fill: none; stroke: #8a6272; stroke-width: 0.6; stroke-linecap: round }

.hide { fill: #2b3470 }
.wrinkles { fill: none; stroke: #1c2154; stroke-width: 2.2; stroke-linecap: round }
.great-eye { fill: #565fa6 }
.great-pupil { fill: #15123a }
.great-shell { fill: #1f2358 }
.great-scute { fill: #262c68 }
.great-rim { stroke: #383f86; stroke-width: 20; stroke-linecap: round }
