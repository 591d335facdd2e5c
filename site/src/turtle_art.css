.box { --shell: #3f9b62; --plate: #2f8353; --rim: #e9cf8a; --skin: #b9dc7c }
.pancake { --shell: #e2955a; --plate: #c2703c; --rim: #f8e2b0; --skin: #ecd394 }
.dome { --shell: #8d72c9; --plate: #7357b3; --rim: #d9c9f0; --skin: #b4c7b0 }
.snapper { --shell: #3f93b3; --plate: #2c7796; --rim: #bfe3e0; --skin: #93d0b4 }

.skin, .shell, .rim { stroke: var(--ink); stroke-width: 0.36; stroke-linejoin: round }
.skin { fill: var(--skin) }
.far .skin { fill: color-mix(in srgb, var(--skin) 70%, var(--ink)) }
.shell { fill: var(--shell) }
.scute { fill: var(--plate) }
.seam { fill: none; stroke: var(--plate); stroke-width: 0.45 }
.rim { fill: var(--rim) }
.flat { fill: #fff8e3 }
.strained .flat, .strained .rim { fill: var(--shaky) }
.weight {
  fill: #fff8e3;
  font-size: 2.6px;
  font-weight: 800;
  text-anchor: middle;
  dominant-baseline: middle;
  text-rendering: geometricPrecision;
}

.cords { stroke: var(--cream); stroke-width: 0.2 }
.canopy { fill: #f0647e; stroke: var(--ink); stroke-width: 0.3; stroke-linejoin: round }
.panel { fill: var(--cream) }

.pupil { fill: var(--ink) }
.cheek { fill: #ff8f8f; opacity: 0.5 }
.line { fill: none; stroke: var(--ink); stroke-width: 0.34; stroke-linecap: round }
.sweat { fill: #bdeaff }

@media (prefers-reduced-motion: no-preference) {
  .calm .eye { transform-origin: 3.6px -3.3px; animation: blink 4.3s infinite }
  .turtle:nth-child(2n) .eye { animation-delay: -1.7s }
  .turtle:nth-child(3n) .eye { animation-delay: -3.1s }
  .sweat { animation: drip 1.1s ease-in infinite }
  .flailing .leg { animation: flail 0.16s ease-in-out infinite alternate }
}

@keyframes blink { 0%, 94%, 100% { scale: 1 } 97% { scale: 1 0.1 } }
@keyframes drip { to { translate: 0.6px 2px; opacity: 0 } }
@keyframes flail { from { rotate: -25deg } to { rotate: 25deg } }
