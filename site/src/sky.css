.starfield { position: absolute; inset: 0; width: 100%; height: 100%; fill: #e6e0ff }
.starfield circle:nth-child(2n) { opacity: 0.45 }

.rope { stroke: #e3b778 }
.crane { stroke: var(--ink); stroke-width: 0.35; stroke-linejoin: round; stroke-linecap: round }
.white { fill: #fffaf0 }
.far .white { fill: #c9c2e6 }
.dark { fill: #6a629c }
.neck { fill: none; stroke: #fffaf0; stroke-width: 2.2 }
.shanks { fill: none; stroke: #f2a65a; stroke-width: 0.7 }
.beak { fill: #f2a65a }
.crown { fill: #f0506e; stroke: none }
.eye { fill: var(--ink); stroke: none }
.wing { transform-origin: 0 -13px }
.far.wing { rotate: 24deg }

.disc { fill: #ffeeb0; stroke: #e8c877; stroke-width: 0.4 }
.craters { fill: #f0d68c }
.face { fill: none; stroke: #8a6a3a; stroke-width: 0.55; stroke-linecap: round }
.rod { fill: none; stroke: #d39a5c; stroke-width: 0.9; stroke-linecap: round }

@media (prefers-reduced-motion: no-preference) {
  .wing { animation: flap 0.55s ease-in-out infinite alternate }
}

@keyframes flap { to { transform: rotate(-32deg) scale(1.1, 0.5) } }
