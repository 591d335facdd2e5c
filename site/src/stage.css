/* layout.css has the picture's place and size. */
.stage { overflow: visible; user-select: none }

.firm-part { fill: var(--firm); stroke: var(--ink); stroke-width: 0.4 }
.shaky-part { fill: var(--shaky) }
.stripes { stroke: var(--ink); stroke-dasharray: 0.4 0.8; opacity: 0.55 }

.plumb.firm { color: var(--firm) }
.plumb.shaky { color: var(--shaky) }
.plumb.off { color: var(--off) }
.cord { stroke: currentColor; stroke-width: 2px; stroke-dasharray: 4 4; vector-effect: non-scaling-stroke }
.bob { fill: currentColor; stroke: var(--ink); stroke-width: 0.45; stroke-linejoin: round }
.off .bob { fill: var(--ink); stroke: currentColor }

.fishing-line { fill: none; stroke: var(--cream); stroke-width: 1px; opacity: 0.7; vector-effect: non-scaling-stroke }

@media (prefers-reduced-motion: no-preference) {
  .mouthful { transform-origin: -6px 0; animation: munch 0.22s ease-in-out infinite alternate }
}

@keyframes munch { to { rotate: 7deg; scale: 0.95 } }
