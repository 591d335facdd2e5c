.landing {
  fill: var(--firm);
  stroke: var(--ink);
  stroke-width: 1.4;
  stroke-linejoin: round;
  paint-order: stroke;
  font-size: 5.4px;
  font-weight: 800;
  text-anchor: middle;
  text-rendering: geometricPrecision;
}
.landing.shaky { fill: var(--shaky) }

.crack { fill: var(--off); stroke: var(--ink); stroke-width: 0.4; stroke-linejoin: round }
.shred { opacity: 0 }

@media (prefers-reduced-motion: no-preference) {
  .landing { animation: rise 1.7s ease-out both }
  .crack path { animation: burst 0.25s ease-out }
  .shred { animation: scatter 1.4s cubic-bezier(0.1, 0.7, 0.3, 1) }
}

@keyframes rise { 0% { opacity: 0 } 8%, 70% { opacity: 1 } 100% { opacity: 0; translate: 0 -4px } }
@keyframes burst { from { scale: 0 } 70% { scale: 1.4 } }
@keyframes scatter { 0%, 70% { opacity: 1 } 100% { translate: 26px 0; rotate: 300deg } }
