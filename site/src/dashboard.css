/* layout.css has the dashboard's place and sizes. */
footer {
  background: linear-gradient(transparent, #120e3080);
  text-shadow: 0 1px 6px #120e30;
  pointer-events: none;
}

.advice { font-weight: 600; text-align: center; text-wrap: balance }
.gauge { font-variant-numeric: tabular-nums; white-space: nowrap }
.left { text-align: end }
.gap { color: var(--firm); font-weight: 700 }
.tally { font-weight: 700; font-variant-numeric: tabular-nums }

progress { appearance: none; width: 100%; height: 0.6rem; border: 0; border-radius: 1rem; overflow: hidden; background: #ffffff2e }
progress::-webkit-progress-bar { height: 100%; background: none }
progress::-webkit-progress-value { background: var(--firm); transition: inline-size 0.8s ease }
progress::-moz-progress-bar { background: var(--firm) }
