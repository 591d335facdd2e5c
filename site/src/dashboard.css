/* style.css adds up these heights, to keep the world above them. */
footer {
  position: absolute;
  inset: auto 0 0;
  display: grid;
  justify-items: center;
  gap: 0.6rem;
  padding: 2rem 1rem max(1rem, env(safe-area-inset-bottom));
  background: linear-gradient(transparent, #120e3080);
  text-shadow: 0 1px 6px #120e30;
  pointer-events: none;
}

.advice { margin: 0; font-size: var(--advice-size); line-height: 1.5; font-weight: 600; text-align: center; text-wrap: balance }

.gauge {
  display: grid;
  grid-template-columns: 6.4rem 1fr 6.4rem;
  align-items: center;
  gap: 0.7rem;
  width: min(34rem, 100%);
  font-size: 0.95rem;
  font-variant-numeric: tabular-nums;
  white-space: nowrap;
}
.left { text-align: end }
.gap { color: var(--firm); font-weight: 700 }
.tally { display: flex; gap: 1.5rem; font-size: 0.95rem; font-weight: 700; font-variant-numeric: tabular-nums; line-height: 1 }

@media (max-height: 480px) {
  footer { gap: 0.1rem; padding-bottom: 0.4rem }
  .gauge, .tally { font-size: 0.85rem }
}

/* Larger text is set only as large as a phone has room for. */
@media (width < 16.25em) {
  footer { padding-inline: 5vw }
  .advice { font-size: 5.6vw }
  .gauge, .tally { font-size: 5.2vw }
  .gauge { grid-template-columns: 6.7em 1fr 6.7em; gap: 0.5em }
}

progress { appearance: none; width: 100%; height: 0.6rem; border: 0; border-radius: 1rem; overflow: hidden; background: #ffffff2e }
progress::-webkit-progress-bar { height: 100%; background: none }
progress::-webkit-progress-value { background: var(--firm); transition: inline-size 0.8s ease }
progress::-moz-progress-bar { background: var(--firm) }
