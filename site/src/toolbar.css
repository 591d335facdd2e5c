/* A press anywhere but on a button goes through to the game. */
header {
  position: absolute;
  inset: 0 0 auto;
  z-index: 1;
  display: flex;
  align-items: start;
  justify-content: space-between;
  padding: clamp(0.7rem, 2.4vmin, 1.4rem);
  pointer-events: none;
}

.titles { display: grid; justify-items: start; gap: 0.45rem }
h1 { margin: 0; font-size: clamp(1.15rem, 4.4vmin, 2.1rem); font-weight: 800; text-shadow: 0 2px 12px #120e3080 }
.tools { display: flex; gap: 0.4rem }

button { border: 1px solid #ffffff38; border-radius: 2rem; color: inherit; background: #1c164099; pointer-events: auto }
button:hover { background: #3a2f78 }

/* Where the window is narrow for its text, the menu's button has a row of its own, and the rest
   grow no larger than will fit. */
@media (width < 22.5em) {
  header { display: grid; grid-template-columns: 1fr auto; justify-items: start; gap: 0.45rem 0 }
  .titles { display: contents }
  h1 { font-size: min(1.15rem, 5.8vw) }
  .chooser { grid-area: 2 / span 2 }
  .tools button { min-width: 0; max-width: 14vw; min-height: 0; aspect-ratio: 1; padding: 0 }
}
