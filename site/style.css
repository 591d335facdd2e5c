@import "stet/look";

@palette { color: #9be15d; gray: cool }

:root {
  --ink: #241b3f;
  --cream: #fff8e3;
  --firm: #8dff7a;
  --shaky: #ffc23d;
  --off: #ff8a9b;
  --radius: 14px;
  --font-size: 16px;
  --font-sans: ui-rounded, "SF Pro Rounded", Nunito, "Trebuchet MS", system-ui, sans-serif;
}

body { margin: 0; background: var(--ink) }

main {
  position: fixed;
  inset: 0;
  overflow: clip;
  color: var(--cream);
  background: linear-gradient(#191545, #282063 55%, #120e30);

  /* The card stays below the toolbar. In a wide window, it's this far along. */
  --card-top: calc(3.4rem + clamp(2.15rem, 8vmin, 4.1rem));
  --card-left: max(0.6rem, 50vw - 36rem);
  --card-width: min(21rem, 54vw);

  /* The dashboard's rows, with the space around them, and the most lines that advice takes. */
  --gauge-height: 3.1rem;
  --tally-height: 0rem;
  --advice-size: clamp(1rem, 2.6vmin, 1.3rem);
  --advice-lines: 3;
}

/* The title may take two lines here. */
@media (orientation: portrait) {
  main { --card-top: 7rem }
}

/* In a window that's too small to be supported, the card needs all the height that there is. */
@media (height < 360px), (width < 640px) and (height < 548px) {
  main { --card-top: 0.6rem }
}

dialog { width: min(32rem, 100vw - 1.5rem); border: 1px solid #ffffff2b; border-radius: 22px; color: var(--cream); background: #1c1640 }

.toasts { --toasts-inset: 4rem 1rem auto auto }
.toast { color: var(--cream); background: #3a2f78 }

/* The world leaves room for the dashboard with its longest advice, so that it keeps still as the
   advice changes. Only the strip that's below the note on a drop may go behind that. */
.world {
  --dashboard: calc(var(--gauge-height) + var(--tally-height) + var(--advice-lines) * 1.5 * var(--advice-size));
  position: absolute;
  inset: 3.5rem 0 max(4.5rem, var(--dashboard) - 3vh);
}

main:has(.tally) { --tally-height: 1.55rem }

@media (min-width: 29em) {
  main { --advice-lines: 2 }
}

@media (min-width: 66em), (min-width: 44em) and (max-height: 480px) {
  main { --advice-lines: 1 }
}

@media (max-height: 480px) {
  .world { inset: 1rem 0 max(2.5rem, var(--dashboard) - 3vh) }
  main { --gauge-height: 1.8rem; --advice-size: 0.85rem }
  main:has(.tally) { --tally-height: 0.95rem }
  main:has(.result) footer { display: none }
}

/* In a tall window, the world draws back to make room for the tallest card. */
@media (orientation: portrait) {
  main:has(.result) .world { bottom: min(18.5rem, 55%) }
}

/* In a wide one, it starts where the card ends. */
@media (orientation: landscape) {
  main:has(.result) .world { left: min(var(--card-left) + var(--card-width), 60%) }
}

@media (prefers-reduced-motion: no-preference) {
  .world { transition: inset 0.4s ease }
}
