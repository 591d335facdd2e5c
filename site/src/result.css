/* The card keeps clear of the tower: beside it in a wide window, and under it in a tall one. */
.result {
  position: absolute;
  top: var(--card-top);
  left: var(--card-left);
  z-index: 2;
  translate: 0 max(0px, 50vh - 68% - var(--card-top));
  display: grid;
  gap: 0.8rem;
  width: var(--card-width);
  max-height: calc(100% - var(--card-top) - 0.6rem);
  overflow-y: auto;
  padding: clamp(0.9rem, 3vh, 1.5rem);
  border: 1px solid #ffffff2b;
  border-radius: 22px;
  background: #1c1640;
  box-shadow: 0 18px 50px #0a071f99;
  text-align: center;
}

h2 { margin: 0; font-size: clamp(1.3rem, 4vh, 1.8rem) }
p { margin: 0; color: #d8d1f2; text-wrap: balance }
#new-best { color: var(--shaky); font-weight: 700 }
.row { justify-content: center }
.again { background: #ffffff1f }
.ghost { justify-self: center }

ul { display: grid; grid-template-columns: repeat(3, 1fr); gap: 0.5rem; margin: 0; padding: 0; list-style: none }
li { display: grid; justify-items: center; align-content: start; gap: 0.3rem; color: #a59dcb; font-size: 0.85rem; line-height: 1.2 }
.star { width: 2.3rem; height: 2.3rem; stroke-width: 1.4 }
.won { color: var(--cream) }
.won .star { color: var(--shaky); fill: currentColor }

@media (orientation: portrait) {
  .result { inset: auto 0.75rem 0.75rem; translate: none; gap: 0.6rem; width: auto; max-width: 26rem; margin-inline: auto; padding: 1rem }
  .star { width: 1.7rem; height: 1.7rem }
}

/* Where its lines would wrap, it's set smaller, so as to fit the room that the world leaves it. */
@media (orientation: portrait) and (width < 23.4em) {
  .result { gap: 0.5rem; padding: 0.75rem; font-size: clamp(0.85rem, 4.1vw, 1rem) }
  h2 { font-size: 1.3rem }
}

/* With larger text, a narrow card has no room for the stars side by side. */
@media (width < 18em), (orientation: landscape) and (width < 32em) and (height > 21.25em) {
  h2 { font-size: 1.1rem }
  ul { grid-template-columns: auto; justify-content: center; gap: 0.2rem }
  li { display: flex; align-items: center }
  .star { width: 1.2rem; height: 1.2rem }
  button { white-space: normal }
}

@media (orientation: landscape) and (max-height: 560px) {
  .result { top: auto; bottom: 0.6rem; translate: none; gap: 0.4rem; padding: 0.75rem; font-size: 0.85rem }
  .star { width: 1.4rem; height: 1.4rem }
}

/* With so little height, it's better to cover some of the tower than to have to scroll. */
@media (orientation: landscape) and (max-height: 21.25em) {
  .result { width: min(21rem, 100% - 1.2rem) }
}

@media (prefers-reduced-motion: no-preference) {
  .result { animation: appear 0.25s ease-out }
  .won .star { animation: appear 0.35s 0.15s cubic-bezier(0.3, 2, 0.6, 1) backwards }
  li:nth-child(2) .star { animation-delay: 0.35s }
  li:nth-child(3) .star { animation-delay: 0.55s }
}

@keyframes appear { from { opacity: 0; scale: 0.7 } }
