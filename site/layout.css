/* Where the toolbar, the dashboard, the card and the picture go, and how large they are. Every media
   query on the window's size is here. The sheets in src/ have how each part looks.

   The rules come first for a large, wide window, and then for each limit, which has a name in
   brackets. src/helpers/windows.tests lists the windows that are tested beside each limit, under
   the same name, and test/large_text.py has those that it tries with larger text. Only [wide] has
   none of its own.

   CSS can't measure one part to make room for another, so some numbers here were measured by hand,
   in DejaVu Sans and with a touch screen's taller buttons. After a change, measure these again,
   move the windows of any limit that moved, and run the tests in src/layout/ and large_text.py.

     If you change             These have to follow
     the card's lines          --room-under-card, [narrow card], [low card]
     the longest advice        --advice-lines, [two lines of advice], [one line of advice]
     the dashboard's rows      --gauge-height, --tally-height, [narrow dashboard]
     the toolbar               --card-top, [narrow toolbar]

   A limit in em moves with the size of the player's text, and 1em is usually 16px. */

main {
  /* The card starts below the toolbar. The 3.4rem is the menu's button and the gaps round it, and
     the rest is the title and the padding above it, which grow with the window. */
  --card-top: calc(3.4rem + clamp(2.15rem, 8vmin, 4.1rem));

  /* It's at the left of a centered column 72rem wide, so it stays near the tower. */
  --card-left: max(0.6rem, 50vw - 36rem);
  --card-width: min(21rem, 54vw);

  /* The gauge's row has the dashboard's padding below it and a gap above it. The longest advice is
     47 times as wide as its font's size, and takes three lines on a phone. */
  --gauge-height: 3.1rem;
  --tally-height: 0rem;
  --advice-size: clamp(1rem, 2.6vmin, 1.3rem);
  --advice-lines: 3;
  --dashboard-height: calc(var(--gauge-height) + var(--tally-height) + var(--advice-lines) * 1.5 * var(--advice-size));

  /* The picture leaves room for the longest advice, so that it keeps still as the advice changes.
     Its lowest 3vh is below the note on a drop (see camera.stet), and may go behind that. */
  --world-top: 3.5rem;
  --least-world-bottom: 4.5rem;
  --world-bottom: max(var(--least-world-bottom), var(--dashboard-height) - 3vh);

  /* Once the card has come, the picture starts where that ends, but keeps 40% of the width. */
  --room-beside-card: min(var(--card-left) + var(--card-width), 60%);
  --room-under-card: var(--world-bottom);
}

/* A banquet's tally is one more row, with its gap. */
main:has(.tally) { --tally-height: 1.55rem }

/* The picture. Its scenery spills out of this box, and fills the window behind the bars. */

.world { position: absolute; inset: var(--world-top) 0 var(--world-bottom) }
main:has(.result) .world { left: var(--room-beside-card); bottom: var(--room-under-card) }
.stage { height: 100% }

@media (prefers-reduced-motion: no-preference) {
  .world { transition: inset 0.4s ease }
}

/* The toolbar. */

main > header {
  position: absolute;
  inset: 0 0 auto;
  display: flex;
  align-items: start;
  justify-content: space-between;
  padding: clamp(0.7rem, 2.4vmin, 1.4rem);
}
.titles { display: grid; justify-items: start; gap: 0.45rem }
.titles h1 { margin: 0; font-size: clamp(1.15rem, 4.4vmin, 2.1rem) }
.tools { display: flex; gap: 0.4rem }

/* The dashboard. */

main > footer {
  position: absolute;
  inset: auto 0 0;
  display: grid;
  justify-items: center;
  gap: 0.6rem;
  padding: 2rem 1rem max(1rem, env(safe-area-inset-bottom));
}
.advice { margin: 0; font-size: var(--advice-size); line-height: 1.5 }
.gauge { display: grid; grid-template-columns: 6.4rem 1fr 6.4rem; align-items: center; gap: 0.7rem; width: min(34rem, 100%); font-size: 0.95rem }
.tally { display: flex; gap: 1.5rem; font-size: 0.95rem; line-height: 1 }

/* The card. It's beside the tower, with 68% of it above the window's middle if there's room. */

.result {
  position: absolute;
  top: var(--card-top);
  left: var(--card-left);
  translate: 0 max(0px, 50vh - 68% - var(--card-top));
  display: grid;
  gap: 0.8rem;
  width: var(--card-width);
  max-height: calc(100% - var(--card-top) - 0.6rem);
  overflow-y: auto;
  padding: clamp(0.9rem, 3vh, 1.5rem);
}
.result h2 { font-size: clamp(1.3rem, 4vh, 1.8rem) }
.result ul { display: grid; grid-template-columns: repeat(3, 1fr); gap: 0.5rem }
.result li { display: grid; justify-items: center; align-content: start; gap: 0.3rem; font-size: 0.85rem; line-height: 1.2 }
.result .star { width: 2.3rem; height: 2.3rem }

/* [tall] The card goes under the tower. The tallest is that of "One bite too many" with its stars,
   at about 18.5rem, and the picture draws back that far but keeps 45% of the height. The toolbar
   is 7rem high if its title takes two lines. */
@media (orientation: portrait) {
  main { --card-top: 7rem; --room-beside-card: 0px; --room-under-card: min(18.5rem, 55%) }
  .result { inset: auto 0.75rem 0.75rem; translate: none; gap: 0.6rem; width: auto; max-width: 26rem; margin-inline: auto; padding: 1rem }
  .result .star { width: 1.7rem; height: 1.7rem }
}

/* [wide] There's room to spare on the right, so the picture needn't give any up for the camera's
   spill. 100% is the window less the card's side, so 200% - 100vw is the window less that on both
   sides. That keeps the picture in the window's middle, unless it would then be under the card. */
@media (min-aspect-ratio: 5/4) {
  .stage { min-width: calc(200% - 100vw); max-width: max-content }
}

/* [short] On a phone that's on its side, the dashboard is smaller, and makes way for the card. */
@media (max-height: 480px) {
  main { --world-top: 1rem; --least-world-bottom: 2.5rem; --gauge-height: 1.8rem; --advice-size: 0.85rem }
  main:has(.tally) { --tally-height: 0.95rem }
  main > footer { gap: 0.1rem; padding-bottom: 0.4rem }
  main:has(.result) > footer { display: none }
  .gauge, .tally { font-size: 0.85rem }
}

/* [unsupported] The window is too small to keep the card off the toolbar. */
@media (height < 360px), (width < 640px) and (height < 548px) {
  main { --card-top: 0.6rem }
}

/* [two lines of advice] The longest needs 26.5em for that, and the rest is to spare. */
@media (min-width: 29em) {
  main { --advice-lines: 2 }
}

/* [one line of advice] With its padding, it needs 63em at its largest, and 42em when [short]. */
@media (min-width: 66em), (min-width: 44em) and (max-height: 480px) {
  main { --advice-lines: 1 }
}

/* [narrow toolbar] The title and the three round buttons need 22.2em side by side. With less, the
   menu's button has a row of its own, and the rest grow no larger than will fit. */
@media (width < 22.5em) {
  main > header { display: grid; grid-template-columns: 1fr auto; justify-items: start; gap: 0.45rem 0 }
  .titles { display: contents }
  .titles h1 { font-size: min(1.15rem, 5.8vw) }
  .chooser { grid-area: 2 / span 2 }
  .tools button { min-width: 0; max-width: 14vw; min-height: 0; aspect-ratio: 1; padding: 0 }
}

/* [narrow dashboard] The gauge's two labels, gaps and padding need 16.2em. With less, the text goes
   by the window's width. */
@media (width < 16.25em) {
  main > footer { padding-inline: 5vw }
  .advice { font-size: 5.6vw }
  .gauge, .tally { font-size: 5.2vw }
  .gauge { grid-template-columns: 6.7em 1fr 6.7em; gap: 0.5em }
}

/* [narrow card] Below 22.1em the tallest card's lines would wrap, and it would outgrow
   --room-under-card. So it's set smaller on any phone that's narrower than the common 375px. */
@media (orientation: portrait) and (width < 23.4em) {
  .result { gap: 0.5rem; padding: 0.75rem; font-size: clamp(0.85rem, 4.1vw, 1rem) }
  .result h2 { font-size: 1.3rem }
}

/* [stacked stars] The card is under about 17em wide, which is too little for the stars side by
   side. It's nearly the window's width when [tall], and otherwise 54% of it, unless it's a [very
   low card]. */
@media (width < 18em), (orientation: landscape) and (width < 32em) and (height > 21.25em) {
  .result h2 { font-size: 1.1rem }
  .result ul { grid-template-columns: auto; justify-content: center; gap: 0.2rem }
  .result li { display: flex; align-items: center }
  .result .star { width: 1.2rem; height: 1.2rem }
  .result button { white-space: normal }
}

/* [low card] At full size the tallest card ends 490px down. Near that, it's set smaller and stands
   at the bottom, so that it still fits below the toolbar at 360px. */
@media (orientation: landscape) and (max-height: 560px) {
  .result { top: auto; bottom: 0.6rem; translate: none; gap: 0.4rem; padding: 0.75rem; font-size: 0.85rem }
  .result .star { width: 1.4rem; height: 1.4rem }
}

/* [very low card] It's better to cover some of the tower than to have to scroll, so the card takes
   its full width. 21.25em is 340px, so with usual text no supported window gets this. */
@media (orientation: landscape) and (max-height: 21.25em) {
  .result { width: min(21rem, 100% - 1.2rem) }
}
