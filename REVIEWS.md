# Reviews

## 2027-01-09, at 754d213

Three bugs, and none of them is in the rules of balance or the score.

### What was tried

All of it was on the built page, in Chromium.

- The stretch's seven cases, and 817 random rounds of the garden, a salad and the banquet, 38 of them with a stretch. The bob, the dashboard, the sweat, the card, the stars and "A new best!" were compared with a separate model in exact fractions, and never differed.
- Two tabs, saved text that's cut short or out of range, and storage that's blocked or full.
- A salad across midnight, the furthest time zones, an unknown one, and Thai, Persian and Arabic locales.
- Double presses by mouse and finger, 1,500 random keys and clicks, forced colors, and 20 and 30 frames a second.
- Whole rounds in 17 windows, from 320 by 454 to 1920 by 950.

Nobody listened to the sound, or tried a real phone, a screen reader or another browser.

### Bugs, worst first

**1. A slow double click or tap on a button loses the new round.**

- Input: lose Little Gem. Press "Try again" for 300 ms, let go, and press the same spot 250 ms later.
- Right answer: the second press does nothing. README.md says "For half a second after a click or a tap anywhere else, one on the game does nothing", and "Pressing a button twice in quick succession never drops the tower."
- Seen: the second press, 256 ms after the click, dropped the tower: "Turtles overboard!", and "The tower missed the flat by 11 cm." So did one 107 ms after a press of 450 ms, and one 427 ms after an ordinary press of 100 ms. It's the same by finger, on "Banquet" in the menu, and on the help's "Close". A press of 50 ms and another 300 ms later was rightly ignored.

**2. After one save has failed, winning the same stars again doesn't save them, and there's no warning.**

- Input: fill the site's local storage, and win Little Gem with three stars. Dismiss "Your changes couldn't be saved on this device." Free the storage, press R, win three stars again, and reload.
- Right answer: the second win is saved, since there's room for it, and README.md says that "your best stars and score are kept in the browser". The page then opens with Butterhead.
- Seen: the second win's card had three stars and there was no notice, but nothing was saved, and the page opened with Little Gem again. The banquet's best is lost in the same way: drop at -9, -18 and -28 both times. Without the reload, a win on another lettuce did save both lettuces' stars.

**3. On a small phone, the card covers the bottom turtle.**

- Input: win Little Gem by touch, with each drop on the first green, at 320 by 568. Or win it, Romaine, Iceberg or the banquet with the phone on its side, at 667 by 375.
- Right answer: README.md says "On a phone, the card leaves the bottom turtle in sight", and "Nothing covers a weight in a standing tower." The banquet's ticket asked only for 390 by 800, so the owner may prefer to narrow the rule.
- Seen: at 320 by 568, only the top of the bottom turtle's shell shows, and its weight is cut in half. At 667 by 375, the card covers the back half of that turtle, and a clean plate's "276,068" reads ",068". The weights were clear at 360 by 640, 375 by 667, 390 by 800 and 844 by 390.

### For the owner to decide

These look deliberate, and each was seen.

- **A stretch that's withheld isn't explained.** README.md's open question ends with "Will hold 16", "15 eaten", "3 cm to go" and "Out of turtles". The ticket promises a stretch there. The card gives no reason, though "How to play" does.
- **In a very short window, the card hides most of the tower.** At 568 by 320, it's over every weight of a Little Gem win, and ten of a clean plate's fifteen.
- **A banquet's best that can't be read counts as 0, with no notice.** The old text is kept under "banquet.unread" at the next score. The owner has accepted this for the stars, where one bad entry hides them all.
- **"A new best!" can be shown for a score below the best.** Start a banquet in two tabs, eat 3 in one, and then finish with 1 in the other. Its card says "A new best!", and its menu "Best: 3 of 18".

## 2027-01-09, a second review, at 572c573

Four small bugs, in the controls and the layout. None was found in the rules or the score. The code hasn't changed since the review above, so its three bugs are still open.

### What was tried

This looked where the first review didn't. It was on the built page in Chromium, apart from the salads and the release.

- Clicks with no pointer, a pen, two mouse buttons at once, taps beside a button, a finger that's down as the card comes, and double taps that open a dialog.
- Keys in dialogs, with modifiers, and on other keyboards. Opening the help during a drop or a fall.
- Going away and back, a frozen tab, site data that's cleared during play, quitting the browser, crashing it, and a change of time zone with the page open.
- The level of the real audio. It didn't clip, and was zero 100 ms after M.
- Five wins' cards in 126 windows, from 600 by 500 to 2560 by 1300. Rounds in seven windows the size of a phone's with its browser's bars showing. Larger text, and the names that a screen reader is given.
- 48 rounds with drops all over the flat, in which no turtle jumped and nothing in the picture covered a weight. An hour of game time on the card, another while a turtle paced, and a clean plate with the processor slowed six times.
- Every salad of the hundred years from 2027, against the rules alone. Each can be won with three stars.
- `stet release`, in a copy, which passed.

Still, nobody has listened to the sound, or tried a real phone, a screen reader or another browser.

### Bugs, worst first

**1. Pressing a button twice by a bare click loses the new round.** A bare click has no pointer or key with it, as a screen reader or voice control may send.

- Input: lose Little Gem. Run `document.activeElement.click()`, which presses "Try again", and run it again 150 ms later.
- Right answer: the second click does nothing. README.md says "Pressing a button twice in quick succession never drops the tower", and "For half a second after a click or a tap anywhere else, one on the game does nothing." That rule names a screen reader's click, and the page takes a bare one as a press.
- Seen: "Turtles overboard!", and "The tower missed the flat by 13 cm." It's the same after 50 ms and 300 ms, and on "Next: Butterhead", a lettuce in the menu and the help's "Close". Space in place of the second click was rightly ignored. A script sent these clicks, so it isn't known which screen readers would meet this.

**2. In a desktop window about half a screen wide, the card covers a weight.** This is the first review's third bug away from phones, so narrowing the rule for phones wouldn't settle it.

- Input: with each drop on the first green, win Romaine at 768 by 700, or Little Gem at 700 by 600.
- Right answer: README.md says "Nothing covers a weight in a standing tower."
- Seen: Romaine's "223" reads "23". Little Gem's "150" is hidden but for a sliver, and the card also covers the lower part of the button that opens the menu. A weight was covered in nine of the windows, all at most 820 wide and 700 high. Those from 900 wide were clear.

**3. On a short phone, the banquet's advice is printed over the note on a drop.**

- Input: play the banquet at 375 by 548, which is about what a 375 by 667 phone leaves between its browser's bars. Drop on the first green each time.
- Right answer: both can be read. The note is the only place that says "Perfect!", or what a drop gained.
- Seen: at the ninth drop, "A greedy drop may bring the" runs through the note, which can't be read. They overlap at eight of the first thirteen drops, and less deeply at 360 by 560 and 844 by 340. They were clear at 390 by 664 and 390 by 800.

**4. With larger text on a phone, "How to play" is off the screen.**

- Input: set the browser's default font size to 24 px, and open the page at 360 by 640.
- Right answer: the button can be tapped, since a phone has no other way to the help.
- Seen: it starts 370 px from the left, and the page doesn't scroll. At 390 by 800, less than a third of it shows. With 20 px text it's cut off at 320 by 568, and fits at 390 by 800. With 24 px text at 390 by 800, a Little Gem win's card also hides the bottom two turtles.

### For the owner to decide

Each was seen, and an owner could fairly leave it.

- **A browser that crashes just after a win loses it.** Crashed as Little Gem's card came, it opened with Little Gem again. The win was kept when the crash came 20 seconds later, and when the browser quit at once. `stet doc PAGES.saving` warns of this, and README.md doesn't.
- **One mouse press can drop the tower twice.** Press the left button on the green, and then the middle one too. Hold both until the next turtle strolls, and let the left go first: "Turtles overboard!" A long hold by one finger drops it only once.
- **The letter keys don't always work.** R, L and M do nothing while the help that lists them is open, or the menu. The L key did nothing on a Russian keyboard, or with Shift.
- **Sound that's turned on during a drop may wait for the next one.** Open the page with the sound off, drop, and press M at once. That landing is silent, and the next is heard.
