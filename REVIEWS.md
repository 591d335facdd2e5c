# Reviews

## 2027-01-09, at 754d213

Three bugs, and none of them is in the rules of balance or the score.

### What was tried

All of it was on the built page, in Chromium.

- The stretch's seven cases, and 817 random rounds of the garden, a salad and the banquet, 38 of them with a stretch. The bob, the dashboard, the sweat, the card, the stars and "A new best!" were compared with a separate model in exact fractions, and never differed.
- Two tabs, saved text that's cut short or out of range, and storage that's blocked or full.
- A salad across midnight, the furthest time zones, an unknown one, and Thai, Persian and Arabic locales.
- Double presses by mouse and finger, 1,500 random keys and clicks, forced colors, and 20 and 30 frames a second.
- Whole rounds in 17 windows, from 320 by 454 to 1920 by 950.

Nobody listened to the sound, or tried a real phone, a screen reader or another browser.

### Bugs, worst first

**1. A slow double click or tap on a button loses the new round.**

- Input: lose Little Gem. Press "Try again" for 300 ms, let go, and press the same spot 250 ms later.
- Right answer: the second press does nothing. README.md says "For half a second after a click or a tap anywhere else, one on the game does nothing", and "Pressing a button twice in quick succession never drops the tower."
- Seen: the second press, 256 ms after the click, dropped the tower: "Turtles overboard!", and "The tower missed the flat by 11 cm." So did one 107 ms after a press of 450 ms, and one 427 ms after an ordinary press of 100 ms. It's the same by finger, on "Banquet" in the menu, and on the help's "Close". A press of 50 ms and another 300 ms later was rightly ignored.

**2. After one save has failed, winning the same stars again doesn't save them, and there's no warning.**

- Input: fill the site's local storage, and win Little Gem with three stars. Dismiss "Your changes couldn't be saved on this device." Free the storage, press R, win three stars again, and reload.
- Right answer: the second win is saved, since there's room for it, and README.md says that "your best stars and score are kept in the browser". The page then opens with Butterhead.
- Seen: the second win's card had three stars and there was no notice, but nothing was saved, and the page opened with Little Gem again. The banquet's best is lost in the same way: drop at -9, -18 and -28 both times. Without the reload, a win on another lettuce did save both lettuces' stars.

**3. On a small phone, the card covers the bottom turtle.**

- Input: win Little Gem by touch, with each drop on the first green, at 320 by 568. Or win it, Romaine, Iceberg or the banquet with the phone on its side, at 667 by 375.
- Right answer: README.md says "On a phone, the card leaves the bottom turtle in sight", and "Nothing covers a weight in a standing tower." The banquet's ticket asked only for 390 by 800, so the owner may prefer to narrow the rule.
- Seen: at 320 by 568, only the top of the bottom turtle's shell shows, and its weight is cut in half. At 667 by 375, the card covers the back half of that turtle, and a clean plate's "276,068" reads ",068". The weights were clear at 360 by 640, 375 by 667, 390 by 800 and 844 by 390.

### For the owner to decide

These look deliberate, and each was seen.

- **A stretch that's withheld isn't explained.** README.md's open question ends with "Will hold 16", "15 eaten", "3 cm to go" and "Out of turtles". The ticket promises a stretch there. The card gives no reason, though "How to play" does.
- **In a very short window, the card hides most of the tower.** At 568 by 320, it's over every weight of a Little Gem win, and ten of a clean plate's fifteen.
- **A banquet's best that can't be read counts as 0, with no notice.** The old text is kept under "banquet.unread" at the next score. The owner has accepted this for the stars, where one bad entry hides them all.
- **"A new best!" can be shown for a score below the best.** Start a banquet in two tabs, eat 3 in one, and then finish with 1 in the other. Its card says "A new best!", and its menu "Best: 3 of 18".
