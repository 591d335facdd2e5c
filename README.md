# Turtles from Below

This is a stacking game for a spare minute, and it runs in a web page. A crane holds a tiny turtle in the air, a larger one strolls underneath, and you drop the tower on its back. You keep going until the top turtle leans out past the edge of the world, and bites the lettuce that the moon dangles there.

The game and its code use these words:

- The **walker** is the turtle that's pacing under the tower.
- The **flat** is the level top of a shell, and a **joint** is where the turtles above rest on one.
- The **plumb line** hangs from the point where the whole tower balances. The **bob** is the weight on its end, which lights up over the walker's flat.
- The **lean** is how far the top turtle is out beyond that point.
- The **card** is the panel that sums up a round once it's over.

## Run it

You need Stet, whose pages are experimental, and Node 22.15 or later.

    stet run

Open http://127.0.0.1:8080. A first visit starts with the lettuce Little Gem, and shows "6 turtles left" and "38 cm to go". Press Space just as the bob turns green. At the very front of the flat, a note says "Perfect! +8 cm", and there are 30 cm to go. Four more such drops leave 22, 13 and 2 cm, and then reach the lettuce. The card gives three stars, and says "Lunch is served!" and "A tower of 6 turtles leaned out 38 cm."

A click, a tap or Enter drops the tower too. R starts again, L chooses a lettuce, M switches the sound, and ? opens the help. The menu has a garden of six lettuces, a daily salad and a banquet.

    stet prove            # proves the claims
    stet test --scripts   # runs all the tests, in about ten minutes
    stet release          # writes the site to site/dist

Some tests need Chromium. `--scripts` adds test/large_text.py, which enlarges the browser's text, as no page test can. It needs Python 3, and Chromium on the PATH or in CHROME_PATH. **As root, it starts Chromium without its sandbox.**

## The rules

### The tower

- A tower stands only if all the weight above each shell balances over its flat, whose very ends count. A collapse starts at the highest joint that fails, and the ground never fails.
- Each turtle is larger and heavier than the last, and its flat fits on its shell.
- A walker paces until you press, however long that takes.
- Weights and places are whole numbers. A walker's place is rounded toward the plumb line, so a flat that's drawn under the line is never a miss.
- Earlier placements never shift while the tower stands. After each drop, the bottom turtle carries it as one piece, until it balances under the crane again.

### Winning

- Most lettuces have weight. A drop can break only the newest joint, but a bite loads them all. A flat is green where it will bear the lettuce, and striped where it won't.
- In the garden or a salad, you get a star for reaching the lettuce, one for staying up with it, and one for having a turtle to spare. Any star is a win. You lose by a miss, or by running out of turtles.

### The daily salad

- A round has the salad of the player's own date when it starts, however it's started. Its stars and its copied result keep that date, even past midnight.
- When starting again brings a different salad, a brief notice says "A new day, a new salad."
- A menu that's left open past midnight shows the old salad's figures, but serves the new one with no notice.

### The banquet

- It always has one tower, fourteen walkers, and 18 lettuces that weigh 1 each, at every 10 cm of lean. It ends with a miss, a bite too many, the last turtle or the last lettuce. The score is the number eaten, and no stars change.
- A lettuce weighs first at the top turtle's mouth, and is then swallowed. It's eaten only if the tower stands both times. From then on it weighs at that turtle's middle, and counts in every joint, the plumb line and the lean. The next is judged by the new lean, so one drop may bring several bites.
- "Will hold" is how many lettuces in all the tower would bear, up to 18. No bite up to that number tips it, and the next one does. A drop on the stripes lowers it at the press, and nothing else changes it.
- Both ends of a flat may be striped, since a bite and a swallow can pull opposite ways. Once the next bite is sure to tip the tower, the whole flat is green.
- A turtle sweats when its joint won't bear the next lettuce.
- "Eaten", "to go" and the sweat follow the swallows as they're acted out, and the gain in a drop's note is from before them. "To go" says "Reached!" while a lettuce is in reach, and after the last.
- "A new best!" goes by the best when the round began, even if another tab has done better since.

### The stretch

- When a banquet's last turtle has taken the tower, and all that's in reach is eaten, the next lettuce may be 1, 2 or 3 cm away. Then, and only then, the top turtle stretches its neck by just that much, and bites.
- That lettuce weighs that much further out, until the neck comes in and it's swallowed, and the sweat goes by that weight once it's the next. It counts like any other. If it tips the tower, the neck stays out.
- A stretch brings one lettuce at most, and never costs one. There's none that would tip the tower with a lettuce that "Will hold" has promised.
- "To go" gives the stretch's length until the neck starts out, and then says "Reached!"

### Presses

- Pressing a button twice in quick succession never drops the tower. A pointer on the game is ignored for half a second after one lets go anywhere else, however long it was held. Space and Enter are ignored for half a second after either presses another button.
- A click from a screen reader or voice control may look like either kind, so one on the game waits out both.
- A press that's ignored doesn't lengthen the wait, and isn't made up later.

### Saving

- The stars, the banquet's best and the sound's switch are kept in the browser. Stars and scores are saved at the press that earns them, and no round lowers what's saved.
- Whenever a round has earned more than is really saved, each drop tries to save it. Each failure brings a warning, as one of the sound's switch does. The warning stays until it's dismissed or the save works.
- What couldn't be saved still shows in the menu until a reload. If another tab saves the stars or the best meanwhile, this one only warns about them until it's reloaded, so as not to erase that.
- The stars and the best are saved apart. If either can't be read, even for one bad entry, it counts as nothing, with no notice. Its next save keeps the old text under "records.unread" or "banquet.unread".

### Sound

- The game is silent while the sound is off, and turning it off cuts short whatever is playing.
- While it's on, the page asks for suspended audio to resume whenever a finger or a pen lifts from the game, or a click or a key drops the tower. That brings it back after a call, too. A refusal shows no error, and never delays a drop.

### The picture

- Nothing covers a weight in a standing tower, so a turtle draws its legs in as it lands.
- On a phone, no parachute leaves by the right edge.
- At a banquet, the whole tower, the walker and the next lettuce stay in sight. In other rounds, a large walker may set out partly beyond a phone's left edge.

A supported window is at least 320 by 548, or at least 640 by 360, with or without a touch screen. These hold in all of them:

- The card is clear of the standing tower's weights, the bottom turtle and the toolbar's buttons. The picture moves up or aside for it, and takes in a turtle that was missed, though those still in line may be behind it.
- No other text overlaps the note on a drop.
- With text up to 24 px, the toolbar's four buttons are wholly on the screen, and don't overlap. On a narrow phone, the title, the round buttons and the dashboard grow only as far as they fit.

In a smaller window or with larger text, the card may cover the tower, and the advice may cover the note. The card can still be read, though it may have to be scrolled.

## Known limits

- It has been tried only in Chromium, and never on a real phone or with a screen reader. Nobody has listened to its sound.
- It needs sight, since no sound says when to press.
- A browser that crashes just after a win may lose that win.
- Holding two mouse buttons until the next walker comes, and letting the left go first, drops the tower a second time.
- R, L and M do nothing while the menu or the help is open. They may also do nothing with Shift, or on a keyboard without Latin letters.
- Sound that's turned on during a drop may stay silent until the next drop.

## What's proved

These hold for any turtles and any drops, unless a number overflows, where the code panics. They're about the rules as the code works them out, and not about what the page draws or says.

- **The tower.** It always balances with all that it has swallowed, and a drop misses exactly when it wouldn't. Every collapse is at the highest joint that fails, and a miss drops the whole tower off the next turtle, with nothing in its mouth. With no lettuce, turtles whose middles are all over a flat never fall off it, and those whose middles are all beyond its front never stand.
- **A drop.** Only a press makes one, and it makes just one, which moves no earlier turtle. Neither time nor a press during a drop changes the tower. Within 10 km, a place is rounded toward the plumb line by a centimeter at most, give or take a thousandth.
- **The warning.** The bob is told that a place is "firm" (green), "shaky" (striped) or "off" the flat, and a drop misses exactly when it's "off". A tower bears a single lettuce exactly when no drop was "shaky". A drop is perfect exactly when it's the last firm centimeter at the front, and its gain is the change in lean before any swallow.
- **Winning.** A distance to go is the lean that's still needed, and a single lettuce is bitten exactly when it's reached. A round ends only with a miss, the last turtle, or a bite that tips the tower or takes the last lettuce. Each star is given and counted exactly when it's earned.
- **The banquet.** A drop eats each lettuce in turn that the tower reaches and bears, and stops only at one that it doesn't, or after the 18th. With the neck in, the tower bears every lettuce up to "Will hold", and below 18 not the next. If a bite tips it, that number is the score. A shaky drop lowers the number, and nothing else changes it.
- **The stretch.** It comes only after a banquet's last turtle, and is as long as the way that was left, up to 3 cm. It's withheld only if it would tip the tower with a lettuce within "Will hold". It brings one lettuce at most, which the tower bore at the stretched mouth, and never costs one.
- **Acting it out.** Between presses, "eaten" goes up only by one at a swallow. It's never ahead of the score, and catches up by the next drop or the end. A neck that's shown to stretch goes out before its bite, and comes in before any swallow.
- **The records.** Adding a round keeps the better of the old and the new stars, or scores, and changes no other lettuce's. A banquet changes only the best, and no other round changes that. A salad's id has its date in it, and is no garden lettuce's.
- **The levels.** Turtles grow and flats fit in every level, which is also checked whenever one is made. A round keeps one lettuce's breeds, weight and pace. A salad that's chosen or started again has the date that the calendar has just given.
- **The sound.** Nothing asks for a tone while it's off.

## What's only tested

Everything else is only tested, including all that's drawn, said or saved.

- **What the proofs take as given.** Tests check where the walker and the plumb line are, how far a mouth reaches, and each lettuce's figures, such as the banquet's walkers, weights and spacing. They check that the chosen lettuce is served, at its pace.
- **That it can be won.** Each garden lettuce and 730 salads from 2027 on are won with three stars at 60 frames a second, and the banquet's plate is cleaned. Other salads are sampled against the rules alone. The banquet is also compared with a slow model.
- **The picture.** At every frame, tests check the turtles' places, sweat and falls, and that parachutes and a banquet's tower stay in the picture. Tests also cover the green, the stripes and the bob, and that each stretch is acted out and meets its lettuce.
- **The words.** Tests read back the dashboard, the advice, the notes, the menu and the card. That covers when "Reached!" and "A new best!" are said, that the card comes, and that a press leaves "eaten" alone.
- **Presses.** Tests cover which clicks, taps and keys count, and pausing. Every button is pressed twice, briefly and slowly.
- **Saving.** Tests check that the right round is saved under the right lettuce, at the press, or else brings a warning.
- **The salad.** Tests check the player's date, which round the page opens with, and that no salad comes twice in the ten years from 2027, though a few share their turtles.
- **The sound.** A fake speaker checks that tones are played, cut short and resumed. One test checks that Chromium's real audio causes no error.
- **The layout.** The card and the note are checked in 28 supported windows, the cards and dialogs down to 320 by 200, and both bars and the tallest card with text up to 24 px. The weights are checked at 390 by 800. These go by the test machine's fonts, and a wider font may need more room.

## The code

These files are in site/src.

| Files | What they have |
|-|-|
| turtle, balance, tower, level, records, best | These have the rules, with their claims. |
| round, and its parts in round/ | A round and its drop come first. The parts are eating, footing, will_hold, stretch and stars. |
| garden | It lists the lettuces, and works out their levels. |
| stroll, play, pose, scene, tumble, camera, words | These work out what's drawn and said at each moment, with no vars or views. |
| game, saving, sound, speaker | These keep the page's state. |
| presses, keys | The first decides whether a press counts, and the second has the shortcuts. |
| stage, turtle_art, lettuce_art, land, sky, cheers | These draw the picture. |
| app, toolbar, dashboard, result, menu, help, panel | These draw the page and its controls. The card is `result`. |

site/layout.css places the picture, the bars and the card in each size of window, and says which numbers have to follow a change. site/style.css has the colors, and a view's own styles are beside it.

A file's tests are beside it, in a .tests file of the same name. salad.tests, banquet_page.tests and stretch_page.tests play those rounds on the page, layout/ tests what fits where, and helpers/ has what the tests share. Spec functions, claims, round/slow_model.tests and the tests' own sums repeat the code on purpose, so never merge them with it.

The page uses Stet's look, icons, dialog, shortcuts, tooltips and toasts. The drop's button hears Space and Enter itself and not as shortcuts, since it has to act as the key goes down. The warning of a failed save is the page's own, since Stet's notice doesn't come back once it's dismissed, and a toast can't be taken back.
