# Turtles from Below

A stacking game for a spare minute. A crane holds one tiny turtle in the air, a larger one strolls underneath, and a press drops the whole tower on its back. Keep going until the top turtle leans out past the edge of the world, and bites the lettuce that the moon is dangling there.

Tap, click or press Space when the plumb line is over the flat of the shell. The nearer the front, the further the tower leans. R starts again, L chooses a lettuce, M turns the sound on or off, and ? explains the rest. There are six lettuces, a daily salad and a banquet, and your best stars and score are kept in the browser.

    stet run --watch    # serves it at http://127.0.0.1:8080, and needs Node 22.15 or later
    stet test           # some tests need Chromium, and --scripts adds one that needs Python too
    stet prove
    stet release        # writes the site to site/dist

It's written in Stet, whose pages are experimental. It has only been tried in Chromium.

## The rules

- A stack stands only if all the weight above each shell balances over its flat part. The very ends count.
- A collapse starts at the highest joint that fails.
- Weights and offsets are whole numbers, and earlier placements never shift while the tower stands.
- Each turtle is larger and heavier than the last, and its flat fits on its shell.

SPEC.md leaves these open, so they were decided here:

- **Most lettuces have weight.** A drop can only break the newest joint, but the bite loads them all, so a tower can also give way higher up. The end of a flat that won't bear the lettuce is striped.
- **There are three stars:** for reaching the lettuce, for staying up with it, and for having a turtle to spare. Any one is a win. A round is lost by a miss, or by running out of turtles.
- **The tower leans by moving as one piece.** After each drop, the bottom turtle carries it until its balance point is back under the crane. The ground isn't a joint, and never fails.
- **A turtle's place is rounded toward the plumb line,** so a flat that's drawn under the line is never a miss.
- **A salad is that of the date on which its round starts,** by the player's own calendar, however the round is started. When starting again brings a different one, a brief notice says "A new day, a new salad." A menu that's left open past midnight still shows the old salad's figures, but serves the new one, with no notice.
- **A salad's stars go to the date on which its round started.** A round that's under way at midnight goes on as it is, and its copied result keeps that date too.
- **Pressing a button twice in quick succession never drops the tower.** For half a second after a click or a tap anywhere else, one on the game does nothing. That counts from when the mouse or the finger lets go, however long it was held. For half a second after Space or Enter presses any other button, neither key drops the tower. A press that's ignored doesn't lengthen that time, and isn't made up later. A click from a screen reader or voice control may look like a key's or a pointer's, so one on the game waits out both.
- **The game is silent while the sound is off.** Turning it off cuts short whatever is playing.
- **While the sound is on, the page asks for suspended audio to resume** whenever a finger or a pen lifts from the game, or a click or a key drops the tower. That also brings it back after an interruption, such as a call. A refusal shows no error, and never delays a drop.
- **Saved stars that can't be read give a new game, with no notice.** One bad entry is enough. At the next win the old text is kept, under "records.unread".
- **Whenever a round earns more than is really saved, it's saved, or there's a warning.** Each drop tries again, and warns again if that fails, as does the sound's switch. The warning stays until it's dismissed or the save has worked. No round lowers what's saved.
- **What couldn't be saved still shows in the menu** until a reload. If another tab saves the stars or the best meanwhile, this one only warns about them until it's reloaded, so as not to erase that.
- **There's no clock.** A turtle paces to and fro until you press.
- **Nothing covers a weight in a standing tower.** A turtle draws its legs in as it lands on a shell.
- **On a phone, no parachute leaves by the right edge.**

### Windows

A supported window is at least 320 wide and 548 high, or at least 640 wide and 360 high, with or without a touch screen. In all of those:

- The card is clear of each weight in a standing tower, the bottom turtle and the buttons along the top. The picture moves up or aside for it, and takes in a turtle that was missed. Those still waiting in line may be behind it.
- No other text overlaps the note on a drop, in any kind of round.
- With text up to 24 px, all four buttons along the top are wholly on the screen, and don't overlap. On a narrow phone, the title, the three round buttons and the dashboard grow only as far as they fit.

In a smaller window, or with larger text than usual, the card may cover the tower, and the advice the note. The card can still be read, though it may have to be scrolled.

### The banquet

It's always the same: one tower, fourteen walkers, and 18 lettuces that weigh 1 each, at every 10 cm of lean.

- A lettuce that's reached weighs at the top turtle's mouth, and then at its middle for the rest of the round. It's eaten only if the tower stands both times. The next is judged by the new lean, so one drop may bring several bites.
- A standing tower balances over every shell with all that it has swallowed, which counts in the plumb line and the lean too.
- Once the last turtle has taken the tower, and every lettuce in reach is eaten, the next may be 1, 2 or 3 cm away. Then the top turtle stretches its neck by just that much, and bites. The lettuce weighs that much further out, until the neck comes back in and it's swallowed. It counts like any other.
- A stretch brings one lettuce at most, and never costs one. There's none while a turtle is left, after a miss, or in the garden or a salad. Nor is there one that would tip the tower with a lettuce that "Will hold" has promised, since that outranks the stretch.
- "Will hold" is how many lettuces in all the tower would bear, up to 18. No bite up to that number tips it, and the bite after it does. A drop on the stripes lowers it, and nothing else changes it.
- A turtle sweats when its joint won't bear the next lettuce.
- The round ends with a miss, a bite too many, the last turtle or the last lettuce. The score is the number eaten.
- The whole tower, the walker and the next lettuce stay in sight, on a phone too.
- The best is saved at the press that earns it. No round lowers it, and a banquet never changes any stars.

These were left open, so they were decided here:

- **"Eaten", "to go" and the sweat follow the swallows as they're acted out,** and "Will hold" changes at the press. While a lettuce is in reach, and after the last, "to go" says "Reached!"
- **Before a stretch, "to go" gives its length,** and says "Reached!" from when the neck starts out. Once that lettuce is the next, the sweat goes by its weight at the stretched mouth. If the bite tips the tower, the neck stays out.
- **Both ends of a flat may be striped,** since a bite and a swallow can pull opposite ways. Once the next bite is sure to tip the tower, no drop can lower "Will hold", so the whole flat is green.
- **The gain that's noted for a drop** is from before any swallow that it brings.
- **"A new best!" goes by the best when the round began,** even if another tab has done better since. The higher one is what's kept.
- **The best is saved apart from the stars,** so neither is lost if the other can't be read. A best that can't be read counts as 0.
- **Only the banquet's picture is widened for its walkers.** In other rounds, a large one may still set out partly beyond a phone's left edge.

## Known limits

- A browser that crashes just after a win may lose that win.
- Holding two mouse buttons together until the next turtle strolls, and letting the left go first, drops the tower a second time.
- R, L and M do nothing while the menu or the help is open. They may also do nothing with Shift, or on a keyboard without Latin letters, such as a Russian one.
- Sound that's turned on during a drop may stay silent until the next drop.

## What's proved

These hold for any turtles and any drops, short of numbers so large that they overflow, where the code panics. They're about the game's rules, and how the page shows them is only tested.

**The tower**

- A tower in play balances over every shell with all that it has swallowed, and a drop is a miss exactly when it wouldn't.
- Without the lettuce's weight, turtles whose middles are all over a flat never fall off it, and those whose middles are all beyond its front never stand.
- Every collapse is at a joint that fails, and no joint above it does. In a miss, it's this round's whole tower that falls, off the next turtle and with no lettuce in its mouth.

**A press**

- A press makes just one drop, and nothing else makes any. Which clicks, taps and keys count as a press is only tested.
- A drop that stands adds the next turtle at the bottom, and moves no other. Time passing changes nothing in the tower, and nor does a press while a drop is being acted out.
- The walker's place is rounded by a centimeter at most, toward the plumb line or just past it. That's to a thousandth of a centimeter, for places within 10 km. Working out where the walker and the line are is only tested.
- The bob on the plumb line warns of what a press would be: "firm" for the green, "shaky" for the stripes, or "off" the flat. The drop misses exactly when it was "off". In the garden or a salad, the tower bears the lettuce unless one of its drops was "shaky", and then it doesn't.
- The gain that's noted for a drop is how much further the tower leans, before any swallow. A drop is "Perfect!" exactly when it's "firm", and wouldn't have been a centimeter nearer the front.

**Winning**

- When "to go" gives a distance, that's how much further the tower has to lean. That it says "Reached!" only at the right times is only tested.
- A round ends only with a miss, with the last turtle, or with a bite that tips the tower or takes the last lettuce. That the card then comes is only tested.
- In the garden or a salad, the lettuce is bitten exactly when the tower leans as far as it.
- Each star is given exactly when it's earned, and the count is of those stars.
- Adding a round to the records leaves the better of its stars and the old best, and changes no other lettuce's. That the page adds the right round, under the right lettuce, and keeps the answer is only tested.
- A salad's stars go under an id that has its date in it, and that no lettuce in the garden has.

**The banquet**

- A drop eats each lettuce in turn that the tower reaches, by its lean with those before it swallowed, and that it bears both bitten and swallowed. It stops only at one that's out of reach, at one that tips the tower, or after the 18th. So a stretch never costs a lettuce.
- A stretch is 3 cm at most, is just as long as the way that was left, and comes only once a banquet's last turtle has taken the tower. It brings one lettuce at most, which the tower has borne at the stretched mouth.
- When the turtles run out with the next lettuce within 3 cm, there's a stretch, unless it would tip the tower and that lettuce is within "Will hold".
- With the neck in, the tower bears every lettuce up to "Will hold". Unless that's 18, it doesn't bear the one after. If a bite ends the round, stretched or not, the score is that number.
- A drop that the bob called "shaky" lowers "Will hold". No other drop changes it, and nor does time passing.
- "Eaten" is never ahead of the score, and has caught up by the next drop or the end. Between presses, it goes up only by one at a swallow. That a press leaves it alone is only tested.
- If a stretch is acted out, the neck goes out, then comes the bite, and the neck comes in before any swallow. That each stretch is acted out, for the right lettuce and at its true length, is only tested.
- Adding a round to the best leaves the higher of the two, and only a banquet changes it. Adding a banquet to the stars changes nothing. That the page saves the best at the press, and when it says "A new best!", are only tested.
- That the banquet has fourteen walkers, and lettuces of weight 1 at every 10 cm, is only tested.

**The levels**

- In every lettuce's level, each turtle is larger and heavier than those before it, and its flat fits on its shell. Both are also checked at run time, whenever a level or a turtle is made.
- Every round has one lettuce's breeds, weight and pace, and keeps them to its end. That it's the lettuce that was chosen, and that the turtles walk at that pace, is only tested.
- A salad that's chosen or started again has the date that the calendar has just given. That this is the player's own date, that asking for a salad brings one, and which one the page opens with, are only tested.

**The sound**

- Nothing asks for a tone while the sound is off. That turning it off cuts short the earlier ones, and that any are played while it's on, is only tested.

## What's only tested

No proof covers what's drawn or said.

- Where the turtles are drawn, which of them sweat and which fall. That's checked at every frame, through drops at the front and the back, shaky ones and misses.
- That a stretched neck meets the lettuce, while no turtle moves and "to go" says "Reached!"
- That the flats, the green and the stripes are drawn where the rules have them, and that the bob shows the warning.
- The dashboard, the advice, the notes on drops, the menu, the result and the notice of a new salad.
- How far off each lettuce hangs, and how far a turtle's mouth reaches, which the proofs take as given.
- That each lettuce in the garden, and each daily salad of 2027 and the next 365 days, can be won with three stars at 60 frames a second. For other salads, a random sample is tried against the rules alone.
- That the banquet's plate can be cleaned at 60 frames a second. Its rules are also compared with a slow model.
- That the salad goes by the player's own date, and that none comes twice in the ten years from 2027. By chance, a few have the same turtles as another.
- The pointer, touch, the keys and pausing. Every button is pressed twice, briefly and slowly, by mouse and by finger.
- Saving, and that whatever isn't saved brings a warning.
- That the card is clear of the tower and the toolbar, and other text of the note on a drop, in 28 supported windows. That both bars and the tallest card fit with text up to 24 px. These go by the fonts of the machine that runs the tests, and a wider font may need more room.
- That a landing is heard with the sound on, that turning it off cuts a sound short, and when the audio is asked to resume.
- That no leg covers a weight, and that the card leaves the bottom turtle in sight, in an Iceberg and a banquet at 390 by 800. That a banquet's standing turtles stay in the picture, and that no round's parachutes leave by its right edge, is checked at every frame.
- That the picture fits a phone, and that the cards and dialogs can be read in windows down to 320 by 200.

The tests of what's heard use a fake speaker. One more checks that playing with Chromium's real audio causes no error, but nobody has listened to it, or tried it on a phone. The game needs sight, since no sound says when to press.

## The code

It's all in site/src.

| Files | What they have |
|-|-|
| turtle, balance, tower, level, round, records, best | The rules, and their claims |
| garden | The lettuces, and how their levels are worked out |
| stroll, play, pose, scene, tumble, camera, words | A round in time, where everything is drawn, and what's said. None has vars or views |
| game, saving, keys, double_press, sound, speaker | The page's state |
| stage, turtle_art, lettuce_art, land, sky, cheers | The picture |
| app, toolbar, dashboard, result, menu, help, panel | The controls |

player.tests plays the page for the page tests, screens.tests takes them to each screen, and aims.tests times presses for those that have no page. banquets.tests has the banquets that several tests play. test/large_text.py, at the project's top, drives Chromium itself, since a page test can't enlarge the text.

It uses Stet's look, icons, dialog, shortcuts, tooltips and toasts. The button that drops the tower hears Space and Enter itself and not as a shortcut, since it has to act as the key goes down. The warning of a failed save is the page's own, since Stet's notice doesn't come back once it's dismissed, and a toast can't be taken back when a save works.
