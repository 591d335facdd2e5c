# Turtles from Below

A stacking game for a spare minute. A crane holds one tiny turtle in the air, a larger one strolls underneath, and a press drops the whole tower on its back. Keep going until the top turtle leans out past the edge of the world, and bites the lettuce that the moon is dangling there.

Tap, click or press Space when the plumb line is over the flat of the shell. The nearer the front, the further the tower leans. R starts again, L chooses a lettuce, M turns the sound on or off, and ? explains the rest. There are six lettuces and a daily salad, and your best stars are kept in the browser.

    stet run --watch    # serves it at http://127.0.0.1:8080, and needs Node 22.15 or later
    stet test           # some tests need Chromium
    stet prove
    stet release        # writes the site to site/dist

It's written in Stet, whose pages are experimental. It has only been tried in Chromium.

## The rules

- A stack stands only if all the weight above each shell balances over its flat part. The very ends count.
- A collapse starts at the highest joint that fails.
- Weights and offsets are whole numbers, and earlier placements never shift while the tower stands.
- Each turtle is larger and heavier than the last.

SPEC.md leaves these open, so they were decided here:

- **Most lettuces have weight.** A drop can only break the newest joint, but the bite loads them all, so a tower can also give way higher up. The end of a flat that won't bear the lettuce is striped.
- **There are three stars:** for reaching the lettuce, for staying up with it, and for having a turtle to spare. Any one is a win. A round is lost by a miss, or by running out of turtles.
- **The tower leans by moving as one piece.** After each drop, the bottom turtle carries it until its balance point is back under the crane. The ground isn't a joint, and never fails.
- **A turtle's place is rounded toward the plumb line,** so a flat that's drawn under the line is never a miss.
- **There's no clock.** A turtle paces to and fro until you press.

## What's proved

These hold for any turtles and any drops, short of numbers so large that they overflow, where the code panics.

- A tower in play balances over every shell, and a drop is a miss exactly when it wouldn't.
- Turtles that are all over a flat never fall off it, and turtles that are all beyond its front never stand.
- Every collapse is at a joint that fails, and no joint above it does.
- A drop that stands adds the next turtle at the bottom, and moves no other. Time passing changes nothing in the tower, and nor does a press while a drop is being acted out.
- The warning for a given place is right: "off" means a miss, and a tower can bear the lettuce just when none of its drops was "shaky".
- A round ends in a bite exactly when the tower leans far enough, and each star is given exactly when it's earned.
- Adding a result to the records never lowers a best score.

That the turtles grow is checked whenever a level is made.

## What's only tested

- Turning the moment of a press into a whole-number place, and that the green, the stripes and the bob agree with the rules.
- All that's drawn and said: where the turtles are, which of them fall, the dashboard, the advice and the result.
- That each lettuce in the garden can be won with three stars at 60 frames a second, and that the rules allow three stars for each daily salad of 2027 and the next 365 days.
- The pointer, touch, the keys, pausing, saving and fitting a phone.

A test checks that playing with the sound on causes no error, but nobody has listened to it. The game needs sight, since no sound says when to press.

## The code

It's all in site/src.

| Files | What they have |
|-|-|
| turtle, balance, tower, level, round, records | The rules, and their claims |
| garden | The lettuces, and how their levels are worked out |
| stroll, play, pose, scene, tumble, words | A round in time, where everything is drawn, and what's said. None has vars or views |
| game, keys, sound | The page's state |
| stage, turtle_art, lettuce_art, land, sky, cheers | The picture |
| app, toolbar, dashboard, result, menu, help, panel | The controls |

It uses Stet's look, icons, dialog, shortcuts, tooltips and toasts. The button that drops the tower hears Space and Enter itself and not as a shortcut, since it has to act as the key goes down.
