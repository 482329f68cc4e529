# Peg on the Line

A game in HTML and SVG. Flip a wooden peg end over end along a sagging washing line, reach the far pole before the rain, and leave as much of the wash hanging as you can. There's a yard for each day from Monday to Friday. It's written in Stet, whose pages are experimental, and it has been tried only in Chromium.

    stet run --watch    # serves it at http://127.0.0.1:8080, and needs Node 22.15 or later
    stet test           # some of the tests need Chromium
    stet prove

## How to play

| To | Use |
|-|-|
| Lean, or steer in the air | ← and →, or A and D |
| Open the jaws, spring off and float | Hold Space, ↑ or W |
| Close them, dive and clamp | Let go |
| Pause, restart or mute | P or Escape, R, M |

A touch screen gets pads for two thumbs. A ring shows where you'd land, and turns red if you'd knock a peg loose.

A billowing sheet bars the way. You can wait for the lull that comes every eight seconds, or you can drop the wet coat in front of it, and open your jaws again as the line whips up. That moment plays in slow motion. If you miss the line, a robin carries you back to your last hold, and the clock keeps running.

A crossing scores 250 for each garment left hanging, and 100 for each second to spare. The three stars are for beating the rain, leaving three quarters of the wash up, and making the day's time. Your browser keeps each day's best.

## The rules, and what's proved

**A garment falls only when its last peg is gone, and its weight leaves the line at that moment.** It's proved that a knock takes away just that peg, that a garment hangs exactly as long as it has a peg, and that what has fallen stays fallen. The loads on the line add up to the weight of what's hanging, shared equally among each garment's pegs. In each tick the line moves under the wash as it is after that tick's knocks. Which pegs the hero hits, and how the line moves under its loads, are only tested.

**Closed jaws that touch the line always hold.** It's proved that closed jaws hold if they start or end a tick within reach of the line, or cross it during one, at any speed. Only a squeeze ends a hold, and open jaws never hold. The jaws open on a squeeze, and close without one unless they're still stiff from a hop or the robin has them. That the stiffness passes, in about a tenth of a second, and that the robin lets go, are only tested.

**Garments hanging and garments fallen always add up to the original wash.** That's proved of the tally that the dashboard and the closing card are given.

It's also proved that the yard's movement in the closing view can't change the wash or the time, that of two crossings the slower and messier one never scores more, and that adding a result never lowers a record.

These are only tested:
- The catapult, the sheets, the wind, the ring and the score's figures.
- Each day can be won with three stars, and can be crossed with nothing dropped. A search finds the routes.
- The page: its keys, touch, pausing, saving, small screens, and what it draws. The tests read back the figures, and the places of the hero, the line and the garments.

A test runs the page with its sound on, but nothing checks how it sounds.

## The code

All of it is in site/src.

- rules/ is the game, with no vars or views. run.stet puts it together, at 120 ticks a second.
- game.stet has the state and the frame loop. The controls, shortcuts, camera and sound are beside it.
- picture/ draws a run in SVG, and has no state of its own.
- panels/ is the HTML over the picture.

The page uses Stet's look, icons, tabs, dialog, tooltips and shortcuts. It leaves out three parts that might have fitted:
- The shortcuts widget doesn't handle leaning and squeezing, since those keys are held, and it only hears presses.
- The coach's advice isn't a toast, since it has to last just as long as the situation does, and a toast goes by a timer.
- The score isn't a data_table, since it's a sum of two figures, with no rows to sort or filter.
