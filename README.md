# Peg on the Line

A game in HTML and SVG. Flip a wooden peg end over end along a sagging washing line, reach the far pole before the rain, and leave as much of the wash hanging as you can. There's a yard for each day from Monday to Friday, and on Saturday a whole street of them. It's written in Stet, whose pages are experimental, and it has been tried only in Chromium.

    stet run --watch    # serves it at http://127.0.0.1:8080, and needs Node 22.15 or later
    stet test           # some of the tests need Chromium
    stet prove

## How to play

| To | Use |
|-|-|
| Lean, or steer in the air | ← and →, or A and D |
| Open the jaws, spring off and float | Hold Space, ↑ or W |
| Close them, dive and clamp | Let go |
| Pause, restart or mute | P or Escape, R, M |

P, R and M go by the letter that a key types, or by its place on the keyboard if that letter isn't Latin. Escape pauses at the first press, even while a button's tip shows. Mute stops any new sound, but a fanfare that began before it plays out.

Enter presses the button that has the focus, so it does nothing after a click on the sky. A key that's already down when the clock starts, or when a pause ends, has to be pressed again. If the keyboard is still repeating that key, its next repeat counts as the press.

A touch screen gets pads for two thumbs. Pause, Restart, Mute and the pause dialog's buttons act once for each tap, whatever other fingers are down. A ring shows where you'd land, and turns red if you'd knock a peg loose.

The jaws are the 34 units along the peg from the tips to the coil, whichever way it's turned. They touch the line in a tick if any part of them starts or ends it within 5 units above or below the line, or passes from one side to the other. Closed jaws that touch hold, with the line in their notch. The tails catch nothing. A line passes through jaws that are being squeezed, and doesn't throw the peg. A tap always gets clear of a still line, so a dangling peg springs a little harder where it has to.

A shirt or a pair of jeans that's left hanging by one peg strains, slips, and comes down by itself two seconds later on the rain's clock. No other garment does. That's 240 ticks after it lost the first peg, or at once if it loses the other too, and there's no slow motion for it. One that comes down in the very tick of the pole or the rain counts as fallen, and one that's still straining then stays up and counts as hanging.

Its last peg pops off in the tick that it comes down, and a neighbor that shares the peg loses it too. If that was the neighbor's last peg, it falls in the same tick, even with some of its own two seconds left. Otherwise it hangs by its other peg, and if it's a shirt or jeans, its two seconds start as after a knock.

A billowing sheet bars the way. You can wait for the lull that comes every eight seconds, or you can drop the wet coat in front of it, and open your jaws again as the line whips up. That moment plays in slow motion. If you miss the line, a robin carries you back to your last hold, and the clock keeps running.

You've crossed once the peg's middle is within half its length of the far pole, and that earns the full score whether it's on the line, above it or below it. A peg that lands in the grass short of that has missed, and can't cross until the robin has let it go. One that gets there in the very tick that it lands has crossed. The pole wins a tie with the rain, with no time to spare. If the browser stalls, the gap between two frames costs at most a tenth of a second, and leaving the tab or the window pauses the game.

A crossing scores 250 for each garment left hanging, and 100 for each second to spare. The three stars are for beating the rain, leaving three quarters of the wash up, and making the day's time. Your browser keeps each day's best. Saved bests that can't be read start afresh, with no message.

The third star's target shows before the race and during it, and the dashboard counts the seconds to the next lull. After a loss, the card says how far along the line the peg got at its furthest. The coach says to let go only while the jaws are open in the air. A sheet with one peg left hangs by that corner, and still bars the way.

The smallest screens that matter are 360 by 640, 375 by 553 and 667 by 375. On each day's first screen, no words or panels cover the line, a garment or the hero, and all six days' tabs show whole. On an upright phone, the closing view is at least twice as large as the whole yard would be, and pans to and fro to show all the wash. It holds still if a short garden fits as it is, and draws back in a window that's too low to show the line. A race starts with the hero in sight, so the camera cuts to it if it's outside the last view.

### Saturday

Saturday is a street of eight gardens under one rain clock, and Friday's win leads on to it.

- **Choosing.** Streets are numbered 1 to 9999. Type a number, and press Enter or leave the field, or press "Another street" for a different one at random. Anything else typed gets a message, and leaves the street as it was. Keys typed in the field aren't shortcuts. Your browser remembers the choice, which is 1 at first. The choice of street takes the place of the three moves, which the pause dialog also has. The first screen says that each garment left hanging earns a second, though those in the eighth garden earn none.
- **Gardens.** The number alone settles each garden's line, props and wash, and where in its round the wind starts. A garden has 6 to 16 garments. The first two have no sheet, the next three have one each, and the last three have two or three. Each sheet has a coat that can catapult the peg over it.
- **The clock** starts at 60 seconds, and carries over to the tick. Each far pole but the last adds a second for each garment left hanging in that garden. The pole wins a tie, but if that leaves no time for the next garden, the rain ends the run, with this one counted as crossed.
- **Between gardens** the clock stands still until you press "Next garden". That button starts with the focus, so Enter presses it at once. Fingers that are still playing can't press it: Space does so only once the keys have been left alone for a second, and the card keeps off where the pads were. A key that leans or squeezes isn't left alone while it's down, so the second counts from when the last one is let go. Restart goes back to garden 1.
- **The score** is 250 for each garment left hanging in a crossed garden, even if the rain comes later. Finishing adds 100 for each second to spare, as the clock shows it. The stars are for finishing, for finishing with three quarters of the street's wash up, and for finishing with 20 seconds to spare.
- **The dashboard** gives the garden's place, such as "3 of 8", and counts that garden's wash.
- **Bests.** Each street keeps its own, saved when a run finishes or is rained on. An abandoned run saves nothing.

## The rules, and what's proved

The proofs are about the game's rules, in any weekday's yard and any of Saturday's gardens. A tick is 1/120 of a second. Three gaps apply to all of them:
- **The page is only tested.** No proof says that a key does its job, that the picture and the figures on the screen are right, or that a best gets saved.
- **Most of the physics is only tested.** That includes what counts as hitting a peg, how the line sags and swings under a weight, what a sheet does to the hero, and how near the far pole is near enough.
- **No proof rules out a crash.** The game checks as it runs that a yard has a line and some time before the rain, that its pegs are on that line, and that no count overflows.

### Proved

**A garment falls only when its last peg is gone, and its weight leaves the line at that moment.**
- A garment hangs for just as long as some peg holds it, and once fallen it stays fallen.
- No garment falls while a peg that held it is still on the line. Neighbors that share a peg lose it in the same tick.
- A peg leaves the line only during the race, when the hero hits it or it gives way. No peg moves or comes back.
- A peg gives way just when a shirt or jeans has hung by it alone for two seconds of racing, so neither hangs by one peg for longer. If the hero reaches that yard's far pole or the rain comes sooner, the garment stays up and counts as hanging.
- The line carries the weight of what's hanging and nothing that has fallen, from the very tick of a fall, and in the closing view too. A garment's pegs share its weight equally.
- Each hanging sheet billows, and no fallen one does.

**Closed jaws that touch the line always hold,** in the race and in the closing view.
- That goes for any part of the jaws, from the tips to the coil, at any speed and any angle.
- Jaws that hold have the line in their notch, and only a squeeze frees them or moves them along it. Open jaws never hold.
- In the race, a squeeze opens the jaws. Letting go closes them, unless they're still stiff from a hop or the robin has the peg.
- A player who has let go never drops through the line, even if it whips up through stiff jaws. Only the robin can carry the peg past it.

The first of those is exact at the notch. For the rest of the jaws, the proof allows a hundredth of a unit for rounding, and assumes that a sine or a cosine is at most 1. It also assumes that the notch is at least 10 units inside the poles, that the line is within 1,000 units of their tops, and that the peg is within 10,000. That a race keeps to those bounds is only tested.

These are proved of the code that moves the hero, and not of a whole race:
- The jaws are stiff for under an eighth of a second.
- The robin comes only for a peg in the grass. It lets go after 200 ticks, or once the squeeze ends if that's later.
- The step that clamps the jaws never does so unless they've touched the line, and the tails don't count as touching.

**Garments hanging and garments fallen always add up to the original wash.** Just the fallen ones are counted as fallen. On a street, the last card's two counts add up to the wash of the gardens entered.

**The clock and the result**
- Each tick of the race takes one tick off the rain's clock. The race ends when the peg crosses or the clock runs out, and the pole wins a tie.
- A peg that has landed in the grass can't cross until the tick after the robin lets it go. One that reaches the pole in the tick that it lands has crossed.
- The robin never carries a peg that has crossed back down the line: it heads for a spot no more than half a peg's length short of the far pole. That its flight gets there is only tested.
- Nothing that moves in the closing view changes the wash, the time, how far the peg got or who won.
- A run counts as a crossing just when it reached the pole. Its time is rounded down to a tenth of a second.
- Of two crossings of a yard, the slower and messier one never gets more points or stars. How many each gets is only tested.
- Adding a result to the bests never lowers one.

**On a street**
- The time left is always 60 seconds, plus one for each garment left hanging in a crossed garden but the eighth, less the time raced. Waiting between gardens costs none.
- No garden pays twice, and a crossed garden's count never changes.
- The street's number alone settles each garden and its wind, and the peg enters each with all its wash up.
- Eight far poles finish a street, even with no time to spare. Short of that, the rain comes exactly when the time is gone.
- Only the crossed gardens' wash scores. Racing on never lowers the score, and only a finish earns stars.
- There's a result to save just when the street is finished or its time is gone.
- "Another street" never draws the current one.

### Only tested

These rest on tests alone, as do the page and the physics:
- **The jaws** reach no more than 5 units, a coil past a pole catches nothing, and a tap gets clear.
- **The race:** each coat's catapult, the slow motion, the wind and the count to its lull, the ring, and how far the peg got. The line and the hero stay in the yard, and each knock, fall and rebound is recorded for the picture and the sound, as is a peg that gives way.
- **Each day** can be won with three stars, and can be crossed with nothing dropped. A search finds the routes.
- **The gardens.** For all 9,999 streets, tests check the numbers of garments and sheets, the pegs and props, and the sag. A coat and a sheet can be hung in 336 ways. Each is tried in one wind, and the coat catapults the peg over the sheet, though the peg may bounce off its top on the way.
- **How hard a street is.** A search wins three stars on streets 1, 2 and 9999, and at most 3 of 36 blind rhythms of keys finish each of those. Other streets were only sampled, outside the tests: on the first 300, about one blind run in a hundred finished, and 5 of 36 on the easiest.
- **The frame loop:** the clock keeps time at different frame rates, a stall doesn't run it down, and the closing view shows just when the race is over.
- **The camera** keeps a thrown hero in sight, below the dashboard, and the first screen's yard clear of its words and panels. The closing view shows every garment, at once or as it pans, in gardens and windows drawn at random. A race has the hero in sight from its first frame.
- **The page:** its keys, touch, taps under a held pad, the wait for Space between gardens, pausing, the street's field, saving, small screens, and what it draws. The tests read back the figures, and the places of the hero, the line and the garments, and how a shirt strains and slips. Other keyboard layouts are tested by the events that they'd send, and not in a browser.
- **Sound.** No sound begins while the game is muted. A fanfare's notes are all handed to the browser as it begins, so they play out. The compiler checks that every tone goes through the function that heeds Mute. The tests check which tones start, but nothing checks how they sound.

## The code

All of it is in site/src.

- rules/ is the game, with no vars or views. run.stet puts it together, at 120 ticks a second. gardens.stet lays out a street from its number, street.stet races it, and outing.stet is either that or a weekday's run. rules/proofs/ has the lemmas about the jaws' geometry.
- game.stet has the state and the frame loop. The controls, shortcuts, camera and sound are beside it.
- picture/ draws a run in SVG, and has no state of its own.
- panels/ is the HTML over the picture.

The page uses Stet's look, icons, tabs, dialog, tooltips and shortcuts. It leaves out four parts that might have fitted:
- The shortcuts widget doesn't handle leaning and squeezing, since those keys are held, and it only hears presses. Nor does it handle Escape, which has to be heard before a tooltip takes it.
- The coach's advice isn't a toast, since it has to last just as long as the situation does, and a toast goes by a timer.
- The closing view isn't a zoomable, since it's the race's own picture, which the camera moves. It has to show all the wash without being dragged, under thumbs that may still be playing.
- The score isn't a data_table, since it's a sum of two figures, with no rows to sort or filter.
