# Peg on the Line

This is a game to play in a browser, a minute or so at a time. You're a wooden clothes peg, and you flip end over end along a sagging washing line to reach the far pole before the rain. If you knock other pegs loose on the way, the laundry drops and the line springs up. The best runs are quick, and leave most of the wash hanging.

There's a yard for each day from Monday to Friday, and on Saturday there's a whole street of them. The game is HTML and SVG, written in Stet, whose pages are experimental. It has been tried only in Chromium.

## Play your first yard

You need Stet, and Node 22.15 or later. Run this in the project's folder, and open http://127.0.0.1:8080.

```sh
stet run --watch
```

1. Monday is already chosen, so click **Start**. The rain is 45 seconds away.
2. Hold → for about a third of a second, and the peg leans forward.
3. Keep → down, and hold Space for just over half a second. The jaws open, and the peg springs off and floats.
4. Let go of both keys. The jaws close, and the peg dives and clamps onto the line.
5. Rest for half a second, and flip again. About eight flips take you to the far pole.

A ring shows where you'd land, and it turns red if you'd knock a peg loose. If you miss the line, a robin carries you back. You score for each garment left hanging and each second to spare, and you can earn up to three stars.

| To | Use |
|-|-|
| Lean, or steer in the air | ← and →, or A and D |
| Open the jaws, spring off and float | Hold Space, ↑ or W |
| Close them, dive and clamp | Let go |
| Pause or resume | P or Escape |
| Restart | R |
| Mute | M |

A touch screen gets pads for two thumbs.

This command plays those eight flips in a simulated browser, with exact timing:

```sh
stet eval site/src/app.stet <<'END'
tab = start_monday(); tab.set_frame_rate(10)
  for _ in 0..8 { flip(tab, 300ms, 600ms); wait(500ms) }; tab.texts(css("#verdict, .count, .total dd"))
END
```

Along with what the page shows, it prints the closing card's verdict, count and score:

```
["Home and dry!", "Of Monday’s 6 garments, you left 5 on the line and 1 in the grass.", "4,700"]
```

## What's proved, and what's only tested

A proved rule holds however you play, in any weekday's yard and any of Saturday's gardens. A tested rule has held in the cases that the tests try. These three rules matter most, and they're proved:

- **A garment falls only when its last peg is gone, and its weight leaves the line at that moment.**
- **Closed jaws that touch the line always hold.** That proof has some limits, which are under [The jaws](#the-jaws).
- **Garments hanging and garments fallen always add up to the original wash.**

So are a shirt's two seconds on one peg, the rain's clock and who wins. The proofs leave three gaps:

- **The page is only tested.** No proof says that a key does its job, that the picture and the figures on the screen are right, or that a best gets saved.
- **Most of the physics is only tested.** That includes what counts as hitting a peg, how the line sags and swings under a weight, what a sheet does to the hero, and how near the far pole is near enough.
- **No proof rules out a crash.** The game checks as it runs that a yard has a line and some time before the rain, that its pegs are on that line, and that no count overflows.

`stet prove` checks the proofs. `stet test` runs the tests, some of which need Chromium.

## The exact rules

You don't need these to play. They're arranged by subject: [the jaws](#the-jaws), [the wash](#the-wash), [sheets and the wind](#sheets-and-the-wind), [the pole, the robin and the rain](#the-pole-the-robin-and-the-rain), [scores and bests](#scores-and-bests), [Saturday](#saturday), [keys and touch](#keys-and-touch), [the screen](#the-screen) and [sound](#sound).

The *hero* is the peg that you steer, and a *squeeze* is holding its jaws open. A *tick* is 1/120 of a second. Lengths are in the picture's units, and the hero is 64 long.

### The jaws

The jaws are the 34 units along the peg from the tips to the coil, whichever way it's turned. They *touch* the line in a tick if any part of them starts or ends it within 5 units above or below the line, or passes from one side to the other.

**Proved**
- Any part of closed jaws takes hold when it touches, at any speed and any angle, in the race and in the closing view.
- Jaws that hold have the line in their notch, and only a squeeze frees them or moves them along it. Open jaws never hold.
- In the race, a squeeze opens the jaws. Letting go closes them, unless they're still stiff from a hop or the robin has the peg.
- A player who has let go never drops through the line, even if it whips up through stiff jaws. Only the robin can carry the peg past it.

The first of those is exact at the notch. For the rest of the jaws, the proof allows a hundredth of a unit for rounding, and assumes that a sine or a cosine is at most 1. It also assumes that the notch is at least 10 units inside the poles, that the line is within 1,000 units of their tops, and that the peg is within 10,000.

**Proved of the code that moves the hero, and not of a whole race**
- The jaws are stiff for under an eighth of a second.
- The step that clamps the jaws never does so unless they've touched the line. The tails catch nothing.

**Only tested**
- The line and the hero stay in the yard, within the bounds that the proof assumes.
- The jaws reach no more than 5 units, and a coil that's past a pole catches nothing.
- A line passes through jaws that are being squeezed, and doesn't throw the peg.
- A tap always gets clear of a still line, so a dangling peg springs a little harder where it has to.

### The wash

**Proved**
- A garment hangs for just as long as some peg holds it, and once fallen it stays fallen. Just the fallen ones are counted as fallen.
- A peg leaves the line only during the race, when the hero hits it or it gives way. No peg moves or comes back.
- No garment falls while a peg that held it is still on the line. Neighbors that share a peg lose it in the same tick.
- A peg gives way just when a shirt or a pair of jeans has hung by it alone for two seconds of the rain's clock. That's 240 ticks after the garment lost its other peg, whether that one was knocked or gave way. No other garment comes down by itself.
- A shirt or jeans that loses its last peg sooner falls at once, even with some of its two seconds left.
- One that comes down in the very tick of the pole or the rain counts as fallen. One that's still straining then stays up, and counts as hanging.
- The line carries the weight of what's hanging and nothing that has fallen, from the very tick of a fall, and in the closing view too. A garment's pegs share its weight equally.

**Only tested**
- A shirt or jeans on one peg is drawn straining and slipping, and there's no slow motion when it comes down.
- Each knock, fall and rebound is recorded for the picture and the sound, and so is a peg that gives way.

### Sheets and the wind

**Proved**
- Each hanging sheet billows, and no fallen one does.

**Only tested**
- A billowing sheet bars the way, even if it has one peg left and hangs by that corner.
- You can get past in the lull, which comes every eight seconds.
- You can also drop the wet coat in front of the sheet, and open your jaws again as the line whips up. That moment plays in slow motion. Each sheet has a coat that can catapult the peg over it.

For Saturday, the tests try all 336 ways that a coat and a sheet can be hung, each in one wind. The peg may bounce off the sheet's top on its way over.

### The pole, the robin and the rain

**Proved**
- Each tick of the race takes one tick off the rain's clock, even while the robin has the peg. The race ends when the peg crosses or the clock runs out. The pole wins a tie, with no time to spare.
- A peg that lands in the grass short of the pole has missed, and can't cross until the tick after the robin lets it go. One that reaches the pole in the very tick that it lands has crossed.
- The robin never carries a peg that has crossed back down the line. It heads for a spot no more than half a peg's length short of the far pole.
- Nothing that moves in the closing view changes the wash, the time, how far the peg got or who won.

**Proved of the code that moves the hero, and not of a whole race**
- The robin comes only for a peg in the grass. It lets go after 200 ticks, or once the squeeze ends if that's later.

**Only tested**
- You've crossed once the peg's middle is within half its length of the far pole. That earns the full score whether it's on the line, above it or below it.
- The robin takes a peg that has missed back to its last hold, and its flight gets to the spot that it heads for.
- The clock keeps time at different frame rates. If the browser stalls, the gap between two frames costs at most a tenth of a second.
- Leaving the tab or the window pauses the game.

### Scores and bests

**Proved**
- A run counts as a crossing just when it reached the pole. Its time is rounded down to a tenth of a second.
- Of two crossings of a yard, the slower and messier one never gets more points or stars.
- A run earns stars just when it crosses its weekday's yard, or finishes its street.
- Adding a result to the bests never lowers one.

**Only tested**
- A crossing scores 250 for each garment left hanging, and 100 for each second to spare, as the clock shows it.
- A weekday's three stars are for beating the rain, leaving three quarters of the wash up, and making the day's time.
- Each day can be won with three stars, and can be crossed with nothing dropped. A search finds the routes.
- Your browser keeps a best for each weekday and each street. Saved bests that can't be read start afresh, with no message.

### Saturday

Saturday is a street of eight gardens under one rain clock, and Friday's win leads on to it.

**Proved**
- The street's number alone settles each garden's line, props and wash, and where in its round the wind starts. The peg enters each garden with all its wash up.
- The time left is always 60 seconds, plus one for each garment left hanging in a crossed garden but the eighth, less the time raced. It carries over to the tick, and waiting between gardens costs none.
- No garden pays twice, and a crossed garden's count never changes. The last card's two counts add up to the wash of the gardens entered.
- Eight far poles finish a street, even with no time to spare. Short of that, the rain comes exactly when the time is gone. So a tie at a pole that earns no time ends the run, with that garden counted as crossed.
- Only the crossed gardens' wash scores, and it does so even if the rain comes later. Racing on never lowers the score.
- There's a result to save just when the street is finished or its time is gone, so an abandoned run has none.
- "Another street" never draws the current one.

**Only tested**
- **Choosing.** Streets are numbered 1 to 9999. Type a number, and press Enter or leave the field, or press "Another street" for one at random. Anything else typed gets a message, and leaves the street as it was. Your browser remembers the choice, which is 1 at first.
- **Gardens.** A garden has 6 to 16 garments. The first two have no sheet, the next three have one each, and the last three have two or three. The tests check those numbers, the pegs and props, and the sag, on all 9,999 streets.
- **Going on.** After each garden but the last, the game waits until you press "Next garden". Restart goes back to garden 1.
- **The score.** Garments and seconds are worth what they are on a weekday, but the seconds score only if you finish. The stars are for finishing, for finishing with three quarters of the street's wash up, and for finishing with 20 seconds to spare.
- **How hard a street is.** A search wins three stars on streets 1, 2 and 9999, and at most 3 of 36 blind rhythms of keys finish each of those. Other streets were only sampled, outside the tests. On the first 300, about one blind run in a hundred finished, and 5 of 36 did on the easiest.

### Keys and touch

These are only tested. Other keyboard layouts are tested by the events that they'd send, and not in a browser.

- P, R and M go by the letter that a key types, or by its place on the keyboard if that letter isn't Latin. Keys typed in the street's field aren't shortcuts.
- Escape pauses at the first press, even while a button's tip shows. On the first screen, P and Escape do nothing, and R starts the chosen day.
- A key that's already down when the clock starts, or when a pause ends, has to be pressed again. If the keyboard is still repeating that key, its next repeat counts as the press.
- Enter presses the button that has the focus, so it does nothing after a click on the sky or a card's words. "Next garden" starts with the focus, so Enter presses it at once.
- Fingers that are still playing can't press "Next garden". Space does so only once the keys have been left alone for a second, and the card keeps off where the pads were. A key that leans or squeezes isn't left alone while it's down, so the second counts from when the last one is let go. No other card waits for a held key.
- Pause, Restart, Mute and the pause dialog's buttons act once for each tap, whatever other fingers are down.

### The screen

These are only tested. The tests read back the figures, the ring, and the places of the hero, the line and the garments.

- **Sizes.** The smallest screens that matter are 360 by 640, 375 by 553 and 667 by 375.
- **The first screen** has no words or panels over the line, a garment or the hero, and all six days' tabs show whole. On Saturday, the choice of street takes the place of the three moves, which the pause dialog also has. That screen says that each garment left hanging earns a second, and doesn't mention that the eighth garden's earn none.
- **The third star's target** shows before the race and during it.
- **The dashboard** counts the seconds to the next lull. On Saturday it gives the garden's place, such as "3 of 8", and counts that garden's wash.
- **The coach** says to let go only while the jaws are open in the air.
- **In a race,** the hero is in sight from the first frame, so the camera cuts to it if it's outside the last view. A thrown hero stays in sight, below the dashboard.
- **The closing view** shows just when the race is over. It shows every garment, at once or as it pans, which is tested in gardens and windows drawn at random. After a loss, its card says how far along the line the peg got at its furthest.
- **On an upright phone,** the closing view is at least twice as large as the whole yard would be, and pans to and fro. It holds still if a short garden fits as it is, and draws back in a window that's too low to show the line.

### Sound

No sound begins while the game is muted. A fanfare's notes are all handed to the browser as it begins, so one that began before Mute plays out.

The compiler checks that every tone goes through the function that heeds Mute. The tests check which tones start, but nothing checks how they sound.

## The code

All of it is in site/src. The folder rules/ is the game itself, with no vars or views.

| In rules/ | Its job |
|-|-|
| run.stet | It runs one crossing of a yard, a tick at a time, from the hero, the line, the wash and the wind. |
| proofs/ | It has the terms and proofs behind run.stet's claims, and the lemmas about the jaws' geometry. |
| yards.stet, gardens.stet | They give the weekdays' yards, and lay out a street from its number. |
| street.stet, outing.stet | The first races a street. An outing is either that or a weekday's run. |
| score.stet, street_score.stet | They work out a `Score`, which gives the points and stars of a weekday or a street. |
| bests.stet | It has what's saved in the browser, which must keep its form. |

| The page | Its job |
|-|-|
| app.stet | It puts the page together. |
| game.stet | It has the state and the frame loop. |
| keyboard.stet, controls.stet | The first says what each key does, and the second keeps the keys and fingers that are down. |
| camera.stet, screen.stet | The first frames the yard, and the second knows the style sheets' breakpoints and the panels' heights. |
| sound.stet | It plays the tones. |
| picture/ | It draws a run in SVG, and has no state of its own. |
| panels/ | It's the HTML over the picture. |

A file's tests are beside it, under the same name. A few span several files, and are named for their subject: saturday.tests, camera_on_page.tests, rules/slipping.tests and rules/wild_races.tests. The page's tests share the helpers in playing.tests, and the rules' tests share those in rules/helpers.tests and the search in rules/routes.tests.

A spec function, or the slow model in rules/lost_pegs.tests, may look like a copy of the code that it checks. Keep them apart, or one slip would change both.

The page uses Stet's look, icons, tabs, dialog, tooltips and shortcuts. It leaves out four parts that might have fitted:
- The shortcuts widget doesn't handle leaning and squeezing, since those keys are held, and it only hears presses. Nor does it handle Escape, which has to be heard before a tooltip takes it.
- The coach's advice isn't a toast, since it has to last just as long as the situation does, and a toast goes by a timer.
- The closing view isn't a zoomable, since it's the race's own picture, which the camera moves. It has to show all the wash without being dragged, under thumbs that may still be playing.
- The score isn't a data_table, since it's a sum of two figures, with no rows to sort or filter.
