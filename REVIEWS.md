# Reviews

## 2027-01-08, at d922796

I found three small bugs, all in the page. I found no wrong score or count, no lost best and no panic.

### Bugs, worst first

1. **Space presses "Next garden" while a lean key is held down.**
   - Input: cross garden 1 of street 1. On its card, hold → and keep it down. Squeeze Space for 0.6 s, wait 1.2 s, and squeeze again. (→ sends no repeats here, since a keyboard repeats only the newest key.)
   - Right: the card stays, and so does the clock. README.md says that fingers that are still playing can't press the button, and that Space does so "only once the keys have been left alone for a second". → was down throughout.
   - Seen: the second squeeze starts garden 2, and the rain's clock runs.
2. **Enter doesn't go on to the next garden after a click on the page.**
   - Input: cross garden 1, click the sky or the card's words, as one might on coming back to the window, and press Enter.
   - Right: garden 2 starts. README.md says that the clock stands still "until you press "Next garden" or Enter".
   - Seen: nothing happens, however often Enter is pressed. The button itself still works.
3. **A star's note can start after Mute.** This one is slight.
   - Input: with the sound on, win Monday with three stars, and press M within 0.3 s of reaching the pole.
   - Right: no further note. README.md says that no tone starts while the game is muted.
   - Seen: with the game muted, the third note was still due to start 0.16 s later. I read that from the browser's audio clock.

### For the owner to decide

These look deliberate.

- **A shirt that's clipped in the last two seconds costs nothing.** It stays on one peg, scores, and on Saturday earns a second. TICKET.md gives each shirt its two seconds "wherever the hero is by then", and a street's clock does run on in the next garden. But Saturday's rules say that nothing changes a crossed garden's count. Should a shirt that's straining at the pole count as fallen?
  - On Friday, repeat: lean for 0.2 s, keep leaning and squeeze for 0.7 s, rest for 0.5 s. The card says "Not a stitch dropped!" and 13 on the line, under a shirt that hangs by one peg.
  - On street 1, with 0.4, 0.5 and 0.3 s, garden 2 pays 8 s, one of them for such a garment.
  - Of 169 weekday crossings by blind rhythms, 8 ended like that, all on Friday.
- **A shirt can fall while its last peg stays on the line,** though SPEC.md says that a garment falls only when that peg is gone. This is README.md's open question, and it isn't rare: 36 blind rhythms on Thursday brought it about 25 times.
- **Saturday's first screen says "Each garment left hanging earns a second",** but the eighth garden's wash earns none. A player could count on those seconds for the third star.
- **Saved bests that can't be read vanish without a word.** With the saved text cut short by hand, the first screen showed no stars or bests, and the next win began a new list. The old text is kept under another key, but the page doesn't offer it. I found no way for play to damage it.

### What I tried

- **The rules,** in tests that aren't committed. I ran 3,000 races of random keys over the five days and Saturday's gardens. Closed jaws never missed the line at any of 35 points along them, no shirt outlasted its 240 ticks in a race, and the line and the hero stayed in bounds. The ring had the right place and color for 36,551 landings, and none of 38,824 taps ended in the grass. A search found no way to creep through a sheet. On 24 more streets, the tests' own search found times and counts that earn three stars.
- **The built page,** in Chromium, with keys, a mouse and touch. I tried odd street numbers, leaving the field in several ways, Caps Lock, pausing and restarting over and over, turning the phone in a pause, two tabs saving different days, a reload, and full, blocked and damaged storage.
- **Screens.** Nothing covered the yard on any day's first screen at 22 sizes. I played street 134 through all eight cards at 6 sizes. At 667 by 375, one card hid the bottom of a fallen coat. On an upright phone, a restart from the far pole leaves the hero off the screen for about 0.4 s. I count neither as a bug.
- **Not tried:** other browsers, a real phone, other keyboard layouts, and how it sounds.

## 2027-01-08, a second look, at 81fb5ca

I looked where the review above didn't, and found two more bugs, both rare. I found no wrong count, no lost best and no panic. The code hasn't changed, so the three bugs above still stand.

### Bugs, worst first

1. **In a few small windows the closing view breaks, and a restart stays broken.**
   - Input: in a window whose page is 480 by 500, cross garden 1 of street 9. Then press Restart.
   - Right: the closing view shows all the wash, and the new race shows the hero, as README.md says. At 481 by 500 the camera works.
   - Seen: the picture jumps to a close-up of the line's first few garments, and the scenery goes. Its `viewBox` starts with `NaN`. After Restart the clock runs, but the camera never moves and the hero is out of sight. Resizing doesn't mend it, though "All days" and "Next garden" do.
   - Street 9 does the same at 492 by 516 and 533 by 559, and street 4 at 492 by 500. It takes an exact size and a short garden, and none of these is a phone's size.
2. **A peg that falls short of the far pole can win from the grass, and is then carried back down the line.**
   - Input: on Monday, repeat: lean for 0.5 s, keep leaning and squeeze for 1.1 s, rest for 0.5 s. I timed these by a stepped clock, at ten frames a second.
   - Right: one outcome or the other. Either it missed, and "a robin carries you back to your last hold, and the clock keeps running" (README.md). Or it crossed, and the closing view has it at the pole, as for any other peg that crosses below the line.
   - Seen: both. The peg lands in the grass with the race still on. About 0.2 s later, before the robin has reached it, it wins: 14.7 s, 3,780 points, "New best". The robin then takes it back, so the card says "Across" under a peg that stands 71% of the way along the line.
   - Of 2,904 weekday wins by random long flips, 7 ended like that.

### For the owner to decide

- **A key that's already down when the clock starts does nothing.** Hold → on a garden's card and press Enter: the peg doesn't lean until → is pressed again. Pause in mid-float, hold ↑ and press P: the jaws shut and the peg dives. A test asks for this on a restart, but README.md doesn't mention it.
- **Pause ignores a tap while a thumb is on a pad,** so the clock runs on. The same tap works with the thumb lifted. I saw this with Chromium's emulated touch.

### What I tried

- **Bouncing in time with the line,** by a search, on the five days and in some 30 gardens. On a short, light span the throws build up to about 2,550 units above the poles and level off there, well inside the 10,000 that the jaws' proof assumes. The line stayed clear of the grass. On the page, at three sizes, the camera kept a peg 1,800 up in sight.
- **The catapult in other winds.** All 336 ways to hang a coat and a sheet threw the peg over, at each of 8 points in the wind's round.
- **The ring's blind spot.** After 4,325 landings with the keys left alone, no peg came loose later on.
- **The built page,** in Chromium: dark mode, forced colors, double clicks, clicks on and around the pause dialog, Mute by mouse before a garden's card, 20 minutes on a closing card, and bests saved for all 9,999 streets. No panel covered the wash or the hero in three closing views at 9 more sizes, from tablets to 3440 by 1440.
- **A slow device.** With the processor slowed 4 and 6 times, Friday drew 20 and 11 frames a second, and the clock kept time.
- **Not tried:** other browsers, a real phone, other keyboard layouts, a screen reader, and how it sounds. I didn't run the gate.

## Since those reviews

A ticket has settled both. Space under a lean key, the broken closing view, the win from the grass, the shirt that fell from a peg that stayed, and the tap on Pause are fixed. The other points stay as they are, and README.md gives each.
