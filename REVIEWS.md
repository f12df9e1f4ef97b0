# Reviews

## 2027-01-09, at 816d1e9

Times are seconds of the hunt's own time. Everything was seen in the built page, in Chromium.

### Bugs, worst first

**1. A double click on "Keep hunting" costs the run a knot.**

- Input: start a run on the open reef, and press at 1.8 to eat its first morsel. The gauge says
  "7 (5 spare)". Press R, and double-click "Keep hunting", with 0.05 to 0.3 seconds between the
  clicks. A double tap at 390 by 800 does the same.
- Right: 7 knots left. README.md says that "Keep hunting" goes back to the run just as it was, and
  the ticket that asked for it (8c381e3) adds "and ties no knot". A double click on the map is
  already kept from answering "End the run".
- Seen: the question closes, a knot is tied, and the gauge says "6 (5 spare)". A single click leaves 7.
- A double click or tap on the Close button of the map or "How to play" ties a knot too. In First Bite,
  "0 par 2" becomes "1 par 2", and a knot that's wasted there loses the third pearl.

**2. On a small phone that's held sideways, the gauges hide the third morsel.**

- Input: at 568 by 320 or 480 by 320, open Mother of Pearl, press S and wait for the last clam.
- Right: the clam and its ring can be seen. The ring counts to the bite, and the owner
  asked that nothing cover a morsel on the same phone held upright (b1cbc4e).
- Seen: the clam and its ring are almost wholly behind the dark strip of the hint and gauges, and
  only the dots are clear. At 667 by 331, the hint's words run across the clam. The same happens to the
  last morsel of Second Thoughts at 480 by 320, and of Two Ledges at 640 by 280.

### For the owner to decide

Each of these looks deliberate, and each can hurt or mislead a player.

- **Should a flick let in a press that would have been refused?** In Long Reach, press at 1.7, 2.6 and
  2.65. The third press is refused, and the crab comes loose with 2 knots. Add F at 2.7, and the gauge is a
  green "2 of 2", but a third knot is then tied and the jaws fall short. The ticket says that a flick
  never ties or costs a knot, and that green comes true if the player neither ties nor flicks again.
- **Should the gauge count a press that's being kept?** In Long Reach, press at 1.7, 2.6 and 2.9. At
  2.95 the gauge is a green "3 of 2". With no more input it turns to "short", and the jaws fall short.
- **Should a flick that can't move its knot be used up?** In The Squeeze, press at 1.0 and 1.5. At 3.5
  the second knot is piled behind the first, and Flick is enabled. F moves nothing, and disables it.
- **Should a tap wait on "Out of knots", as Space does?** The card opens over the canvas that a touch
  player is tapping. A tap on "Hunt again" a tenth of a second later starts a new run, with the score unread.
- **Should a run outlast a reload?** It's lost without a question, and only the best count is kept.
- **Is this report all right?** In First Bite, press at 2.0 and F at 4.2, in the one tick that the jaws
  hold with the knot on its ledge. The page then says "No knot was braced while the jaws held on."

### What else was tried, with nothing found

- All eighteen crevices, three times each, against a separate model of the rules, with random presses,
  flicks and frame lengths. The gauges, the tide's sign, the Flick button and the pearls agreed over
  23,000 frames, 78 meals and 623 flicks.
- 32,000 of the open reef's crevices, from its first to its twentieth. The computer cleared each in par.
- "Show me" in every crevice. Each finished in par and saved nothing.
- Caps Lock, a held Enter, shortcuts behind dialogs, clicks outside them, two thumbs at once, and
  double clicks and taps on the map during a run.
- Saved progress that's cut short, out of range or too long, and storage that's full or refused.

Nobody listened to the sound, and no other browser was tried.

## 2027-01-09, a second look, at 6cd654b

The code is the same as above, so those two bugs stand. Everything here was seen in the released page,
in Chromium, with phones and touch emulated.

### Bugs, worst first

**1. When the browser resets its graphics, every rock vanishes and stays gone.**

- Input: with a GPU-drawn canvas, open Urchin Alley and restart the browser's GPU process, as a driver
  reset does. This used `--enable-gpu --use-angle=swiftshader --ignore-gpu-blocklist`, and DevTools'
  `Browser.crashGpuProcess`. The canvas gets `contextlost`, and then `contextrestored`.
- Right: the whole picture comes back. The game is played by timing knots against rocks that can be seen.
- Seen: the eel, morsels, weeds and glimmer come back, on a dark ground with no ledges, urchins or walls.
  The hunt goes on with no warning. Neither waiting 12 seconds nor Start over brings the rocks back.
  Another crevice does, or resizing the window.

**2. On a small phone, the word on a bite covers the dots or the gauges.**

- Input, sideways: at 480 by 320, in The Clam Bed, press at 2.0, 6.0 and 7.1, and wait until 10.4.
- Seen: "Not enough: the knots pulled 1, and this takes 2. The clam shut." hides the second clam's
  dots and the top of its ring, while the player lines up the next bite. At 568 by 320 it hides half a dot.
- Input, upright: at 320 by 480 **on a touch screen**, in The Clam Bed, press at 1.0 and 6.5.
- Seen: the report's panel cuts the tops off "of 1", "room for 2 knots" and "Knots tied". They can still
  be read. With a mouse, the same size has room for them.
- Right: nothing is covered. README.md says that the page fits a phone down to 320 by 480, and the
  owner asked there that no words overlap and nothing cover a morsel's dots (b1cbc4e).

**3. A tap on the title can start "Show me" in place of the game.**

- Input: at 390 by 664 on a touch screen, with nothing saved, tap the picture once at (260, 30), which
  is about 20 pixels left of the toolbar.
- Right: the player's own hunt begins, as it does for a mouse click there or a tap at (245, 30).
- Seen: the computer plays First Bite, and the main button says "Let me try".

### For the owner to decide

- **Should pearls show in a high-contrast theme?** With forced colors, the result's card has none, and the
  map has them only for the current crevice. A cleared crevice looks like one that's never been tried.
- **Should Space press a button that was reached by Tab?** In a hunt, Space on Flick, Start over, Reef map,
  Sound or How to play ties a knot instead, so a keyboard player can waste one.
- **Should the keys work in any layout?** With a Russian one, the F key doesn't flick. Shift and Space
  together tie no knot.
- **Are the words over the rings big enough on a phone?** At 320 by 480, they're drawn at under 4 pixels.

### What else was tried, with nothing found

- 23 whole runs on the open reef in the page, as deep as its eighteenth crevice, by a player that takes the
  greens. The card's count, the header and the saved best agreed.
- 28,500 frames of mashed presses and flicks, with six knots in the body, in every crevice and the open reef,
  and in windows from 1 by 1 to 2000 by 200. Nothing panicked or stalled.
- The title for 650 seconds of game time, after which the heap held 4 MB. With the processor slowed six
  times, a bite still came on time.
- The sound, by measuring the browser's output through Mother of Pearl. It peaks at 0.59, so it doesn't
  clip, and there's none behind the title or with the sound off. Still nobody has listened to it.
- Two tabs clearing the same crevice with different scores, and leaving the page mid-hunt and coming Back.
- The title, the result and the map at seven sizes from 320 by 480 to 844 by 340. The only flaw was that
  the map scrolls 8 pixels sideways, as it does at 1280 by 720 too.
