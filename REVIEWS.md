# Reviews

## 2027-01-09, at 816d1e9

Times are seconds of the hunt's own time. Everything was seen in the built page, in Chromium.

### Bugs, worst first

**1. A double click on "Keep hunting" costs the run a knot.**

- Input: start a run on the open reef, and press at 1.8 to eat its first morsel. The gauge says
  "7 (5 spare)". Press R, and double-click "Keep hunting", with 0.05 to 0.3 seconds between the
  clicks. A double tap at 390 by 800 does the same.
- Right: 7 knots left. README.md says that "Keep hunting" goes back to the run just as it was, and
  the ticket that asked for it (8c381e3) adds "and ties no knot". A double click on the map is
  already kept from answering "End the run".
- Seen: the question closes, a knot is tied, and the gauge says "6 (5 spare)". A single click leaves 7.
- A double click or tap on the Close button of the map or "How to play" ties a knot too. In First Bite,
  "0 par 2" becomes "1 par 2", and a knot that's wasted there loses the third pearl.

**2. On a small phone that's held sideways, the gauges hide the third morsel.**

- Input: at 568 by 320 or 480 by 320, open Mother of Pearl, press S and wait for the last clam.
- Right: the clam and its ring can be seen. The ring counts to the bite, and the owner
  asked that nothing cover a morsel on the same phone held upright (b1cbc4e).
- Seen: the clam and its ring are almost wholly behind the dark strip of the hint and gauges, and
  only the dots are clear. At 667 by 331, the hint's words run across the clam. The same happens to the
  last morsel of Second Thoughts at 480 by 320, and of Two Ledges at 640 by 280.

### For the owner to decide

Each of these looks deliberate, and each can hurt or mislead a player.

- **Should a flick let in a press that would have been refused?** In Long Reach, press at 1.7, 2.6 and
  2.65. The third press is refused, and the crab comes loose with 2 knots. Add F at 2.7, and the gauge is a
  green "2 of 2", but a third knot is then tied and the jaws fall short. The ticket says that a flick
  never ties or costs a knot, and that green comes true if the player neither ties nor flicks again.
- **Should the gauge count a press that's being kept?** In Long Reach, press at 1.7, 2.6 and 2.9. At
  2.95 the gauge is a green "3 of 2". With no more input it turns to "short", and the jaws fall short.
- **Should a flick that can't move its knot be used up?** In The Squeeze, press at 1.0 and 1.5. At 3.5
  the second knot is piled behind the first, and Flick is enabled. F moves nothing, and disables it.
- **Should a tap wait on "Out of knots", as Space does?** The card opens over the canvas that a touch
  player is tapping. A tap on "Hunt again" a tenth of a second later starts a new run, with the score unread.
- **Should a run outlast a reload?** It's lost without a question, and only the best count is kept.
- **Is this report all right?** In First Bite, press at 2.0 and F at 4.2, in the one tick that the jaws
  hold with the knot on its ledge. The page then says "No knot was braced while the jaws held on."

### What else was tried, with nothing found

- All eighteen crevices, three times each, against a separate model of the rules, with random presses,
  flicks and frame lengths. The gauges, the tide's sign, the Flick button and the pearls agreed over
  23,000 frames, 78 meals and 623 flicks.
- 32,000 of the open reef's crevices, from its first to its twentieth. The computer cleared each in par.
- "Show me" in every crevice. Each finished in par and saved nothing.
- Caps Lock, a held Enter, shortcuts behind dialogs, clicks outside them, two thumbs at once, and
  double clicks and taps on the map during a run.
- Saved progress that's cut short, out of range or too long, and storage that's full or refused.

Nobody listened to the sound, and no other browser was tried.
