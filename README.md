# The Eel's Knot

A one-button game on a 2D canvas. A moray snaps at morsels that are wedged in a reef, and you roll
knots up its body so that they brace against the rocks just as its jaws get a grip.

**Press Space, click or tap** to start a knot at the tail. A glimmer slides down the eel, and shows
where a knot that's tied now will be at the next bite, so press while it's green. The dots over a
morsel are the pull that it takes.

There are twelve crevices, each with three pearls to win for thrift with knots. After them comes the
open reef, which makes new crevices until you run out of knots. The toolbar can start over (R), play
a crevice for you to watch (S), open the map (M), turn off the sound (V) and explain the game (?).
Pearls, the best run and the settings are kept in the browser.

    stet run --watch    # serves it at http://127.0.0.1:8080
    stet test           # the page tests need Chromium
    stet prove
    stet release        # writes the site to site/dist

It's written in Stet, whose pages are experimental. It has only been tried in Chromium.

## The rules

- The body has 64 segments. A knot takes up 8 of them until it slips off over the head, and costs 4
  segments of reach. The body holds 6 knots at most.
- Knots never pass one another. They roll at the crevice's pace, and at twice that along the neck.
- A knot jams in a narrow gap for 1.4 seconds, and the others queue behind it.
- A knot pulls 1 on a ledge, in a jam or piled up against a jammed knot, and 2 on coral.
- The eel bites at a steady beat, and holds on for half a second or less. It can't hold a morsel
  that's out of reach, or while a knot is on an urchin.
- A morsel comes loose only when braced knots supply enough pull while the jaws are holding it.
- A press that comes while the last knot is still on the tail is kept for 0.15 seconds. A new knot
  draws the head back, which hurries off a knot that had almost reached it.
- Par earns three pearls, twice par earns two, and any other clearance earns one.
- On the open reef, each crevice gives its par in knots on top of 5 spares. A crevice with no knot
  wasted wins a spare back, up to 5. The run ends when the last knot slips off with a morsel left.

## What's proved

These hold for every crevice and any timing of presses. The claims are in site/src/rules.

- There are always 64 segments. Exactly 8 are in each knot, and each knot costs 4 of reach.
- The body takes a new knot unless it's full, or the last knot is still on the tail.
- Every knot is on the body, and one that was tied earlier is always a whole knot ahead.
- A knot never rolls backward or skips a gap, and it stays put while its jam lasts. It leaves the
  body only at the head.
- Each knot that's clear of the urchins pulls what the rules above say, so one in open water pulls
  nothing unless it's in a pile.
- A morsel is eaten exactly when the jaws are holding it and the knots' total pull is enough.
- The jaws never hold a morsel that's out of reach, or while a knot is on an urchin. Otherwise every
  bite takes hold, and every grip runs out.
- A round never ties more knots than it was allowed, and the spares change as the rules say. Working
  out the allowance, and counting the knots that were wasted, are only tested.
- Recording a crevice's pearls never lowers them, or changes another crevice's. Working out how many
  were won, and saving them, are only tested.

## What's only tested

- That a hunt rolls its knots at its crevice's pace and through its gaps, that every knot slips off
  in the end, and that the bites keep their beat.
- That the glimmer and the gauges foretell the bite.
- That each of the twelve crevices can be cleared in par, and that none gives in to pressing as fast
  as possible. Some hundreds of the open reef's crevices are cleared in par too. A computer player
  does this, using only chances that last about a tenth of a second or more. No person has tuned the
  difficulty.
- The page: its controls, words, gauges and saving, its fit on a phone, and where the knots, ledges,
  glimmer, rings and dots are drawn.

Nobody has listened to the sound, and no test checks how it sounds. The picture isn't to scale in two
places: a slack neck is drawn shorter than it is, and the body is drawn longer inside a knot.

## The code

- site/src/rules has the game, in whole numbers, with no vars or views. Begin at body.stet,
  rocks.stet and hunt.stet.
- site/src/picture draws it. frame.stet draws a frame, and pose.stet ties the knots into the spine.
- site/src/game.stet has the page's state, and the other files beside it have the views and the sound.

The page uses Stet's look, icons, dialog, tooltips and shortcuts. It leaves out toasts: the word on
each bite has to replace the last one, wait while the game is paused and stay clear of the eel, and
toasts stack up in a corner on their own clock.
