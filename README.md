# The Eel's Knot

A game of timing on a 2D canvas. A moray snaps at morsels that are wedged in a reef, and you roll
knots up its body so that they brace against the rocks just as its jaws get a grip.

**Press Space, click or tap** to start a knot at the tail. A glimmer slides down the eel, and shows
where a knot that's tied now will be at the next bite, so press while it's green. Red means that the
jaws wouldn't take hold. The dots over a morsel are the pull that it takes.

**Press F, or the Flick button,** if you were a little late. It sends the newest knot 5 segments
toward the head, once for each knot, and costs nothing.

There are eighteen crevices, each with three pearls to win for thrift with knots. The last six are in
the Tide Race, where tides change the knots' pace and clams take two bites. After them comes the
open reef, which makes new crevices until you run out of knots. The toolbar can start over (R), play
a crevice for you to watch (S), open the map (M), turn off the sound (V) and explain the game (?).
In a hunt, Space ties a knot wherever the focus is, and Enter presses the focused button. Pearls, the
best run and the settings are kept in the browser.

    stet run --watch       # serves it at http://127.0.0.1:8080
    stet test --scripts    # the page tests need Chromium, and the scripts Python 3.10 too
    stet prove
    stet release           # writes the site to site/dist

It's written in Stet, whose pages are experimental. It has only been tried in Chromium.

## The rules

- The body has 64 segments. A knot takes up 8 of them until it slips off over the head, and costs 4
  segments of reach. The body holds 6 knots at most.
- Knots never pass one another. They roll at the crevice's pace, and at twice that along the neck.
- A crevice may have a tide. It floods for the hunt's first 2 seconds, ebbs for 2, and so on, whatever
  the bites and meals do. The pace is 4 segments a second faster in the flood and 4 slower in the ebb,
  and the neck doubles the result. Jams and bites keep their times. A sign says "flood" or "ebb", with
  a bar that runs down to the turn. Every guide allows for the turns that come before its moment.
- A knot jams in a narrow gap for 1.4 seconds, and the others queue behind it.
- A knot pulls 1 on a ledge, in a jam or piled up against a jammed knot, and 2 on coral.
- The eel bites at a steady beat, and holds on for half a second or less. It can't hold a morsel
  that's out of reach, or while a knot is on an urchin.
- A meal starts the beat again after 0.6 seconds of swallowing, and the whole game slows to a third
  for 0.3 seconds as it comes loose.
- A morsel comes loose only when braced knots supply enough pull while the jaws are holding it.
- A bite that would free any other morsel only cracks a shut clam. The jaws let go at once, and the
  beat carries on with no swallowing or slow motion. A crack counts for nothing in a score.
- If the very next bite would free any other morsel, the clam comes loose, as one meal. If that bite
  fails in any way, even through a press, the clam shuts then, and takes two bites again.
- A press that comes while the last knot is still on the tail, or the body is full, is kept for 0.15
  seconds. A new knot draws the head back, which hurries off a knot that had almost reached it.
- A flick moves the newest knot 5 segments toward the head, at once and in any tide, and it then rolls
  on as usual. Each knot gets one flick, which counts for nothing in par, pearls or spares.
- A flicked knot stops in a gap on its way, and jams as usual. It skips any other rock, so only where
  it lands counts. It also stops against the knot ahead, since knots never pass one another. That uses
  up its flick, even if the two were touching already.
- A flick works during a grip too, so it can win that bite, crack a clam, lose a brace or make the
  jaws flinch. It never ties a knot, though it can make room for a press that's being kept.
- A flick does nothing if the body has no knot, or the newest is jammed, on the neck or already
  flicked. Nor does it on the title, in "Show me", behind a dialog or once the last morsel is eaten.
  The button is then disabled, a click on it ties no knot, and the try is neither used up nor kept.
  Holding F down flicks once.
- Every guide allows for a flick as soon as it's made, and assumes that no more follow. "Show me" never
  flicks, so par never needs one.
- The rings, the pull gauge and the dots show the moment that decides the bite, if no more knots are
  tied. That's the moment that frees the morsel or cracks the clam, if one does. Otherwise it's the
  moment that the jaws fall short or flinch at an urchin, if they do. Otherwise it's the grip's moment
  of most pull, the earliest on a tie. During a grip, they look at what's left of it. A kept press
  counts once its knot is tied.
- The pull gauge is green exactly when the bite that it shows will win the morsel or crack the clam.
  When the jaws will fall short or flinch, the gauge and any lit dots are red, and the gauge adds
  "short" or "ouch". If both are so, it says "short".
- For a crack, the gauge adds "crack", and also gives the following bite, as in "then 1 of 2", with
  the same colors and warnings. On a small screen, that takes the place of the gauge's name. The
  glimmer is for the next bite alone.
- The reach gauge and its red arc show the moment that the jaws close, or the present during a grip.
- The glimmer is where a knot that's tied now will be as the jaws close, and is white if that
  knot would be loose. Otherwise it's green if the jaws would take hold with that knot tied, and red
  if they'd fall short or flinch as they close, whichever knot is to blame.
- The glimmer is white during a grip, and while the body has no room for a knot. It goes out when
  there are no knots left.
- Par earns three pearls, twice par earns two, and any other clearance earns one.
- On the open reef, each crevice gives its par in knots on top of 5 spares. A crevice with no knot
  wasted wins a spare back, up to 5. The run ends when the last knot slips off with a morsel left.
- Once a run has eaten a morsel, and until it's over, Start over and any choice on the map first ask
  "End this run?", with its count of morsels. The game waits, and the shortcuts do nothing. "Keep
  hunting", which has the focus, or Escape goes back to the run just as it was. "End the run" does
  what was chosen. Nothing asks at other times.
- In any window of at least 320 by 480 or 480 by 320, by touch or mouse, no words or panel of the hunt
  cover an uneaten morsel, its ring, its dots or other words. The picture moves and shrinks as far as
  that takes, with the whole eel and its rocks in view. Dialogs and results may cover it.
- The word on a bite takes the hint's place, unless the window is at least 896 by 704 and wider than
  it's tall. There it goes above the eel. The toolbar has tips, except on a touch screen.
- If the browser resets its graphics, the whole picture comes back with them, and the hunt is untouched.
- With forced colors, light or dark, a pearl that's won is filled in and one that isn't is a ring. The
  Sound button, the tide's bar and the reach gauge's segments take the theme's colors too.
- One click or tap does one thing. The picture, Tie a knot and Flick act as it goes down, and it then
  presses no button that has appeared under the finger.
- When a click or a tap closes a dialog, another that begins within half a second and 30 pixels of it
  does nothing, and isn't kept. Keys, and clicks elsewhere, work at once. Quick taps in a hunt all count.
- For the first second of "Out of knots", Space and Enter do nothing, and aren't kept for later, even
  if they're held down. A click on its buttons works at once, and so do the other shortcuts.
- Behind that card the eel rests. It lets go and sways, but makes no bites and no sound of them, and
  no ring counts to a bite. A cracked clam stays as it is, unless the eel was holding it, when it
  shuts in silence.
- A run isn't saved, so a reload ends it without asking. Only the best count is kept.
- The open reef begins with ledges. It may have coral from its second crevice, a gap from its third,
  an urchin from its fourth, ink from its seventh, a tide from its ninth and a clam from its eleventh.
  It keeps to the looks of the first three waters.
- There, a clam is the first of a crevice's two morsels, and par pays for both of its bites. A tide or
  a clam makes the lull a little longer. A crevice with a rock beyond a gap has no tide, since a turn
  during the jam could leave too brief a chance at that rock.

## What's proved

These hold for every crevice and any timing of presses and flicks. A hunt is one try at a crevice, and
a tick is a hundredth of a second. The claims are in site/src/rules, and they share three gaps:

- The page is only tested. That covers which keys and clicks count as a press or a flick, what's drawn
  and in what words and colors, and what's saved.
- The jaws, clams, beat and tide are proved for a hunt that's given its ticks, presses and flicks
  directly. That playing in real time (round.stet) does just the same to them is only tested.
- The guides are proved right only if no knot is tied or flicked afterward. An early press that's being
  kept can still tie one, so a green gauge can fail though the player does nothing more.

The body

- There are always 64 segments. Exactly 8 are in each knot, and they lie together where it has
  rolled to, in the order of the knots. Each knot costs 4 of reach.
- The body takes a new knot unless it's full, or the last knot is still on the tail. A press never
  disturbs a knot that's still short of the neck.
- Every knot is on the body, and one that was tied earlier is always a whole knot ahead.
- In each tick of a hunt, a free knot rolls at just the crevice's pace, with 4 more in a flood and 4
  less in an ebb, or twice that along the neck. It stops short only at a gap, the knot ahead or the
  snout, and leaves the body only at the head.
- A hunt begins with a whole flood, and its tide turns every 2 seconds, whatever the presses, bites
  and meals do. The sign is given the tide that the knots roll in, and the exact time until it turns.
- A knot jams in each of the crevice's gaps and nowhere else, and stays put for 1.4 seconds.
- The body never locks up: in every tick, the first knot moves, works off its jam or slips off. Every
  knot slips off in the end, whatever is pressed or flicked meanwhile.

The flick

- Until the last morsel is eaten, a player's flick is made at once, unless the body has no knot or the
  newest is jammed, on the neck or already flicked. Any other try changes nothing.
- It moves the newest knot 5 segments, and no other. That stops short only at the knot ahead or in the
  first gap on its way, where it jams for 1.4 seconds.
- No knot is flicked twice, and a flick leaves the beat and the tide as they were.
- A flick itself never ties a knot or costs one. But it can make room for a press that's being kept,
  and so let in a knot that would have been refused.
- A flick ends a grip exactly when its knot lands on an urchin, and only then shuts a cracked clam.
- No knot is ever flicked while the computer plays.

The jaws

- Each knot that's clear of the urchins pulls what the rules above say, so one in open water pulls
  nothing unless it's in a pile.
- A morsel is eaten exactly when the jaws are holding it and the knots' total pull is enough, unless
  it's a shut clam. That cracks instead, and the jaws let go.
- A clam comes loose exactly when two bites in a row each hold it with enough pull, and counts as one
  meal. It stays cracked until the next bite ends, and shuts then if that fails, even through a press
  or a flick.
- The jaws never hold a morsel that's out of reach, or while a knot is on an urchin. Otherwise every
  bite takes hold, and its grip lasts its whole time unless the morsel comes loose, a clam cracks or
  the run ends, whatever is pressed. The jaws always let go before the next bite.
- The bites keep their beat, through failed bites, cracks, presses and flicks. Until a run is over,
  only a meal starts it again.

The guides

- The rings, the pull gauge and the dots are given the moment that decides the bite, as the rules above
  define it. Each knot's place and brace, and their pull, are just as they will be then.
- In any tide, a bite is called good exactly when it will win the morsel or crack the clam. It's called
  short exactly when the jaws will fall short, and otherwise a flinch exactly when they'll flinch.
- The following bite is foretold exactly when this one will crack a clam. It's called good exactly when
  it will win, and the gauge is given the same answer once the clam has cracked.
- The reach gauge is given just what the jaws find: now during a grip, and otherwise as they next close.
  If they find enough pull and reach, and no urchin, that bite wins the morsel or cracks a shut clam.
- If there's said to be room for a knot during a grip, the jaws still reach with that knot. Between
  grips, that's only tested.
- Between grips, while a knot can be tied, the glimmer is where one that's tied now will be at the bite.
- Whenever a player's glimmer is green or red, a press ties a knot, and the next bite finds it just
  there. On green, the knot is braced and the jaws take hold. On red, they don't take hold.

The knots and the score

- Until the last morsel is eaten, a player's press ties a knot at once if there's room and one is
  left. With no room, it's kept and tried again up to 15 times. That this takes 0.15 seconds is only
  tested.
- A press ties one knot at most, and none is tied for a player who hasn't pressed.
- Only the open reef limits the knots. A crevice there allows its par plus the spares and no more,
  and the spares change as the rules say. That its par is fair is only tested.
- A run is over exactly when its last knot has slipped off with a morsel left, and it stays over.
  From then on the jaws are open, no bite draws nearer, and the picture and the sound are told of none.
- A run counts as having something to lose exactly when it has eaten and isn't over. That the page
  then asks before it ends the run is only tested.
- The eighteen crevices come in order, and lead to the open reef with 5 spares. That has no tide
  before its ninth crevice, and no clam before its eleventh.
- A number of knots earns the pearls that the rules say. Recording them never lowers a crevice's
  pearls or changes another's, and recording a run never lowers the best.

A claim says nothing about a call that panics. No index or sum in body.stet, tide.stet, hunt.stet,
round.stet, closing.stet or verdict.stet can panic, unless a count overflows. In the other files,
they're checked as the game runs.

## What's checked as it runs

- A crevice is refused as it's made if its grip is over half a second or as long as its lull, or if
  a rock, a morsel or its pace in a tide is out of range.
- Saved progress is ignored if it can't be read, or gives a crevice an impossible number of pearls.

## What's only tested

- That a later press doesn't move where the glimmer said that a knot would land among the rocks.
- That a round runs 100 ticks a second at any frame rate, and keeps a press for just 0.15 seconds.
  It's compared with a plain hunt, on generated presses, flicks and frames.
- The word on each bite, and the cues that the picture and the sound react to. The game is silent
  while the sound is off, and behind the title.
- That each of the eighteen crevices can be cleared in par, and that none gives in to pressing as fast
  as possible. Some hundreds of the open reef's crevices are cleared in par too. A computer player
  does this, using only chances that last about a tenth of a second or more. No person has tuned the
  difficulty.
- That in the Tide Race, each of that player's presses can be 0.06 seconds out, and that taking every
  green misses par in crevices 14 to 18. Each morsel there can be won wherever in the tide its bites
  come, if need be by waiting, so no presses leave a crevice impossible.
- That the first twelve crevices play, and a run's first eight are made, as they were before the Tide
  Race. They're compared with a record of that, and old saved progress is read back.
- That with no flicks, all eighteen crevices play as they did before there were flicks. They're compared
  with a record of that too. What's said above of par and of taking every green is for play with no
  flicks.
- The F key and the Flick button: when they work, that a held key flicks once, that a click on the
  disabled button ties no knot, and the knot's dart forward.
- What the open reef is made of: how often coral, gaps, urchins, ink, tides and clams come in, how it
  gets harder, and its par.
- The page: its controls, words, gauges, tide sign, pauses and saving, and where the knots, rocks,
  clams, weeds, glimmer, rings and dots are drawn, and in what color. A click never takes Space from
  a card's main button. The words over the rings, and the streaks in a tide, have only been checked
  by eye.
- That one click or tap does one thing, and that a double click on a dialog does no more than a single one.
- That nothing covers the eel, a morsel or other words. Every crevice and the open reef is tried in the
  two smallest windows and in some of drawn sizes, with a mouse and an emulated touch screen, at the
  browser's usual size of text. The camera alone is tried in thousands of windows.
- That the picture comes back after a graphics reset, and that every icon and mark shows in forced colors.
- That no key, button or choice on the map ends a run unasked, and that "Out of knots" ignores Space
  and Enter for its first second.

Nobody has listened to the sound, and the only test of its notes is that a crack, a shutting and a
flick each have their own. The picture isn't to scale in two places: a slack neck is drawn shorter
than it is, and the body is drawn longer inside a knot. A flicked knot counts in its new place at
once, but takes 0.16 seconds to dart there in the picture.

## The code

- site/src/rules has the game, in whole numbers, with no vars or views. Begin at body.stet,
  rocks.stet and hunt.stet.
- site/src/picture draws it. frame.stet draws a frame, and pose.stet ties the knots into the spine.
- site/src/game.stet has the page's state, and the other files beside it have the views and the sound.
  clicks.stet hears every click first, and drops those that weren't meant.
- site/style.css lays the page out as a grid. A new panel needs a cell there, since the camera fits the
  eel and the morsels into the one that's left free.
- site/test has scripts for what Stet's page tests can't do: reset the graphics, and force colors.

The page uses Stet's look, icons, dialog, tooltips and shortcuts. It leaves out toasts: the word on
each bite has to replace the last one, wait while the game is paused and stay clear of the eel, and
toasts stack up in a corner on their own clock.
