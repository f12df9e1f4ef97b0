# The Eel's Knot

This is a game of timing on a web page. A moray eel snaps at morsels that are wedged in a reef. You
roll knots up its body, so that they brace against the rocks just as its jaws take hold.

## Your first three pearls

You need Stet 56 and a browser. Run this from the project's top folder:

    stet run --watch

1. Open http://127.0.0.1:8080, and press Space for "Start hunting". The eel swims into First Bite, where
   there's one ledge, a shrimp and a fish. If you've played before, press M and choose it on the map.
2. A ring of light slides down the eel toward its tail. After about two seconds it crosses the ledge and
   turns green. Press Space while it's green.
3. A knot starts at the tail. A "+1" ring appears on the ledge, the dot over the shrimp lights up, and
   "Pull at the bite" is a green "1 of 1".
4. The ring round the shrimp fills, and the jaws close with your knot on the ledge. The page says "Snap!
   The shrimp came loose."
5. About two seconds later the light is green again, so press Space once more. The page soon says "Gulp!
   The fish came loose."
6. A card shows three pearls, with "Picked clean!" and "You tied 2 knots, and kept to par." Space takes
   you on to the next place.

| Key | What it does |
|-|-|
| Space | It ties a knot. So does a click or a tap on the picture, or on the Tie a knot button. |
| F | It flicks the newest knot forward, if you were a little late. So does the Flick button. |
| R | It starts over. |
| S | It has the computer play this place for you to watch, which the toolbar calls "Show me". |
| M | It opens the map. |
| V | It turns the sound off or on. |
| ? | It explains the game, and has a switch that hides the sliding light. |

## The rules

A **crevice** is one place in the reef, with its rocks and its morsels, and a **hunt** is one try at a
crevice. A **press** is Space, a click or a tap that asks for a knot.

### The body and its knots

- The body has 64 segments. A knot takes up 8 of them until it slips off over the head, and the body
  holds 6 knots at most. Each knot costs 4 segments of **reach**, which is how far the jaws can stretch.
- Knots never pass one another. They roll at the crevice's pace, and at twice that along the **neck**,
  which is the part of the body beyond the rocks, from 35 segments on.
- A knot jams in a narrow gap for 1.4 seconds, and the others queue behind it.
- A press that comes while the last knot is still on the tail, or the body is full, is **kept** for 0.15
  seconds. A new knot draws the head back, which hurries off a knot that had almost reached it.
- A crevice may have a **tide**. It floods for the hunt's first 2 seconds, ebbs for 2, and so on, whatever
  the bites and meals do. The pace is 4 segments a second faster in the flood and 4 slower in the ebb,
  and the neck doubles the result. Jams and bites keep their times. A sign says "flood" or "ebb", with a
  bar that runs down to the turn.

### Bites

- The eel bites at a steady beat, and holds on for half a second or less. That time is the **grip**.
- The jaws **fall short** of a morsel that's out of reach, and **flinch** while a knot is on an urchin.
  Either way, they can't hold it.
- A knot is **braced** on a ledge, in a jam or piled up against a jammed knot, where it pulls 1, and on
  coral, where it pulls 2. A morsel comes loose only when braced knots supply enough pull while the jaws
  are holding it.
- A meal starts the beat again after 0.6 seconds of swallowing, and the whole game slows to a third for
  0.3 seconds as it comes loose.
- A clam takes two good bites in a row, and counts as one meal. The first only **cracks** it. The jaws let
  go at once, the beat carries on with no swallowing or slow motion, and nothing is scored. If the very
  next bite fails in any way, even through a press, the clam shuts then, and takes two bites again.

### Flicks

- A **flick** moves the newest knot 5 segments toward the head, at once and in any tide, and it then rolls
  on as usual. Each knot gets one flick, which counts for nothing in any score.
- A flicked knot jams in a gap on its way, and skips any other rock, so only where it lands counts. It
  also stops against the knot ahead, which uses up its flick even if the two were touching already.
- A flick works during a grip too, so it can win that bite, crack a clam, lose a brace or make the jaws
  flinch. It never ties a knot, though it can make room for a press that's being kept.
- A flick does nothing if the body has no knot, or the newest is jammed, on the neck or already flicked.
  Nor does it on the title, in "Show me", behind a dialog or once the last morsel is eaten. The button is
  then disabled, a click on it ties no knot, and the try is neither used up nor kept.

### The guides

The **guides** are the marks and gauges that foretell a bite. They allow for the tide's turns and for each
flick as soon as it's made, and assume that no more knots are tied or flicked. A kept press counts once
its knot is tied.

- The **glimmer** is the light that slides down the eel. It's where a knot that's tied now will be as the
  jaws next close. It's white if that knot would touch nothing, during a grip, and while the body has no
  room for a knot. Otherwise it's green if the jaws would take hold with that knot tied, and red if they'd
  fall short or flinch as they close, whichever knot is to blame. It goes out when no knots are left, and
  a cloud of ink hides it.
- The dashed **rings** show where the knots will be, and the **pull gauge** what they'll pull. The **dots**
  over a morsel are the pull that it takes, and are lit for as much as the knots supply.
- Those three show the moment that decides the bite. That's the moment that frees the morsel or cracks the
  clam, if one does. Otherwise it's the moment that the jaws fall short or flinch, if they do. Otherwise
  it's the grip's earliest moment of most pull. During a grip, they look at what's left of it.
- The pull gauge is green exactly when that bite will win the morsel or crack the clam. When the jaws will
  fall short or flinch, the gauge and any lit dots are red, and the gauge adds "short" or "ouch". If both
  are so, it says "short".
- For a crack, the gauge adds "crack", and also gives the following bite, as in "then 1 of 2", with the
  same colors and warnings. On a small screen, that takes the place of the gauge's name.
- The **reach gauge** says how many more knots the jaws could bear, and a red arc shows where they'll stop
  short. Both show the moment that the jaws close, or the present during a grip.

### Pearls and the open reef

- There are eighteen crevices. The last six are the Tide Race, which has the tides and the clams.
- A crevice's **par** is the knots that it takes with none wasted. Par earns three pearls, twice par earns
  two, and any other clearance earns one. "Show me" never flicks, so par never needs a flick.
- After them comes the **open reef**, which makes new crevices without end. A **run** there begins with 5
  **spares**, and each crevice gives its par in knots on top of those. A crevice with no knot wasted wins a
  spare back, up to 5. The run ends when its last knot slips off with a morsel left.
- A run begins with ledges. It may have coral from its second crevice, a gap from its third, an urchin from
  its fourth, ink from its seventh, a tide from its ninth and a clam from its eleventh. Its crevices look
  like the first twelve.
- There, a clam is the first of a crevice's two morsels, and par pays for both of its bites. A tide or a
  clam makes the wait between bites a little longer. A crevice with a rock beyond a gap has no tide, since
  a turn during the jam could leave too brief a chance at that rock.
- Once a run has eaten, and until it's over, Start over and any choice on the map first ask "End this run?",
  with its count of morsels. The game waits, and the shortcuts do nothing. "Keep hunting", which has the
  focus, or Escape goes back to the run just as it was. "End the run" does what was chosen. Nothing asks at
  other times.
- A run's end shows "Out of knots". Behind that card the eel lets go and sways, but makes no bites and no
  sound of them, and no ring counts to a bite. A cracked clam stays as it is, unless the eel was holding
  it, when it shuts in silence.
- Pearls, the best run's count and the settings are kept in the browser. A run isn't, so a reload ends it
  without asking.

### Keys, clicks and taps

- In a hunt, Space ties a knot wherever the focus is, and Enter presses the focused button. A key that's
  held down ties or flicks once.
- One click or tap does one thing. The picture, Tie a knot and Flick act as it goes down, and it then
  presses no button that has appeared under the finger.
- When a click or a tap closes a dialog, another that begins within half a second and 30 pixels of it does
  nothing, and isn't kept. Keys, and clicks elsewhere, work at once. Quick taps in a hunt all count.
- For the first second of "Out of knots", Space and Enter do nothing, and aren't kept for later, even if
  they're held down. A click on its buttons works at once, and so do the other shortcuts.

### The window

- In any window of at least 320 by 480 or 480 by 320, by touch or mouse, no words or panel of the hunt cover
  an uneaten morsel, its ring, its dots or other words. The picture moves and shrinks as far as that takes,
  with the whole eel and its rocks in view. Dialogs and results may cover it.
- A few words say how each bite went. They take the place of the crevice's hint, unless the window is at
  least 896 by 704 and wider than it's tall, where they go above the eel. The toolbar has tips, except on
  a touch screen.
- If the browser resets its graphics, the whole picture comes back with them, and the hunt is untouched.
- With forced colors, light or dark, a pearl that's won is filled in and one that isn't is a ring. The Sound
  button, the tide's bar and the reach gauge's segments take the theme's colors too.

## Limits

- Stet's pages are experimental, and this one has only been tried in Chromium.
- The letter keys need a Latin layout.
- The words over the rings are tiny on a small phone.
- The picture isn't to scale in two places: a slack neck is drawn shorter than it is, and the body is drawn
  longer inside a knot. A flicked knot counts in its new place at once, but takes 0.16 seconds to dart there.
- No person has tuned the difficulty, and nobody has listened to the sound.

## What's proved

These hold for every crevice and any timing of presses and flicks. The claims are in site/src/rules.

- **The body.** It always has 64 segments, with exactly 8 in each knot, and knots never pass one another.
  They're tied, roll, jam and are flicked just as the rules say, in any tide. No knot is flicked twice, and
  every knot slips off in the end.
- **The jaws.** A clam comes loose exactly when two bites in a row hold it with enough pull from braced
  knots, and any other morsel when one does. The jaws never hold a morsel that's out of reach, or while a
  knot is on an urchin, and otherwise every bite takes hold. Only a meal or a run's end breaks the beat, and
  nothing moves the tide's turns.
- **The guides.** The rings, the pull gauge and the dots are given the moment that decides the bite, just as
  it will be, and the right ending for that bite and for the one after a crack. The reach gauge is given
  just what the jaws will find. A press on a green or red glimmer ties a knot that lands just there, and the
  jaws take hold exactly if it was green.
- **Presses.** Until the last morsel is eaten, a player's press ties a knot at once if there's room and one
  is left, and with no room it's kept. It ties one knot at most, and none is tied for a player who hasn't
  pressed. No knot is flicked while the computer plays.
- **The score.** Pearls and spares follow the rules, and recording a result never lowers an earlier one. The
  crevices come in order, and the open reef has no tide or clam before its time. Each crevice there allows
  its par plus the spares and no more. A run is over exactly when the rules say, and stays over, with the
  eel at rest.

The proofs have these gaps:

- The page is only tested. That covers which keys and clicks count, what's drawn and in what words and
  colors, and what's saved.
- The jaws, clams, beat and tide are proved for a hunt that's given its presses, flicks and hundredths of a
  second directly. That playing in real time does just the same is only tested.
- The guides are proved right only if no knot is tied or flicked afterward. A kept press can still tie one,
  so a green gauge can fail though the player does nothing more.
- A claim says nothing about a call that panics. In a file that says `must only panic explicitly`, no index
  or sum can, unless a count overflows. In the other files, they're checked as the game runs.

Two things are checked as the game runs. A crevice is refused if its grip, its pace, a rock or a morsel is
out of range. Saved progress is ignored if it can't be read, or has an impossible number of pearls.

## What's only tested

- **Real time.** The game keeps time at any frame rate, and keeps a press for just 0.15 seconds. It's
  compared with a plain hunt, on generated presses, flicks and frames.
- **Two promises of the guides.** A later press doesn't move where the glimmer said that a knot would land
  among the rocks. Between grips, the jaws still reach with a knot that there was said to be room for.
- **That par is fair.** A computer player clears all eighteen crevices in par, and some hundreds of the open
  reef's, with no flicks and only chances that last about a tenth of a second or more. None of the eighteen
  gives in to pressing as fast as possible. In the Tide Race, still with no flicks, each of that player's
  presses can be 0.06 seconds out, taking every green misses par wherever there's a clam, and no presses
  leave a crevice impossible.
- **That play stays the same.** Play with no flicks in all eighteen crevices, and a run's first eight
  crevices, are compared with fingerprints of recorded play. Old saved progress is read back.
- **The open reef.** Tests cover how often each kind of rock, ink, tides and clams come, and how it gets
  harder.
- **The page.** Tests play the example above, and cover the controls, words, gauges, dialogs, saving and
  picture, a graphics reset and forced colors. The fit is tried for every crevice in the two smallest
  windows and in some others, with a mouse and an emulated touch screen, at the usual size of text.
- **The sound.** Tests cover when it's played, but of its notes only that a crack, a shutting and a flick
  each have their own.

The words over the rings, and the streaks in a tide, have only been checked by eye.

## The code

    stet test --scripts    # the page tests need Chromium, and the scripts Python 3.10 too
    stet prove
    stet release           # writes the site to site/dist

- site/src/rules has the game, in whole numbers, with no vars or views. Begin at body.stet, rocks.stet and
  hunt.stet, and then round.stet, which plays a hunt in real time. The guides come from closing.stet,
  verdict.stet and glimmer.stet, and the top of each says what it's for.
- site/src/picture draws it. frame.stet draws a frame, and pose.stet ties the knots into the spine.
- site/src/game.stet has the page's state, and the files beside it have the views and the sound. input.stet
  lists every guard on keys and clicks.
- site/style.css lays the page out as a grid, and names the sizes of window that the other sheets ask about.
  A new panel needs a cell there, since the camera fits the eel and the morsels into the one that's left free.
- The tests' shared helpers are in rules/playing.tests, player.tests, listener.tests and fit_checks.tests.
  site/test has scripts for what Stet's page tests can't do, such as resetting the graphics.

The page uses Stet's look, icons, dialog, tooltips and shortcuts. It leaves out toasts: the word on each bite
has to replace the last one, wait while the game is paused and stay clear of the eel, and toasts stack up in
a corner on their own clock.
