footer {
  position: relative;
  grid-area: foot;
  display: grid;
  grid-template-columns: minmax(0, 40rem) auto;
  justify-content: center;
  align-items: center;
  gap: 0.5rem 2rem;
  padding: 1.5rem 1rem max(0.9rem, env(safe-area-inset-bottom));
  background: linear-gradient(transparent, var(--panel) 1.6rem);
  pointer-events: none;
}

/* The word on a bite takes the hint's place. The hint keeps its size, so that the picture stays still. */
.hint, .report { grid-area: 1 / 1 / 2 / -1; margin: 0; text-align: center; font-size: 1.05rem; text-wrap: balance }
.report span { display: block; font-weight: 700; animation: appear 0.25s ease-out }
.report:has(span) + .hint { visibility: hidden }

@keyframes appear { from { opacity: 0 } }

/* Here the word on a bite may take two lines, where a short hint takes one. */
@media /* slim */ (width < 30rem) {
  .hint { min-height: 2lh; align-content: center }
}

/* A large window has a line to spare above the eel, so there the hint stays. */
@media /* wide */ (min-width: 56rem) and /* high */ (min-height: 44rem) and (orientation: landscape) {
  :global(main):has(.report) { grid-template-rows: calc(17% + 3.5rem) auto 1fr auto }
  .report { position: fixed; inset: 17% 1rem auto; font-size: 1.15rem }
  .report span { display: inline-block; padding: 0.5rem 1.2rem; border-radius: 1.4rem; background: var(--panel); animation-name: rise }
  .report:has(span) + .hint { visibility: visible }
}

dl { display: flex; gap: 2rem; margin: 0 }
dt { font-size: 0.8rem; line-height: 1.2rem; color: var(--quiet); white-space: nowrap }
dd { height: 1.8rem; margin: 0; font-size: 1.4rem; font-weight: 700; line-height: 1.8rem; white-space: nowrap; font-variant-numeric: tabular-nums }
dd small { font-size: 0.9rem; font-weight: 500; color: var(--quiet) }
#pull span { font-size: 0.9rem }

/* Where there's a clam, a line is kept for the following bite, so that nothing jumps as it comes and goes. */
.two-bites { min-height: 4.2rem }
#then { height: 1.2rem; font-size: 0.9rem; line-height: 1.2rem }
#then small { font-size: inherit }

/* A small screen has no line to spare, so the pull gauge's name makes way for the following bite. */
@media /* narrow */ (max-width: 44rem), /* short */ (max-height: 32rem) {
  .two-bites { min-height: 0 }
  .two-bites:has(#then) dt { height: 0; overflow: hidden }
}

.reach { flex: 1; min-width: 0 }
.reach dt { display: flex; justify-content: space-between; gap: 0.5rem }
#reach { font-weight: 700 }
#reach:not(.bad) { color: white }

.segments { display: flex; align-items: center; gap: 1px; height: 1.8rem }
.segments i { flex: 1; height: 0.45rem; border-radius: 2px; background: hsl(46 45% 48%) }
.segments .knotted { height: 1.25rem; background: var(--gold) }
.segments .odd { background: hsl(28 95% 60%) }

.good { color: var(--mint) }
.bad { color: var(--alarm) }

.buttons { display: grid; grid-template-columns: 3fr 2fr }
button { width: 100%; pointer-events: auto; touch-action: none; height: 2.9rem; padding-inline: 1.6rem; font-size: 1.05rem }

#flick:enabled { box-shadow: inset 0 0 0 2px var(--gold); color: var(--gold) }
#flick { font-weight: 700 }

/* A disabled button sends no event to prevent, so a click on it would take the focus from a result. */
button:disabled { pointer-events: none }

/* That click would go through to the canvas and tie a knot, so this catches one that's meant for Flick.
   input.stet lists the other guards on input. */
.shield { display: grid; padding-left: 0.5rem; pointer-events: auto; touch-action: none }

/* The footer packs itself tighter in these three steps, and a later one overrides an earlier.
   First, a narrow window puts the buttons under the gauges. */
@media /* narrow */ (max-width: 44rem) {
  footer { grid-template-columns: minmax(0, 1fr); gap: 0.4rem }
  dl { gap: 1rem }
  .hint, .report { font-size: 0.92rem }
  .segments { gap: 0 }
  .segments i { border-radius: 0 }
}

/* Next, a short window makes everything lower. */
@media /* short */ (max-height: 32rem) {
  footer { gap: 0 1.5rem; padding-block: 0.9rem 0.3rem; background: linear-gradient(transparent, var(--panel) 1.2rem) }
  .hint, .report { font-size: 0.85rem }
  dd, .segments { height: 1.3rem; font-size: 1.05rem; line-height: 1.3rem }
  button { height: 2.1rem }

  /* If they can fit, the buttons go back beside the gauges, which leaves the picture more room. */
  @media /* not slim */ (width >= 30rem) and /* narrow */ (max-width: 44rem) {
    footer { grid-template-columns: minmax(0, 1fr) 31%; column-gap: 0.6rem }
    button { padding-inline: 0; font-size: 0.9rem }
    .shield { padding-left: 0.3rem }
  }
}

/* Last, a small phone has room for what the reach gauge says, but not for its name as well. */
@media /* tiny */ (max-width: 25rem),
  /* short */ (max-height: 32rem) and /* not slim */ (width >= 30rem) and /* snug */ (max-width: 36rem) {
  footer { padding-inline: 0.5rem }
  dl { gap: 0.6rem }
  #then { font-size: 0.75rem }
  .reach dt { gap: 0 }
  .reach .name { width: 0; overflow: hidden }
  #reach { flex: 1 }
}

@media (forced-colors: active) {
  footer { background: Canvas }
  .segments :is(i, .knotted) { background: CanvasText }
}
