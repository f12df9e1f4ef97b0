@import "stet/look";

@palette { color: #f5c431; gray: cool }

/* The sizes of window that the sheets in src/ ask about. CSS can't name a query, so each use has its
   name in a comment before it. src/sizes.tests checks that every use matches this list.

   tiny      (max-width: 25rem)            a small phone that's held upright
   slim      (width < 30rem)               any phone that's held upright
   not slim  (width >= 30rem)
   snug      (max-width: 36rem)            a small phone that's held sideways
   narrow    (max-width: 44rem)            no room for full-sized buttons beside the gauges
   broad     (min-width: 44rem)            room for a wider dialog
   wide      (min-width: 56rem)            room for the word on a bite in one line
   short     (max-height: 32rem)           any phone that's held sideways
   high      (min-height: 44rem)           room for words above an eel that lies across the window
   upright   (max-aspect-ratio: 20 / 23)   the eel swims upward, by upright_ratio in camera.stet
*/

:root {
  --radius: 0.8rem;
  --font-size: 1rem;
  --font-heading: "Iowan Old Style", "Palatino Linotype", Palatino, Georgia, serif;
  --panel: hsl(215 55% 9% / 0.88);
  --quiet: hsl(200 35% 78%);
  --gold: hsl(46 95% 60%);
  --mint: hsl(140 100% 72%);
  --alarm: hsl(4 100% 76%);
}

body { overflow: hidden; background: hsl(215 55% 9%) }

/* The canvas lies behind all of this. Each panel of a hunt has a cell, and the eel keeps to "room". */
main {
  position: fixed;
  inset: 0;
  display: grid;
  grid-template: "head head" "below below" "room beside" 1fr "foot foot" / minmax(0, 1fr) auto;
  color: white;
  user-select: none;
  -webkit-user-select: none;
  -webkit-tap-highlight-color: transparent;
}

canvas { position: fixed; inset: 0; width: 100%; height: 100%; touch-action: none; cursor: pointer }

h2 { font-family: var(--font-heading) }

button.primary { background: var(--gold); border-color: transparent; color: hsl(20 70% 12%); font-weight: 700 }
button.primary:hover { background: hsl(46 100% 70%) }

@keyframes rise { from { opacity: 0; translate: 0 0.8rem } }

@media (prefers-reduced-motion: reduce) {
  * { animation: none !important }
}
