header { position: relative; grid-area: head; margin: 0.8rem 0.8rem 0; display: flex; align-items: start; gap: 0.5rem; pointer-events: none }
hgroup, nav { border-radius: 1rem; background: var(--panel) }
hgroup { min-width: 0; padding: 0.5rem 1rem; white-space: nowrap }
hgroup p { margin: 0; font-size: 0.8rem; color: var(--quiet) }
h1 { margin: 0; font-size: 1.5rem; line-height: 1.25; color: var(--gold) }
nav { display: flex; margin-left: auto; padding: 0.25rem; pointer-events: auto }
button { width: 2.6rem; height: 2.6rem; color: white }
button[aria-pressed]:not(:hover) { background: none }
button :global(svg) { width: 1.25rem; height: 1.25rem }

/* A line under the toolbar is kept free for its tips. A touch screen has none to spare, and no tips. */
nav { margin-bottom: 2.25rem }
@media (pointer: coarse) {
  nav { margin-bottom: 0 }
  :global([role=tooltip]) { display: none }
}

@media /* narrow */ (max-width: 44rem), /* short */ (max-height: 32rem) {
  header { margin: 0.4rem 0.4rem 0; gap: 0.3rem }
  hgroup { padding: 0.3rem 0.7rem }
  hgroup p, h1 { overflow: hidden; text-overflow: ellipsis; white-space: nowrap }
  hgroup p { font-size: 0.7rem }
  h1 { font-size: 1.05rem }
  button { width: 2.2rem; min-width: 0; height: 2.4rem }
}

/* A small phone's buttons give up some width, so that both lines of words fit beside them. */
@media /* tiny */ (max-width: 25rem) {
  header { margin: 0.25rem 0.25rem 0; gap: 0.2rem }
  hgroup { padding-inline: 0.5rem }
  nav { padding-inline: 0.15rem }
  h1 { font-size: 1rem }
  button { width: 8.75vw }
}

/* Stet's look keeps forced colors off a pressed button. Sound needs them, and its icon says if it's on. */
@media (forced-colors: active) {
  button[aria-pressed] { forced-color-adjust: auto }
}
