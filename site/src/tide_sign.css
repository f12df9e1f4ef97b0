#tide {
  position: relative;
  grid-area: head;
  align-self: start;
  display: grid;
  grid-template-columns: auto minmax(0, 1fr);
  align-items: center;
  gap: 0.2rem 0;
  width: 5.6em;
  margin: 0.8rem auto 0;
  padding: 0.35em 0.5em 0.6em;
  border-radius: 0.8em;
  background: var(--panel);
  color: var(--tide);
  font-size: 1.15rem;
  font-weight: 700;
  text-align: center;
  pointer-events: none;
}

.tide-flood { --tide: hsl(190 100% 76%) }
.tide-ebb { --tide: hsl(36 90% 78%) }

#tide :global(svg) { width: 1.1em; height: 1.1em }
.tide-ebb :global(svg) { scale: -1 }

progress { grid-column: 1 / -1; width: 100%; height: 0.35em }
progress::-webkit-progress-value { background: var(--tide); transition: none }
progress::-moz-progress-bar { background: var(--tide) }

@media /* narrow */ (max-width: 44rem), /* short */ (max-height: 32rem) {
  #tide { margin-top: 0.4rem; font-size: 0.8rem }
}

/* In an upright picture the flood runs upward. */
@media /* upright */ (max-aspect-ratio: 20 / 23) {
  #tide :global(svg) { rotate: -90deg }
}

/* A narrow header has no room for the sign, so it goes above the eel, or beside one that's upright. */
@media /* slim */ (width < 30rem) {
  #tide { grid-area: below; margin: 0.4rem }
}

@media /* slim */ (width < 30rem) and /* upright */ (max-aspect-ratio: 20 / 23) {
  #tide { grid-area: beside }
}

@media (forced-colors: active) {
  #tide { --tide: CanvasText }
  progress { forced-color-adjust: none; appearance: none; background: Canvas; outline: 1px solid CanvasText }
}
