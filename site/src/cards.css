.title {
  position: fixed;
  inset: 0;
  display: flex;
  flex-direction: column;
  justify-content: space-between;
  padding: 6vh 1.2rem 4vh;
  text-align: center;
  background: linear-gradient(hsl(212 70% 12% / 0.82), transparent 40%, transparent 72%, var(--panel) 92%);
  pointer-events: none;
}

h1 {
  margin: 0;
  font-size: clamp(2.2rem, min(11vw, 12vh), 6.5rem);
  line-height: 1.1;
  color: var(--gold);
  text-shadow: 0 0.05em 0 hsl(16 70% 22%), 0 0.1em 0.4em hsl(212 70% 8%);
}

.title p { margin: 0.6rem auto 0; max-width: 36rem; color: white; text-wrap: balance }
hgroup p { font-size: clamp(0.95rem, 2.7vh, 1.35rem); text-shadow: 0 1px 6px hsl(212 70% 8%), 0 0 2px hsl(212 70% 8%) }
.start p { color: var(--quiet) }
.start button { height: 3.3rem; padding-inline: 2rem; font-size: 1.2rem; pointer-events: auto }

.result {
  position: fixed;
  inset: 0;
  display: grid;
  justify-items: center;
  gap: 0.7rem;
  width: min(26rem, 100% - 2rem);
  height: fit-content;
  margin: auto;
  padding: 1.6rem;
  border: 1px solid hsl(200 60% 80% / 0.2);
  border-radius: 1.4rem;
  background: var(--panel);
  box-shadow: 0 1rem 3rem hsl(215 60% 4% / 0.5);
  text-align: center;
  animation: rise 0.3s ease-out;
}

.result h2 { margin: 0; font-size: 1.8rem; color: var(--gold) }
.result p { margin: 0; text-wrap: balance }
.choices { display: flex; flex-wrap: wrap; justify-content: center; gap: 0.7rem; margin-top: 0.5rem }
.choices button { height: 2.8rem; padding-inline: 1.4rem; font-size: 1rem }

.pearls { display: inline-flex; gap: 0.3em }
.result .pearls { font-size: 2.4rem }
.pearls i { width: 1em; height: 1em; border-radius: 50%; box-shadow: inset 0 0 0 1.5px hsl(200 35% 78% / 0.5) }
.pearls .won {
  background: radial-gradient(circle at 34% 30%, white 12%, hsl(320 60% 92%) 40%, hsl(215 45% 68%));
  box-shadow: 0 0 0.4em hsl(320 80% 90% / 0.55);
}

.result .won { animation: pop 0.4s 0.15s backwards }
.result .won:nth-child(2) { animation-delay: 0.35s }
.result .won:nth-child(3) { animation-delay: 0.55s }

@media /* tiny */ (max-width: 25rem) {
  .result { padding-inline: 1rem }
  .choices button { padding-inline: 0.8rem }
}

/* In an upright picture the eel's head is at the top, so the title keeps to the bottom. */
@media /* upright */ (max-aspect-ratio: 20 / 23) {
  .title { justify-content: end; gap: 1rem; padding-bottom: 1rem; background: linear-gradient(transparent 58%, var(--panel) 74%) }
  hgroup p { font-size: 1rem }
  :global(main):has(.title) { padding-bottom: 12rem }
}

/* Where there's room, the result stays clear of the eel. */
@media /* high */ (min-height: 44rem) and (orientation: landscape) {
  .result { margin-top: 6vh }
}

@keyframes pop { from { scale: 0 } 70% { scale: 1.25 } }

@media /* short */ (max-height: 32rem) {
  .title { padding-block: 3vh 2vh }
  .start button { height: 2.5rem; font-size: 1rem }
  .start p { display: none }
}

/* Forced colors take away gradients and shadows, but keep borders and their own colors. */
@media (forced-colors: active) {
  .pearls i { border: max(0.08em, 1.5px) solid }
  .pearls .won { background-color: CanvasText }
}
