.sheet { border-radius: 1.2rem; background: hsl(215 50% 12%); color: white }
@media /* broad */ (min-width: 44rem) {
  .sheet { width: min(48rem, 100% - 2rem); max-width: none }
}
.top { display: flex; justify-content: space-between; align-items: center }
h2 { margin: 0; font-size: 1.7rem; color: var(--gold) }
h3 { margin: 1rem 0 0.4rem; font-size: 1.05rem }
p { margin: 0.3rem 0 0; color: var(--quiet) }
ol { display: grid; gap: 0.5rem; margin: 1rem 0; padding-left: 1.3rem }
b { color: var(--mint) }

.crevices { display: grid; grid-template-columns: repeat(auto-fit, minmax(8.5rem, 1fr)); gap: 0.5rem; margin: 0 }
.waters-lagoon { --water: hsl(182 70% 27%) }
.waters-drop_off { --water: hsl(210 72% 33%) }
.waters-night { --water: hsl(256 45% 33%) }
.waters-tide_race { --water: hsl(200 24% 34%) }
@media /* broad */ (min-width: 44rem) {
  .waters-tide_race { grid-template-columns: repeat(3, 1fr) }
}

.open-reef { --water: hsl(334 52% 34%); width: 100%; margin-top: 1rem }
.open-reef small { color: white; font-weight: 400; white-space: normal }

.crevice, .open-reef {
  display: grid;
  justify-content: start;
  align-content: space-between;
  gap: 0.5rem;
  height: auto;
  padding: 0.7rem;
  border-radius: 0.8rem;
  background: linear-gradient(var(--water), color-mix(in srgb, var(--water) 55%, black));
  color: white;
  font-size: 0.92rem;
  font-weight: 600;
  text-align: start;
}

:is(.crevice, .open-reef):hover { filter: brightness(1.25) }
[aria-current=true] { box-shadow: inset 0 0 0 2px var(--gold) }

.question { width: min(24rem, 100% - 2rem); text-align: center }
.answers { display: flex; flex-wrap: wrap; justify-content: center; gap: 0.7rem; margin-top: 1.2rem }
.answers button { height: 2.8rem; font-size: 1rem }
