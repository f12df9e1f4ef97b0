import ./game
import ./gauges { Gauges, Report }
import ./stage { Stage }

view Page() {
  <main class="dark" on.keydown.space.prevent={if not event.repeat { game.press() }}>
    <Stage/>
    <Report/>
    <Gauges/>
  </main>
}
