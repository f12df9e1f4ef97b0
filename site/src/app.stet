// The page: the canvas, whatever lies over it, and the keys.
import ./cards { Cleared, Title }
import ./game
import ./gauges { Gauges, Report }
import ./stage { Stage }

fn press_key(event: KeyEvent) {
  if event.key != " " { return }

  // On the title and on a result, Space belongs to the button that has the focus.
  is_hunting = not (game.outing is :title(_) or game.shows_result)
  if is_hunting or event.repeat { event.prevent_default() }
  if is_hunting and not event.repeat { game.press() }
}

view Page() {
  <main class="dark" on.keydown={press_key(event)}>
    <Stage/>
    if game.outing is :title(_) {
      <Title/>
    } else {
      <Report/>
      <Gauges/>
    }
    if game.shows_result and game.outing is :crevice(index) { <Cleared index={index}/> }
  </main>
}
