import ./game
import ./stage { Stage }

view Page() {
  <main on.keydown.space.prevent={game.press()}>
    <Stage/>
  </main>
}
