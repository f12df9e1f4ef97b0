// The page: the canvas, whatever lies over it, and the keys.
import widgets/floating
import widgets/shortcuts
import widgets/tooltips
import ./cards { Cleared, Spent, Title }
import ./clicks
import ./commands
import ./game { RandomSeeds, Seeds }
import ./gauges { Gauges }
import ./header { Header }
import ./sheets { Help, Question, ReefMap }
import ./sound { BrowserSpeaker, Speaker }
import ./stage { Stage }
import ./tide_sign { TideSign }

with Speaker = BrowserSpeaker {}, Seeds = RandomSeeds {}

var listener = shortcuts.Listener()

fn press_key(event: KeyEvent) {
  sound.wake()
  if game.is_asking { return }

  // A press that was meant for the eel doesn't skip a run's score.
  if game.is_score_new and event.key is " " | "Enter" {
    event.prevent_default()
    return
  }

  // A held Space would otherwise tie knot after knot, and then dismiss the result.
  if event.repeat {
    if event.key == " " { event.prevent_default() }
  } else if @listener.press(event, commands.available) is some(action) {
    commands.run(action)
  }
}

// A click never moves the focus, so Space still works on the title and on a result.
view Page() {
  <main
    class="dark"
    on.mount={clicks.guard()}
    on.keydown={press_key(event)}
    on.mousedown.prevent={}
    on.pointerup={sound.wake()}
  >
    <Stage/>
    if game.outing is :title(_) {
      <Title/>
    } else {
      <TideSign/>
      <Gauges/>
    }
    if game.shows_result and game.outing is :crevice(index) { <Cleared index={index}/> }
    if game.shows_result and game.outing is :open_reef(run) { <Spent run={run}/> }
    <Header/>
    if game.sheet == :map { <ReefMap/> }
    if game.sheet == :help { <Help/> }
    if game.is_asking { <Question/> }
    <tooltips.Tooltips placement={floating.Placement { align: :center, gap: 8 }}/>
  </main>
}
