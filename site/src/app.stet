// The page: the canvas, and whatever lies over it. input.stet decides which keys and clicks count.
import widgets/floating
import widgets/tooltips
import ./cards { Cleared, Spent, Title }
import ./game { RandomSeeds, Seeds }
import ./gauges { Gauges }
import ./header { Header }
import ./input
import ./sheets { Help, Question, ReefMap }
import ./sound { BrowserSpeaker, Speaker }
import ./stage { Stage }
import ./tide_sign { TideSign }

with Speaker = BrowserSpeaker {}, Seeds = RandomSeeds {}

// A click never moves the focus, so Space still works on the title and on a result.
view Page() {
  <main
    class="dark"
    on.mount={input.listen()}
    on.keydown={
      sound.wake()
      input.hear_key(event)
    }
    on.mousedown.prevent={}
    on.pointerup={sound.wake()}
  >
    <Stage/>
    if game.outing is :title(_) {
      <Title/>
    } else {
      <TideSign/>
      <Gauges/>
    }
    if game.shows_result and game.outing is :crevice(index) { <Cleared index={index}/> }
    if game.shows_result and game.outing is :open_reef(run) { <Spent run={run}/> }
    <Header/>
    if game.sheet == :map { <ReefMap/> }
    if game.sheet == :help { <Help/> }
    if game.is_asking { <Question/> }
    <tooltips.Tooltips placement={floating.Placement { align: :center, gap: 8 }}/>
  </main>
}
