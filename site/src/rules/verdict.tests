import ./hunt { Event }
import ./reef { LevelIndex, levels }

// Plays on to the end of the bite that's at stake. Returns how it ended, and how many ticks that
// took.
fn play_out(take hunt: Hunt) -> (Event, Int) {
  var ticks = 0
  loop {
    ticks += 1
    if hunt.tick() is some(event) and event != :gripped { return (event, ticks) }
  }
}

type Pause = Int where 0 <= it <= 160

test "a bite that wins or slips is shown at that moment, in every crevice and for any presses" (
  index: LevelIndex,
  pauses: [Pause; 12],
) {
  var hunt = Hunt(levels[index].crevice)
  for pause in pauses {
    _ = hunt.tie()
    for _ in 0..pause { _ = hunt.tick() }
    morsel = hunt.morsel() else return
    said = verdict(hunt) else panic("there's a morsel")
    (ending, ticks) = play_out(hunt)
    match ending {
      :pried => expect said.wait == ticks - 1 and said.pull >= morsel.pull
      :let_go => expect said.wait < ticks and said.pull < morsel.pull
      else => expect said.wait == ticks
    }
  }
}
