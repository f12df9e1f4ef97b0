// The words that lie over the picture: the title, and the result of a crevice or a run.
import ./game
import ./rules/open_reef { Run }
import ./rules/reef { LevelIndex, Pearls, level_count, the_old_lobster }

pub view Title() {
  <div class="title">
    <hgroup>
      <h1>"The Eel’s Knot"</h1>
      <p>
        "Roll knots up a moray’s body, so that they brace on the rocks just as its jaws get a grip."
      </p>
    </hgroup>
    <div class="start">
      <button class="primary" autofocus on.click={game.start_playing()}>
        if game.progress.value.total() == 0 { "Start hunting" } else { "Keep hunting" }
      </button>
      <p>"It takes one button: Space, a click or a tap."</p>
    </div>
  </div>
}

pub view PearlRow(count: Pearls) {
  <span class="pearls" role="img" aria-label="{count} of 3 pearls">
    for i in 0..3 { <i class.won={i < count}></i> }
  </span>
}

pub view Cleared(index: LevelIndex) {
  live knots = game.round.hunt.body.tied_count
  live par = game.level.par
  live pearls = game.level.pearls_for(@knots)

  <section class="result" aria-label="Result">
    <PearlRow count={@pearls}/>
    <h2>
      if index == the_old_lobster { "The old lobster is beaten!" } else { "Picked clean!" }
    </h2>
    <p>
      "You tied {@knots.with_noun("knot", "knots")}"
      match @pearls {
        3 => ", and kept to par."
        2 => ". Do it in {@par} for the third pearl."
        else => ". Do it in {2 * @par} for a second pearl."
      }
    </p>
    <div class="choices">
      <button on.click={game.start_over()}>"Try again"</button>
      <button class="primary" autofocus on.click={game.slip_on()}>
        if index + 1 == level_count { "On to the open reef" } else { "Slip on" }
      </button>
    </div>
  </section>
}

pub view Spent(run: Run) {
  live meals = run.meals(game.round.hunt.eaten)

  <section class="result" aria-label="Result">
    <h2>"Out of knots"</h2>
    <p>
      "You ate {@meals.with_noun("morsel", "morsels")} on the open reef. "
      "Your best is {game.progress.value.most_meals}."
    </p>
    <div class="choices">
      <button on.click={game.open(:map)}>"See the map"</button>
      <button class="primary" autofocus on.click={game.start_run()}>"Hunt again"</button>
    </div>
  </section>
}
