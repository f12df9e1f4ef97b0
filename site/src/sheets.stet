// The dialogs: a map of the reef, how to play, and whether to end a run. The game waits while one
// is open.
import icons { Icon }
import widgets/dialog
import widgets/shortcuts
import ./cards { PearlRow }
import ./commands
import ./game
import ./rules/reef { Waters, level_count, levels }

view Sheet(title: Str, children: view()) {
  <dialog.Dialog class="sheet" aria-label={title} on.close={game.close_sheet()}>
    <div class="top">
      <h2>{title}</h2>
      <button class="icon ghost" aria-label="Close" on.click={game.close_sheet()}>
        <Icon name={icons.x}/>
      </button>
    </div>
    children()
  </dialog.Dialog>
}

pub view ReefMap() {
  live progress = game.progress.value

  <Sheet title="The reef">
    <p id="total">"You have {@progress.total()} of {3 * level_count} pearls. Dive in anywhere."</p>
    for waters in Waters.all {
      <h3>{waters.title}</h3>
      <div class="crevices waters-{waters.name}">
        for index in 0..level_count {
          if levels[index].waters != waters { continue }
          <button
            class="plain crevice"
            aria-current={game.outing == :crevice(index)}
            on.click={game.choose(:crevice(index))}
          >
            <span>"{index + 1}. {levels[index].name}"</span>
            <PearlRow count={@progress.pearls_at(index)}/>
          </button>
        }
      </div>
    }
    <button
      class="plain open-reef"
      aria-current={game.outing is :open_reef(_)}
      on.click={game.start_run()}
    >
      <span>"The Open Reef"</span>
      <small>
        "New crevices, until you run out of knots."
        if @progress.most_meals > 0 {
          " Your best is {@progress.most_meals.with_noun("morsel", "morsels")}."
        }
      </small>
    </button>
  </Sheet>
}

pub view Help() {
  <Sheet title="How to play">
    <p>
      "A moray can tie itself in a knot, and slide the knot forward for leverage. "
      "This one bites whenever the ring round its morsel fills. You tie the knots."
    </p>
    <ol>
      <li>
        <b>"Follow the glimmer. "</b>
        "It shows where a knot that you tie now will be at the next bite. Press while it’s green. "
        "Red means that the jaws wouldn’t take hold with that knot: they’d fall short, or flinch at an urchin."
      </li>
      <li>
        <b>"Pull enough. "</b>
        "The dots over a morsel are the pull that it takes. A knot on a ledge pulls 1, and one on pink "
        "coral pulls 2. A knot that’s jammed in a gap pulls 1, and so does each that piles up behind it."
      </li>
      <li>
        <b>"Flick a late knot. "</b>
        "F or the Flick button sends your newest knot 5 segments forward, for free, even during a grip. "
        "It skips the rocks, but stops at a gap or the knot ahead. Each knot gets one flick, though not "
        "while it’s jammed or on the neck."
      </li>
      <li>
        <b>"Mind your reach. "</b>
        "Every knot shortens the eel until it slips off over the head. With too many, the jaws fall short."
      </li>
      <li><b>"Keep off the urchins. "</b>"The jaws can’t hold on while a knot is touching one."</li>
      <li>
        <b>"Watch the tide. "</b>
        "Where there’s a tide, knots roll faster for two seconds of flood, and slower for two of ebb. "
        "The sign’s bar runs down to the turn. The glimmer and the gauges allow for it."
      </li>
      <li>
        <b>"Bite a clam twice. "</b>
        "One good bite only cracks it. If the very next is good too, it comes loose, and otherwise it "
        "shuts again. Before a crack, the gauge’s “then” shows what your knots will pull at that second bite."
      </li>
    </ol>
    <label>
      <input
        type="checkbox"
        role="switch"
        checked={game.settings.value.shows_glimmer}
        on.change={game.show_glimmer(checked)}
      />
      "Show the glimmer"
    </label>
    <shortcuts.Sheet class="wide-only" commands={commands.all}/>
  </Sheet>
}

pub view Question() {
  <dialog.AlertDialog
    class="sheet question"
    aria-label="End this run?"
    aria-describedby="at-stake"
    on.close={game.close_sheet()}
  >
    <h2>"End this run?"</h2>
    <p id="at-stake">
      "You’ve eaten {game.morsels_at_stake.with_noun("morsel", "morsels")} on this run."
    </p>
    <div class="answers">
      <button on.click={game.end_run()}>"End the run"</button>
      <button class="primary" autofocus on.click={game.close_sheet()}>"Keep hunting"</button>
    </div>
  </dialog.AlertDialog>
}
