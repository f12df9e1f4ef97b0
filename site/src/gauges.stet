// The strip along the bottom of the page: a hint or the word on a bite, three gauges and the
// buttons that tie and flick.
import ./game
import ./input
import ./rules/closing { closing }
import ./rules/verdict { Verdict, verdict, verdict_after_a_crack }
import ./words { ending_text, reach_text, report_text }

live hunt = game.round.hunt

pub view Gauges() {
  <footer>
    <Report/>
    <p class="hint">{game.level.hint}</p>
    <dl>
      <Pull/>
      <Reach/>
      <Knots/>
    </dl>
    <div class="buttons">
      <QuickButton
        id="tie"
        class="primary"
        disabled={@hunt.is_over() or game.round.knots_left() == 0}
        on.press={game.press()}
      >
        if game.outing is :demonstration(_) { "Let me try" } else { "Tie a knot" }
      </QuickButton>
      <div class="shield">
        <QuickButton id="flick" disabled={not game.can_flick} on.press={game.flick()}>
          "Flick"
        </QuickButton>
      </div>
    </div>
  </footer>
}

// A click comes only as the button is let go, which is too late for good timing. So the click is
// left to keyboards and screen readers, whose clicks have no count. input.stet drops the others.
view QuickButton(children: view(), on.press, ...button) {
  <button
    on.pointerdown={input.act_on_press(event.button, () => on.press())}
    on.click={if event.click_count == 0 { on.press() }}
    ...
  >
    children()
  </button>
}

view Pull() {
  live bite = verdict(@hunt)
  live following = verdict_after_a_crack(@hunt)

  <div class.two-bites={@hunt.crevice.morsels.any(morsel => morsel.prey == :clam)}>
    <dt>"Pull at the bite"</dt>
    if @hunt.morsel() is some(morsel) and @bite is some(bite) {
      <Bite id="pull" bite={bite} needed={morsel.pull}/>
      if @following is some(following) {
        <Bite id="then" lead="then " bite={following} needed={morsel.pull}/>
      }
    } else {
      <dd id="pull">"–"</dd>
    }
  </div>
}

view Bite(bite: Verdict, needed: Int, lead: Str = "", ...dd) {
  <dd class.good={bite.ending.is_good()} class.bad={bite.ending.is_spoiled()} ...>
    "{lead}{bite.pull} " <small>"of {needed}"</small>
    if ending_text(bite.ending) is some(word) { <span>" {word}"</span> }
  </dd>
}

// The body's segments from the tail to the head, with those that are in a knot picked out.
view Reach() {
  live spare_knots = closing(@hunt).spare_knots

  <div class="reach">
    <dt>
      <span class="name">"Reach "</span>
      if @spare_knots is some(spare) {
        <span id="reach" class.bad={spare < 0}>{reach_text(spare)}</span>
      }
    </dt>
    <dd class="segments" aria-hidden="true">
      for i, knot in @hunt.body.segments() key i {
        <i class.knotted={knot is not none} class.odd={(knot else 0) % 2 == 1}></i>
      }
    </dd>
  </div>
}

view Knots() {
  <div>
    if game.outing is :open_reef(run) and game.round.knots_left() is some(left) {
      <dt>"Knots left"</dt>
      <dd id="knots">"{left} " <small>"({min(left, run.spares)} spare)"</small></dd>
    } else {
      <dt>"Knots tied"</dt>
      <dd id="knots">"{@hunt.body.tied_count} " <small>"par {game.level.par}"</small></dd>
    }
  </div>
}

view Report() {
  <p class="report" role="status">
    if game.round.report() is some(report)
        and game.scene.passage == :here
        and not game.shows_result {
      <span
        key={report_text(report)}
        class={if report is :ate(_) | :cracked { "good" } else { "bad" }}
      >
        {report_text(report)}
      </span>
    }
  </p>
}
