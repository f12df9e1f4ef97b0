// The glimmer, which shows where a knot that's tied now will be as the jaws next close.
must only panic explicitly

import ./body { Body }
import ./closing { at_the_bite, closing }
import ./hunt { Hunt, after_tying, after_waiting }
import ./rocks { Landing }
import ./round { Round, has_tied_them_all }

// Green invites a press, red warns against one, and white promises nothing.
pub type Light = white | green | red
pub data Glimmer { landing: Landing, light: Light }

// The glimmer that the player is shown, for as long as there's a knot left to tie.
pub fn glimmer(round: Round) -> Glimmer? {
  claim result?.landing == if has_tied_them_all(round) { none } else { glimmer_landing(round.hunt) }
  claim if result is some(shown) { (shown.light == :white) == (shown.landing.brace == :loose) }

  if round.knots_left() == 0 { return none }
  landing = try glimmer_landing(round.hunt)
  if landing.brace == :loose { return Glimmer { landing, light: :white } }
  Glimmer { landing, light: if takes_hold_with_a_new_knot(round.hunt) { :green } else { :red } }
}

// Where the glimmer is, which is all that the pilot needs of it. As the bite comes nearer, this
// runs from the head down to the tail. It's none if the knot would have slipped off by then.
pub fn glimmer_landing(hunt: Hunt) -> Landing? {
  if hunt.is_over() { return none }
  if hunt.body.has_room() and not hunt.is_holding() {
    return landing_of_a_new_knot(hunt.body, hunt)
  }

  // No knot can be tied while the tail is busy, and a grip may end in a meal that puts the next
  // bite off. So the glimmer runs on for the eye to follow, and promises nothing.
  landing_of_a_new_knot(Body(), hunt).map(landing => Landing { at: landing.at, brace: :loose })
}

fn landing_of_a_new_knot(take body: Body, hunt: Hunt) -> Landing? {
  _ = body.tie()
  knots = at_the_bite(body, hunt).knots
  last = try knots.last()
  Landing { at: last.at, brace: rocks.brace_of(knots, knots.size - 1, hunt.crevice.rocks) }
}

fn takes_hold_with_a_new_knot(take hunt: Hunt) -> Bool {
  _ = hunt.tie()
  closing(hunt).takes_hold()
}

// A player who presses while the glimmer is green or red gets a knot, and if they tie no more, the
// next bite finds that knot just where the glimmer was.
pub proof fn glimmer_keeps_its_promise(round: Round, shown: Glimmer) {
  require round.pilot is none and glimmer(round) == shown and shown.light != :white

  spec pressed = hunt_after_a_press(round)
  spec bite = after_waiting(pressed, pressed.ticks_to_bite)
  spec last = bite.body.knots.size - 1
  claim bite.eaten == round.hunt.eaten and bite.ticks_to_bite == bite.crevice.lull
  claim last >= 0 and bite.body.knots[last].number == round.hunt.body.tied_count
  claim last >= 0
    and bite.body.knots[last].at == shown.landing.at
    and rocks.brace_of(bite.body.knots, last, bite.crevice.rocks) == shown.landing.brace

  // On green, that knot pulls and the jaws take hold. On red, they don't take hold.
  claim if shown.light == :green { shown.landing.brace.pull > 0 }
  claim bite.is_holding() == (shown.light == :green)

  landing_is_true(round.hunt)
  closing.closing_comes_true(pressed)
  closing.waiting_counts_down(pressed, pressed.ticks_to_bite - 1)
}

// Between grips, the glimmer is where the jaws will find a knot that's tied now, if the body has
// room for one. At other times it shows no brace.
pub proof fn landing_is_true(hunt: Hunt) {
  require not hunt.is_over()
  claim if hunt.body.has_room() and not hunt.is_holding() {
    knots = closing(after_tying(hunt)).body.knots
    glimmer_landing(hunt) == knots.last().map(newest => {
      Landing { at: newest.at, brace: rocks.brace_of(knots, knots.size - 1, hunt.crevice.rocks) }
    })
  } else {
    if glimmer_landing(hunt) is some(landing) { landing.brace == :loose }
  }
}

// A press goes through the round, which may keep it or refuse it. Only claims call this, and like
// `after_tying` it can't be a spec function.
fn hunt_after_a_press(take round: Round) -> Hunt {
  _ = round.press()
  round.hunt
}
