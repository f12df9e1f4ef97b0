// Whether the jaws can take hold. This looks at one moment: as they next close, or now if they're
// holding on. It's for the reach gauge, its red arc, the glimmer and the pilot. To learn how a bite
// will end, use verdict.stet, which looks through the whole grip.
must only panic explicitly

import ./body { Body, reach_per_knot }
import ./crevice { Crevice }
import ./hunt { Hunt, after_tying, after_waiting }
import ./rocks
import ./tide { TideTime, a_tick_after }

pub data Closing {
  body: Body,
  // How many more knots the jaws could bear and still reach the morsel, if there's one left.
  spare_knots: Int?,
  flinches: Bool,
}

pub fn Closing.can_reach(self) -> Bool { (@spare_knots else 0) >= 0 }
pub fn Closing.takes_hold(self) -> Bool { @can_reach() and not @flinches }

// What the jaws will find, if no more knots are tied. Knots take no notice of the jaws, so this is
// exact.
pub fn closing(hunt: Hunt) -> Closing {
  body = if hunt.is_holding() { hunt.body } else { at_the_bite(hunt.body, hunt) }
  Closing {
    spare_knots: hunt.morsel()
      .map(morsel => (body.reach() - morsel.distance).floor_div(reach_per_knot)),
    flinches: rocks.braces(body, hunt.crevice.rocks).has(:on_urchin),
    body,
  }
}

// The body as it will be when the jaws of this hunt next close.
pub fn at_the_bite(take body: Body, hunt: Hunt) -> Body {
  claim identical(result, rolled(old body, hunt.crevice, hunt.tide_time, hunt.ticks_to_bite).0)

  gaps = rocks.gaps(hunt.crevice.rocks)
  var time = hunt.tide_time
  for ticks in 0..hunt.ticks_to_bite {
    invariant identical((body, time), rolled(old body, hunt.crevice, hunt.tide_time, ticks))

    body.roll(hunt.crevice.pace_at(time), gaps)
    time = a_tick_after(time)
  }

  body
}

// A Closing is just what the jaws find: now if they're holding on, and otherwise at the next bite,
// if no more knots are tied.
pub proof fn closing_comes_true(hunt: Hunt) {
  require not hunt.is_over()

  spec said = closing(hunt)
  spec wait = if hunt.is_holding() { 0 } else { hunt.ticks_to_bite }
  spec bite = after_waiting(hunt, wait)
  spec wanted = hunt.crevice.morsels[hunt.eaten]
  claim identical(said.body, bite.body)
  claim said.spare_knots is some(spare)
    and 0 <= bite.body.reach() - spare * reach_per_knot - wanted.distance < reach_per_knot
  claim bite.is_holding() == said.takes_hold()

  // A player who has been shown a good bite is never cheated of the morsel, or of the crack.
  claim if said.takes_hold() and rocks.pull(said.body, hunt.crevice.rocks) >= wanted.pull {
    if wanted.prey == :clam and not hunt.is_cracked {
      after_waiting(hunt, wait + 1).is_cracked
    } else {
      after_waiting(hunt, wait + 1).eaten == hunt.eaten + 1
    }
  }

  // One who is shown room for a knot during a grip can tie it, and still reach the morsel.
  claim if hunt.is_holding() and said.spare_knots is some(spare) and spare > 0 {
    after_tying(hunt).body.reach() >= wanted.distance
  }

  if wait > 0 { waiting_counts_down(hunt, wait - 1) }
}

pub proof fn waiting_counts_down(hunt: Hunt, ticks: Int) {
  require not hunt.is_holding() and not hunt.is_over() and 0 <= ticks < hunt.ticks_to_bite

  spec later = after_waiting(hunt, ticks)
  claim identical(
    (later.body, later.tide_time),
    rolled(hunt.body, hunt.crevice, hunt.tide_time, ticks),
  )
  claim identical(later.crevice, hunt.crevice) and later.eaten == hunt.eaten
  claim later.is_cracked == hunt.is_cracked
  claim later.grip_left == 0 and later.ticks_to_bite == hunt.ticks_to_bite - ticks

  // The newest knot is the last to slip off.
  claim if later.body.knots.last() is some(last) { hunt.body.knots.last()?.number == last.number }

  if ticks > 0 { waiting_counts_down(hunt, ticks - 1) }
}

// The body and the tide after some ticks.
spec fn rolled(body: Body, crevice: Crevice, time: TideTime, ticks: Int) -> (Body, TideTime) {
  if ticks <= 0 { return (body, time) }
  before = rolled(body, crevice, time, ticks - 1)
  var later = before.0
  later.roll(crevice.pace_at(before.1), rocks.gaps(crevice.rocks))
  (later, a_tick_after(before.1))
}
