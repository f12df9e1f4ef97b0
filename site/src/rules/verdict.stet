// The moment that decides a bite, which the rings, the pull gauge and the dots show.
must only panic explicitly

import ./forecast { Landing, forecast }
import ./hunt { Hunt, after_waiting, can_hold }
import ./rocks

// The moment is `wait` ticks from now.
pub data Verdict { wait: Int, landings: List<Landing>, pull: Int }

// The bite that's at stake, if no more knots are tied: what's left of this one while the jaws hold
// on, and otherwise the next.
pub fn verdict(hunt: Hunt) -> Verdict? {
  claim (result is none) == hunt.is_over()
  claim if result is some(said) { is_true_to_its_moment(said, hunt) }
  claim if result is some(said) { is_the_deciding_moment(hunt, said.wait) }

  if hunt.is_over() { return none }
  proof forecast.forecast_comes_true(hunt)
  closing = forecast(hunt)
  wait = if hunt.is_holding() { 0 } else { hunt.ticks_to_bite }
  Verdict { wait, landings: closing.landings, pull: closing.pull }
}

// The knots are shown just as they will be.
spec fn is_true_to_its_moment(said: Verdict, hunt: Hunt) -> Bool {
  then = after_waiting(hunt, said.wait)
  said.pull == then.pull()
    and said.landings.size == then.body.knots.size
    and (every i, landing in said.landings {
      landing.at == then.body.knots[i].at
        and landing.brace == rocks.brace_of(then.body.knots, i, hunt.crevice.rocks)
    })
}

// That's the moment that frees the morsel, if one does. Otherwise it's the one at which the jaws
// fall short or flinch, if they do. Otherwise it's the grip's earliest moment of most pull.
spec fn is_the_deciding_moment(hunt: Hunt, wait: Int) -> Bool {
  (start, end) = (grip_start(hunt), grip_end(hunt))
  start <= wait <= end
    and if wins(hunt) {
      after_waiting(hunt, wait).eaten == hunt.eaten
        and after_waiting(hunt, wait + 1).eaten == hunt.eaten + 1
    } else if any t in start..=end { not can_hold_after(hunt, t) } {
      not can_hold_after(hunt, wait) and (every t in start..wait { can_hold_after(hunt, t) })
    } else {
      wait < end
        and (every t in start..wait { pull_after(hunt, t) < pull_after(hunt, wait) })
        and (every t in wait..end { pull_after(hunt, t) <= pull_after(hunt, wait) })
    }
}

// The ticks until the bite that's at stake begins, and until its jaws would have to let go.
spec fn grip_start(hunt: Hunt) -> Int {
  if hunt.is_holding() { 0 } else { hunt.ticks_to_bite }
}

spec fn grip_end(hunt: Hunt) -> Int {
  if hunt.is_holding() { hunt.grip_left } else { hunt.ticks_to_bite + hunt.crevice.grip }
}

spec fn wins(hunt: Hunt) -> Bool { after_waiting(hunt, grip_end(hunt)).eaten > hunt.eaten }

spec fn pull_after(hunt: Hunt, ticks: Int) -> Int { after_waiting(hunt, ticks).pull() }

spec fn can_hold_after(hunt: Hunt, ticks: Int) -> Bool {
  can_hold(after_waiting(hunt, ticks).body, hunt.crevice, hunt.eaten)
}
