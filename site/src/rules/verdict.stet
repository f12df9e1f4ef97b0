// How a bite will end, and the moment that decides it, which may be anywhere in the grip. It's for
// the rings, the pull gauge and the dots. To learn only whether the jaws can take hold, use
// closing.stet, which looks at one moment.
must only panic explicitly

import ./hunt { Event, Hunt, after_waiting, can_hold, is_in_reach }
import ./rocks { Landing }

// How a bite will end. Each but `too_weak` is named after the hunt's Event that ends it.
pub type Ending = pried | cracked | too_weak | fell_short | flinched

pub fn Ending.is_good(self) -> Bool { self is :pried | :cracked }
pub fn Ending.is_spoiled(self) -> Bool { self is :fell_short | :flinched }

// The moment is `wait` ticks from now.
pub data Verdict { ending: Ending, wait: Int, landings: List<Landing>, pull: Int }

// The bite that's at stake, if no more knots are tied: what's left of this one while the jaws hold
// on, and otherwise the next.
pub fn verdict(hunt: Hunt) -> Verdict? {
  claim (result is none) == hunt.is_over()
  claim if result is some(said) { is_true_to_its_moment(said, hunt) }
  claim if result is some(said) { is_the_deciding_moment(hunt, said.wait) }

  // The player is promised the morsel exactly when this bite wins it.
  claim if result is some(said) { (said.ending == :pried) == wins(hunt) }

  // They're promised a crack exactly when it cracks a clam, and green is for those two alone.
  claim if result is some(said) { (said.ending == :cracked) == cracks(hunt) }
  claim if result is some(said) { said.ending.is_good() == (wins(hunt) or cracks(hunt)) }

  // Only a shut clam is said to crack. The jaws then let go, and nothing is eaten.
  claim if result is some(said) and said.ending == :cracked {
    cracked = after_waiting(hunt, said.wait + 1)
    hunt.is_at_a_shut_clam() and cracked.eaten == hunt.eaten and not cracked.is_holding()
  }

  // They're warned exactly when the jaws will lose it, and of the reach before an urchin.
  claim if result is some(said) {
    can_reach = can_reach_after(hunt, said.wait)
    (said.ending == :fell_short) == not can_reach
      and (said.ending == :flinched) == (can_reach and not can_hold_after(hunt, said.wait))
  }

  if hunt.is_over() { return none }
  var later = hunt, event: Event? = none
  var wait = if hunt.is_holding() { 0 } else { hunt.ticks_to_bite }
  for ticks in 0..wait {
    invariant identical(later, after_waiting(hunt, ticks))
      and identical(later.crevice, hunt.crevice)
    invariant if ticks < wait {
      later.eaten == hunt.eaten
        and not later.is_holding()
        and later.ticks_to_bite == wait - ticks
        and later.is_cracked == hunt.is_cracked
    } else {
      is_in_the_bite(hunt, wait, event)
    }

    event = later.tick()?.event
  }

  // A pull that frees the morsel or cracks it is the strongest so far, and it ends the grip.
  var strongest = moment(later, wait, :too_weak)
  while later.is_holding() {
    invariant identical(later, after_waiting(hunt, wait)) and identical(later.crevice, hunt.crevice)
    invariant grip_start(hunt) <= strongest.wait <= wait <= grip_end(hunt)
    invariant strongest.wait < wait or wait == grip_start(hunt)
    invariant is_true_to_its_moment(strongest, hunt) and strongest.ending == :too_weak
    invariant every t in grip_start(hunt)..wait { can_hold_after(hunt, t) }
    invariant every t in grip_start(hunt)..strongest.wait { pull_after(hunt, t) < strongest.pull }
    invariant every t in strongest.wait..wait { pull_after(hunt, t) <= strongest.pull }
    invariant if event == :pried {
      not later.is_holding()
        and frees_the_morsel(hunt, strongest.wait)
        and strongest.wait == wait - 1
        and not later.is_cracked
    } else if event == :cracked {
      not later.is_holding()
        and cracks_the_clam(hunt, strongest.wait)
        and strongest.wait == wait - 1
        and later.eaten == hunt.eaten
        and later.ticks_to_bite > grip_end(hunt) - wait
    } else {
      is_in_the_bite(hunt, wait, event)
        and (strongest.wait == wait or strongest.pull < hunt.crevice.morsels[hunt.eaten].pull)
    }

    if later.pull() > strongest.pull { strongest = moment(later, wait, :too_weak) }
    event = later.tick()?.event
    wait += 1
  }

  proof nothing_is_eaten_between_bites(hunt, wait, grip_end(hunt))
  match event {
    some(:pried) => Verdict { ..strongest, ending: :pried }
    some(:cracked) => Verdict { ..strongest, ending: :cracked }
    some(:fell_short) => moment(later, wait, :fell_short)
    some(:flinched) => moment(later, wait, :flinched)
    else => strongest
  }
}

// The bite that follows a crack, if no more knots are tied. Its moment is `wait` ticks from the
// crack.
pub fn verdict_after_a_crack(hunt: Hunt) -> Verdict? {
  claim (result is none) == (hunt.is_over() or not cracks(hunt))

  // It's the verdict that the player will be shown once the clam has cracked.
  claim if result is some(said) and verdict(hunt) is some(first) {
    verdict(after_waiting(hunt, first.wait + 1)) == said
  }

  // It's green exactly when the clam will have come loose by the end of that bite.
  claim if result is some(said) {
    said.ending.is_good() == (after_waiting(hunt, following_grip_end(hunt)).eaten > hunt.eaten)
  }

  proof the_beat_is_kept(hunt, grip_end(hunt))
  if not hunt.is_at_a_shut_clam() { return none }
  first = try verdict(hunt)
  if first.ending != :cracked { return none }
  var later = hunt
  for ticks in 0..=first.wait {
    invariant identical(later, after_waiting(hunt, ticks))

    _ = later.tick()
  }

  proof the_beat_is_kept(hunt, first.wait + 1)
  prove later.is_cracked and later.eaten == hunt.eaten
  proof waits_add_up(hunt, first.wait + 1, grip_end(later))
  verdict(later)
}

fn moment(hunt: Hunt, wait: Int, ending: Ending) -> Verdict {
  braces = rocks.braces(hunt.body, hunt.crevice.rocks)
  landings =
    List.filled_by(braces.size, i => Landing { at: hunt.body.knots[i].at, brace: braces[i] })
  Verdict { ending, wait, landings, pull: hunt.pull() }
}

// The knots are shown just as they will be.
spec fn is_true_to_its_moment(said: Verdict, hunt: Hunt) -> Bool {
  then = after_waiting(hunt, said.wait)
  said.pull == then.pull()
    and said.landings.size == then.body.knots.size
    and (every i, landing in said.landings {
      landing.at == then.body.knots[i].at
        and landing.brace == rocks.brace_of(then.body.knots, i, hunt.crevice.rocks)
    })
}

// That's the moment that frees the morsel or cracks the clam, if one does. Otherwise it's the one
// at which the jaws fall short or flinch, if they do. Otherwise it's the grip's earliest moment of
// most pull.
spec fn is_the_deciding_moment(hunt: Hunt, wait: Int) -> Bool {
  (start, end) = (grip_start(hunt), grip_end(hunt))
  start <= wait <= end
    and if wins(hunt) {
      frees_the_morsel(hunt, wait)
    } else if cracks(hunt) {
      cracks_the_clam(hunt, wait)
    } else if any t in start..=end { not can_hold_after(hunt, t) } {
      not can_hold_after(hunt, wait) and (every t in start..wait { can_hold_after(hunt, t) })
    } else {
      wait < end
        and (every t in start..wait { pull_after(hunt, t) < pull_after(hunt, wait) })
        and (every t in wait..end { pull_after(hunt, t) <= pull_after(hunt, wait) })
    }
}

// The ticks until the bite that's at stake begins, and until its jaws would have to let go.
spec fn grip_start(hunt: Hunt) -> Int {
  if hunt.is_holding() { 0 } else { hunt.ticks_to_bite }
}

spec fn grip_end(hunt: Hunt) -> Int {
  if hunt.is_holding() { hunt.grip_left } else { hunt.ticks_to_bite + hunt.crevice.grip }
}

// A crack leaves the beat as it was.
spec fn following_grip_end(hunt: Hunt) -> Int {
  hunt.ticks_to_bite + hunt.crevice.grip + if hunt.is_holding() { 0 } else { hunt.crevice.lull }
}

spec fn wins(hunt: Hunt) -> Bool { after_waiting(hunt, grip_end(hunt)).eaten > hunt.eaten }

spec fn cracks(hunt: Hunt) -> Bool {
  not hunt.is_cracked and after_waiting(hunt, grip_end(hunt)).is_cracked
}

spec fn pull_after(hunt: Hunt, ticks: Int) -> Int { after_waiting(hunt, ticks).pull() }

spec fn can_reach_after(hunt: Hunt, ticks: Int) -> Bool {
  is_in_reach(after_waiting(hunt, ticks).body, hunt.crevice, hunt.eaten)
}

spec fn can_hold_after(hunt: Hunt, ticks: Int) -> Bool {
  can_hold(after_waiting(hunt, ticks).body, hunt.crevice, hunt.eaten)
}

spec fn frees_the_morsel(hunt: Hunt, wait: Int) -> Bool {
  after_waiting(hunt, wait).eaten == hunt.eaten
    and after_waiting(hunt, wait + 1).eaten == hunt.eaten + 1
}

spec fn cracks_the_clam(hunt: Hunt, wait: Int) -> Bool {
  not hunt.is_cracked
    and not after_waiting(hunt, wait).is_cracked
    and after_waiting(hunt, wait + 1).is_cracked
}

// The jaws have closed, the morsel is still there, and `event` is what they've just done.
spec fn is_in_the_bite(hunt: Hunt, wait: Int, event: Event?) -> Bool {
  (then, time_left) = (after_waiting(hunt, wait), grip_end(hunt) - wait)
  then.eaten == hunt.eaten
    and then.ticks_to_bite > time_left
    and then.grip_left == (if can_hold_after(hunt, wait) { time_left } else { 0 })
    and (event is some(:fell_short | :flinched)) == not can_hold_after(hunt, wait)
    and (event == :fell_short) == not can_reach_after(hunt, wait)
    and then.is_cracked == (hunt.is_cracked and then.is_holding())
    and event is not some(:pried | :cracked)
}

proof fn nothing_is_eaten_between_bites(hunt: Hunt, from: Int, to: Int) {
  spec first = after_waiting(hunt, from)
  spec last = after_waiting(hunt, to)

  require 0 <= from <= to and not first.is_holding()
  require first.is_over() or to - from < first.ticks_to_bite

  claim last.eaten == first.eaten
    and identical(last.crevice, first.crevice)
    and not last.is_holding()
    and last.is_cracked == first.is_cracked
  claim last.is_over() or last.ticks_to_bite == first.ticks_to_bite - (to - from)

  if from < to { nothing_is_eaten_between_bites(hunt, from, to - 1) }
}

// Until there's a meal, the count runs down to the bite that follows the one at stake.
proof fn the_beat_is_kept(hunt: Hunt, ticks: Int) {
  spec later = after_waiting(hunt, ticks)

  require 0 <= ticks <= grip_end(hunt)

  claim identical(later.crevice, hunt.crevice) and later.eaten >= hunt.eaten
  claim if later.eaten == hunt.eaten and not hunt.is_over() {
    next_grip_end = if ticks < grip_start(hunt) { grip_end(hunt) } else { following_grip_end(hunt) }
    ticks + later.ticks_to_bite + hunt.crevice.grip == next_grip_end
  }

  // A meal puts off the next bite, so no later morsel is cracked in that time.
  claim if ticks < grip_start(hunt) { later.eaten == hunt.eaten and not later.is_holding() }
  claim if later.eaten > hunt.eaten {
    not later.is_cracked and not later.is_holding() and later.ticks_to_bite > grip_end(hunt) - ticks
  }

  if ticks > 0 { the_beat_is_kept(hunt, ticks - 1) }
}

proof fn waits_add_up(hunt: Hunt, first: Int, second: Int) {
  require first >= 0 and second >= 0
  claim identical(
    after_waiting(after_waiting(hunt, first), second),
    after_waiting(hunt, first + second),
  )

  if second > 0 { waits_add_up(hunt, first, second - 1) }
}
