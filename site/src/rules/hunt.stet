// The eel at work in one crevice. It bites in time with the current, and the player ties the knots.
must only panic explicitly

import ./body { Body, Pace, has_flicked, has_rolled, has_tied }
import ./crevice { Crevice, Morsel }
import ./rocks { is_against }
import ./tide { Tide, TideTime, a_tick_after, tide_at }

// The eel takes this long to swallow, before it begins to count to the next bite.
pub const swallow_ticks = 60

// What the jaws did. `gripped` begins a grip, and each of the others ends a bite.
pub type Event = gripped | pried | cracked | let_go | fell_short | flinched | pulled_off

// `shut_a_clam` says that the clam was cracked, and has shut again because this bite failed.
pub data Outcome { event: Event, shut_a_clam: Bool = false }

pub type Hunt {
  pub readonly crevice: Crevice,
  pub readonly body: Body = Body(),
  pub readonly eaten: Int = 0,
  pub readonly ticks_to_bite: Int,
  // The jaws are holding the morsel for as long as this is above zero.
  pub readonly grip_left: Int = 0,
  pub readonly tide_time: TideTime = 0,
  // The morsel is a clam, and the last bite cracked it.
  pub readonly is_cracked: Bool = false,
}
  claim 0 <= @eaten <= @crevice.morsels.size
  claim @ticks_to_bite >= 1 and 0 <= @grip_left <= @crevice.grip
  // The jaws always let go before the next bite.
  claim @grip_left < @ticks_to_bite
  // The jaws only ever hold a morsel that they can reach, and never while a knot is on an urchin.
  claim if @grip_left > 0 { can_hold(@body, @crevice, @eaten) }
  // Only a clam is ever cracked.
  claim if @is_cracked { is_a_clam(@crevice, @eaten) }
  // A knot only ever jams in one of this crevice's gaps.
  claim every knot in @body.knots {
    knot.jam_ticks == 0 or (any rock in @crevice.rocks { rock.kind == :gap and rock.at == knot.at })
  }

// Whether there's a morsel at `index` for the jaws to hold. The claims use these, and the code
// doesn't.
pub spec fn can_hold(body: Body, crevice: Crevice, index: Int) -> Bool {
  is_in_reach(body, crevice, index)
    and not (any knot in body.knots { is_against(knot, :urchin, crevice.rocks) })
}

pub spec fn is_in_reach(body: Body, crevice: Crevice, index: Int) -> Bool {
  0 <= index < crevice.morsels.size and body.reach() >= crevice.morsels[index].distance
}

pub spec fn is_a_clam(crevice: Crevice, index: Int) -> Bool {
  0 <= index < crevice.morsels.size and crevice.morsels[index].prey == :clam
}

pub fn Hunt.new(crevice: Crevice) -> Hunt {
  claim result.eaten == 0 and result.grip_left == 0 and identical(result.crevice, crevice)
  claim result.body.knots.is_empty() and result.body.tied_count == 0
  claim result.ticks_to_bite == crevice.lull + 60
    and result.tide_time == 0
    and not result.is_cracked

  Hunt { crevice, ticks_to_bite: crevice.lull + swallow_ticks }
}

// The morsel that the eel is after, or none once it has eaten them all.
pub fn Hunt.morsel(self) -> Morsel? { @crevice.morsels.get(@eaten) }

pub fn Hunt.is_over(self) -> Bool { @eaten == @crevice.morsels.size }
pub fn Hunt.is_holding(self) -> Bool { @grip_left > 0 }
pub fn Hunt.is_at_a_shut_clam(self) -> Bool { @morsel()?.prey == :clam and not @is_cracked }
pub fn Hunt.pull(self) -> Int { rocks.pull(@body, @crevice.rocks) }
pub fn Hunt.pace(self) -> Pace { @crevice.pace_at(@tide_time) }

pub fn Hunt.tide(self) -> Tide? {
  // The sign names the tide that the knots are rolling in.
  claim (result is none) == not @crevice.has_tide
  claim (result == :flood) == (@pace() > @crevice.pace)
  claim (result == :ebb) == (@pace() < @crevice.pace)

  if @crevice.has_tide { tide_at(@tide_time) } else { none }
}

// Starts a knot if there's room for one. A knot too many drags the jaws off the morsel.
pub fn Hunt.tie(edit self) -> Outcome? {
  claim @eaten == old @eaten
    and @ticks_to_bite == old @ticks_to_bite
    and @tide_time == old @tide_time
  claim identical(@crevice, old @crevice)
  claim if old @body.has_room() { has_tied(old @body, @body) } else { identical(self, old self) }

  // A press takes nothing from a grip, unless the jaws can no longer hold the morsel.
  claim @grip_left == if can_hold(@body, @crevice, @eaten) { old @grip_left } else { 0 }
  claim result?.event == if @grip_left < old @grip_left { some(Event.pulled_off) } else { none }

  // A press that spoils a bite shuts a cracked clam, and no other press does anything to one.
  claim @is_cracked == (old @is_cracked and result is none)
  claim if result is some(outcome) { outcome.shut_a_clam == old @is_cracked }

  _ = @body.tie()
  if @grip_left == 0 or slip(@body, @crevice, @eaten) is none { return none }
  end_bite(:pulled_off, edit @grip_left, edit @is_cracked)
}

// Flicks the newest knot, if it can be flicked. The jaws flinch if it lands on an urchin.
pub fn Hunt.flick(edit self) -> Outcome? {
  claim @eaten == old @eaten
    and @ticks_to_bite == old @ticks_to_bite
    and @tide_time == old @tide_time
  claim identical(@crevice, old @crevice)
  claim if old @body.can_flick() {
    has_flicked(old @body, @body, rocks.gaps(@crevice.rocks))
  } else {
    identical(self, old self)
  }

  // A flick takes nothing from a grip, unless its knot lands on an urchin.
  claim if any knot in @body.knots { is_against(knot, :urchin, @crevice.rocks) } {
    @grip_left == 0
  } else {
    @grip_left == old @grip_left
  }

  claim result?.event == if @grip_left < old @grip_left { some(Event.flinched) } else { none }

  // A flick that spoils a bite shuts a cracked clam, and no other flick does anything to one.
  claim @is_cracked == (old @is_cracked and result is none)
  claim if result is some(outcome) { outcome.shut_a_clam == old @is_cracked }

  @body.flick(rocks.gaps(@crevice.rocks))
  if @grip_left == 0 { return none }
  ending = try slip(@body, @crevice, @eaten)
  end_bite(ending, edit @grip_left, edit @is_cracked)
}

// Moves everything on by a hundredth of a second.
pub fn Hunt.tick(edit self) -> Outcome? {
  // The knots take no notice of the jaws. They roll at this crevice's pace in the tide, and through
  // its gaps.
  claim has_rolled(old @body, @body, old @pace(), rocks.gaps(@crevice.rocks))

  // The tide keeps its own time, whatever the bites and meals do.
  claim @tide_time == (old @tide_time + 1) % 400

  // A morsel comes loose when braced knots supply enough pull while the jaws hold it, and only
  // then. But a shut clam only cracks.
  spec pull = old rocks.pull(@body, @crevice.rocks)
  spec is_enough = old (@grip_left > 0 and pull >= @crevice.morsels[@eaten].pull)
  spec is_crack = is_enough and old (is_a_clam(@crevice, @eaten) and not @is_cracked)
  spec is_pried = is_enough and not is_crack
  claim @eaten == old @eaten + if is_pried { 1 } else { 0 }
  claim (result?.event == :pried) == is_pried and (result?.event == :cracked) == is_crack

  // An eel with no knots in it goes hungry.
  claim if old @body.knots.is_empty() { @eaten == old @eaten }

  // The bites keep their beat, however they go. Only a meal breaks it, for 0.6 seconds.
  claim if @eaten < @crevice.morsels.size {
    @ticks_to_bite
      == if is_pried {
        @crevice.lull + 60
      } else if old @ticks_to_bite == 1 {
        @crevice.lull
      } else {
        old @ticks_to_bite - 1
      }
  }

  // Every bite takes hold, and its grip lasts for its whole time and no longer. Only a meal, a
  // crack, the reach or an urchin can end it early.
  spec is_bite = not is_enough and old (@ticks_to_bite == 1 and @eaten < @crevice.morsels.size)
  spec is_trying = is_bite or (not is_enough and old @grip_left > 0)
  spec time_left = if is_bite { old @crevice.grip } else { old @grip_left - 1 }
  claim @grip_left == if is_trying and can_hold(@body, @crevice, @eaten) { time_left } else { 0 }

  // The player is told just what the jaws did.
  claim if is_trying {
    result?.event
      == if not is_in_reach(@body, @crevice, @eaten) {
        some(Event.fell_short)
      } else if not can_hold(@body, @crevice, @eaten) {
        some(Event.flinched)
      } else if is_bite {
        some(Event.gripped)
      } else if time_left == 0 {
        some(Event.let_go)
      } else {
        none
      }
  }

  // A clam stays cracked until the next bite ends, however that ends.
  claim @is_cracked
    == (is_crack or (old @is_cracked and not is_pried and not (is_trying and @grip_left == 0)))
  claim if result is some(outcome) {
    outcome.shut_a_clam == (old @is_cracked and not @is_cracked and not is_pried)
  }

  claim is_trying or is_enough or result is none
  claim identical(@crevice, old @crevice)

  // The pull counts before the knots roll on, and the reach and the urchins after.
  good_ending = @ending_by_pull()
  @body.roll(@pace(), rocks.gaps(@crevice.rocks))
  @tide_time = a_tick_after(@tide_time)
  if @eaten == @crevice.morsels.size { return none }

  is_biting = @ticks_to_bite == 1
  @ticks_to_bite = if is_biting { @crevice.lull } else { @ticks_to_bite - 1 }
  if not is_biting and @grip_left == 0 { return none }
  @grip_left = if is_biting { @crevice.grip } else { @grip_left - 1 }

  ending: Event = if good_ending is some(good) {
    good
  } else if slip(@body, @crevice, @eaten) is some(bad) {
    bad
  } else if @grip_left == 0 {
    :let_go
  } else {
    return if is_biting { Outcome { event: :gripped } } else { none }
  }

  if ending == :pried {
    @eaten += 1
    @ticks_to_bite = @crevice.lull + swallow_ticks
  }

  end_bite(ending, edit @grip_left, edit @is_cracked)
}

// The jaws let go, and the count to the next bite goes back to its start.
pub fn Hunt.rest(edit self) {
  if @is_holding() { _ = end_bite(:let_go, edit @grip_left, edit @is_cracked) }
  @ticks_to_bite = @crevice.lull + swallow_ticks
}

// How the knots' pull ends this bite, if the jaws are holding and it's enough.
fn Hunt.ending_by_pull(self) -> Event? {
  if not @is_holding() or @pull() < @crevice.morsels[@eaten].pull { return none }
  if @is_at_a_shut_clam() { :cracked } else { :pried }
}

// `slip` and `end_bite` take fields, and not a Hunt, since they're called partway through a change,
// while its claims may not hold.

// Why the jaws can't hold the morsel at `index`, or none if they can.
fn slip(body: Body, crevice: Crevice, index: Int) -> Event? {
  require 0 <= index < crevice.morsels.size

  if body.reach() < crevice.morsels[index].distance { return :fell_short }
  if rocks.braces(body, crevice.rocks).has(:on_urchin) { return :flinched }
  none
}

// Every bite ends here. The jaws open, and a clam is left cracked only if this bite cracked it.
fn end_bite(event: Event, edit grip_left: Int, edit is_cracked: Bool) -> Outcome {
  outcome = Outcome { event, shut_a_clam: is_cracked and event != :pried }
  grip_left = 0
  is_cracked = event == :cracked
  outcome
}

// The hunt after some ticks with no press or flick.
pub spec fn after_waiting(hunt: Hunt, ticks: Int) -> Hunt {
  if ticks <= 0 { return hunt }
  var later = after_waiting(hunt, ticks - 1)
  _ = later.tick()
  later
}

// Only claims call this. It isn't a spec function, since tying has a count that could overflow.
pub fn after_tying(take hunt: Hunt) -> Hunt {
  _ = hunt.tie()
  hunt
}
