// A hunt as it's played, by a person or by the pilot. This adds the clock, the press that's kept
// and the allowance of knots. cue.stet and report.stet say what the player is told of it.
must only panic explicitly

import ./body { has_flicked, has_tied }
import ./crevice { Crevice, ticks_per_second }
import ./cue { Cue, flick_cues, move_cues, tie_cues }
import ./hunt { Hunt, after_waiting }
import ./pilot { Pilot }
import ./report { Report, Reporter }
import ./rocks

// A press that comes while the tail is still busy is kept for this long.
const patience_ticks = 15

pub type Round {
  pub readonly hunt: Hunt,
  pub readonly pilot: Pilot?,
  // The most knots that may be tied, if there's a limit.
  pub readonly allowance: Size?,
  // The part of a tick that has passed since the last whole one.
  pub readonly tick_share: F64 = 0.0,
  patience_left: Int = 0,
  reporter: Reporter = Reporter(),
}
  claim if @allowance is some(most) { @hunt.body.tied_count <= most }
  claim 0 <= @patience_left <= 15
  // The pilot never flicks, and nobody can flick for it.
  claim @pilot is none or not (any knot in @hunt.body.knots { knot.is_flicked })
  claim every method {
    @allowance == old @allowance
      and (@pilot is none) == (old @pilot is none)
      and identical(@hunt.crevice, old @hunt.crevice)
  }
  // A run is never called over while the eel could still tie a knot or eat.
  claim every method {
    if old @is_spent() { @is_spent() and @hunt.eaten == old @hunt.eaten }
  }
  // Once a run is over the eel rests. Its jaws are open, and no bite ever draws nearer.
  claim if @is_spent() {
    not @hunt.is_holding() and @hunt.ticks_to_bite > @hunt.crevice.lull
  }

pub fn Round.new(crevice: Crevice, is_piloted: Bool = false, allowance: Size? = none) -> Round {
  claim result.allowance == allowance and (result.pilot is not none) == is_piloted
  claim identical(result.hunt, Hunt(crevice)) and result.patience_left == 0

  Round { hunt: Hunt(crevice), pilot: if is_piloted { Pilot() } else { none }, allowance }
}

pub fn Round.report(self) -> Report? { @reporter.latest }

pub fn Round.knots_left(self) -> Int? {
  claim (result is none) == (@allowance is none)
  claim if result is some(left) and @allowance is some(most) {
    left >= 0 and left + @hunt.body.tied_count == most
  }

  @allowance.map(most => most - @hunt.body.tied_count)
}

// The eel has no knots left, and the last of them has slipped off with a morsel still to get.
pub fn Round.is_spent(self) -> Bool {
  claim result
    == (has_tied_them_all(self)
      and @hunt.body.knots.size == 0
      and @hunt.eaten < @hunt.crevice.morsels.size)

  has_run_out(@hunt, @allowance)
}

// Round.tick can't ask `is_spent`, since a Round's claims don't hold until it has rested the eel.
fn has_run_out(hunt: Hunt, allowance: Size?) -> Bool {
  allowance is some(most)
    and hunt.body.tied_count == most
    and hunt.body.knots.is_empty()
    and not hunt.is_over()
}

pub fn Round.press(edit self) -> List<Cue> {
  // A press is tried at once if there's room for a knot, and is otherwise kept for 0.15 seconds.
  claim if old (@hunt.is_over() or @pilot is not none) {
    identical(self, old self)
  } else if old @hunt.body.has_room() {
    has_used_a_press(old self, self)
  } else {
    identical(self, Round { ..old self, patience_left: 15 })
  }

  if @hunt.is_over() or @pilot is not none { return [] }
  if @hunt.body.has_room() { return @tie() }
  @patience_left = patience_ticks
  []
}

pub fn Round.can_flick(self) -> Bool {
  @pilot is none and not @hunt.is_over() and @hunt.body.can_flick()
}

pub fn Round.flick(edit self) -> List<Cue> {
  // A player's flick is made at once, until the last morsel is eaten. One that can't be made
  // changes nothing, so it's neither used up nor kept.
  claim if old (@pilot is none and not @hunt.is_over() and @hunt.body.can_flick()) {
    has_flicked(old @hunt.body, @hunt.body, rocks.gaps(@hunt.crevice.rocks))
  } else {
    identical(self, old self) and result.is_empty()
  }

  // A flick is free. It never ties a knot or asks for one, and never costs one.
  claim @knots_left() == old @knots_left() and knots_asked_for(self) == old knots_asked_for(self)
  claim @hunt.body.tied_count == old @hunt.body.tied_count
    and @hunt.body.knots.size == old @hunt.body.knots.size

  if not @can_flick() { return [] }
  before = copy @hunt.body
  outcome = @hunt.flick()
  if outcome is some(news) { @reporter.note_outcome(news, @hunt) }
  @reporter.note_pull(@hunt)
  flick_cues(before, @hunt, outcome)
}

pub fn Round.advance(edit self, seconds: F64) -> List<Cue> {
  // The player never pays for a knot that they didn't ask for.
  claim if @pilot is none { knots_asked_for(self) <= knots_asked_for(old self) }

  // There's nothing to see or hear of the jaws once a run is over.
  claim if old @is_spent() { not result.any(cue => cue is :jaws(_) | :clam_shut) }

  var cues = List<Cue>()
  @tick_share += seconds * F64(ticks_per_second)
  while @tick_share >= 1.0 {
    @tick_share -= 1.0
    if edit @pilot is some(pilot) and pilot.presses_now(@hunt) { cues.append(@tie()) }
    cues.append(@tick())
    cues.append(@retry_press())
  }

  cues
}

fn Round.retry_press(edit self) -> List<Cue> {
  // A kept press is tried as soon as there's room, and otherwise has a tick less to wait.
  claim if old (@patience_left == 0 or @hunt.is_over()) {
    identical(self, old self)
  } else if old @hunt.body.has_room() {
    has_used_a_press(old self, self)
  } else {
    identical(self, Round { ..old self, patience_left: old @patience_left - 1 })
  }

  if @patience_left == 0 or @hunt.is_over() { return [] }
  if @hunt.body.has_room() { return @tie() }
  @patience_left -= 1
  if @patience_left == 0 { [:refused] } else { [] }
}

fn Round.tie(edit self) -> List<Cue> {
  @patience_left = 0
  if @knots_left() == 0 { return [:refused] }
  first = copy @hunt.body.knots.first()
  outcome = @hunt.tie()
  if outcome is some(news) { @reporter.note_outcome(news, @hunt) }
  tie_cues(first, @hunt, outcome)
}

fn Round.tick(edit self) -> List<Cue> {
  spec ticked = after_waiting(old @hunt, 1)
  claim @patience_left == old @patience_left
  claim if not @is_spent() { identical(@hunt, ticked) }

  // Resting never costs the player a knot or a morsel, and is silent from its first tick.
  claim identical(@hunt.body, ticked.body) and @hunt.eaten == ticked.eaten
  claim if @is_spent() { not result.any(cue => cue is :jaws(_) | :clam_shut) }

  before = copy @hunt.body
  outcome = @hunt.tick()
  if has_run_out(@hunt, @allowance) {
    @hunt.rest()
    return move_cues(before, @hunt, none)
  }

  @reporter.tick()
  if outcome is some(news) { @reporter.note_outcome(news, @hunt) }
  @reporter.note_pull(@hunt)
  move_cues(before, @hunt, outcome)
}

// A press that finds room ties a knot, unless the whole allowance has been spent.
spec fn has_used_a_press(before: Round, after: Round) -> Bool {
  after.patience_left == 0
    and if has_tied_them_all(before) {
      identical(after.hunt, before.hunt)
    } else {
      has_tied(before.hunt.body, after.hunt.body)
    }
}

pub spec fn has_tied_them_all(round: Round) -> Bool {
  round.allowance is some(most) and round.hunt.body.tied_count == most
}

// The knots that have been tied, and the one that a kept press may yet tie.
spec fn knots_asked_for(round: Round) -> Int {
  round.hunt.body.tied_count + if round.patience_left > 0 { 1 } else { 0 }
}
