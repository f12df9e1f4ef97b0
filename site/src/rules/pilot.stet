// A player that works out when to press. It plays the demonstrations, and the tests use it to
// check that a crevice can be cleared.
import ./closing { closing }
import ./glimmer { glimmer_landing }
import ./hunt { Hunt }
import ./rocks

// The pilot looks at the glimmer this often, and ignores a chance that's too brief for a person.
const ticks_between_looks = 4
const briefest_chance = 12

// In a long chance it presses early, to leave room for the knots that follow.
const longest_delay = 24

// Each press is given as the number of ticks that are left before the bite.
pub type Pilot { presses: List<Int>? = none }

pub fn Pilot.new() -> Pilot { Pilot {} }

// Ask this before each tick.
pub fn Pilot.presses_now(edit self, hunt: Hunt) -> Bool {
  if hunt.is_holding() or hunt.ticks_to_bite == 1 {
    @presses = none
    return false
  }

  if @presses is none { @presses = plan(hunt)?.presses else [] }
  @presses.map(presses => presses.has(hunt.ticks_to_bite)) else false
}

// The presses are for the next bite. `knots` counts them, and any that a clam will take after it.
pub data Plan { presses: List<Int>, knots: Int }

// The fewest knots that it can find which win the morsel at the next bite, or for a shut clam, at
// the next two.
pub fn plan(hunt: Hunt) -> Plan? {
  morsel = try hunt.morsel()
  found = closing(hunt)
  if not found.takes_hold() { return none }
  if rocks.pull(found.body, hunt.crevice.rocks) >= morsel.pull {
    return Plan { presses: [], knots: try knots_after_a_good_bite(hunt) }
  }

  var best: Plan? = none, ahead = hunt
  for press in chances(hunt) {
    while ahead.ticks_to_bite > press { _ = ahead.tick() }
    var tried = copy ahead
    _ = tried.tie()
    rest = plan(tried) else continue
    if best.map(other => rest.knots + 1 < other.knots) else true {
      best = Plan { presses: [press] + rest.presses, knots: rest.knots + 1 }
    }
  }

  best
}

fn knots_after_a_good_bite(take hunt: Hunt) -> Int? {
  if not hunt.is_at_a_shut_clam() { return 0 }
  for _ in 0..=hunt.ticks_to_bite { _ = hunt.tick() }
  plan(hunt)?.knots
}

// One moment to press for each rock that the glimmer has yet to cross.
fn chances(take hunt: Hunt) -> List<Int> {
  var presses = List<Int>(), opened = 0, pull = 0
  while hunt.ticks_to_bite > ticks_between_looks {
    pull_now = glimmer_landing(hunt).map(landing => landing.brace.pull) else 0
    if pull_now != pull {
      length = opened - hunt.ticks_to_bite
      if pull > 0 and length >= briefest_chance {
        presses.push(opened - min(length / 2, longest_delay))
      }

      opened = hunt.ticks_to_bite
      pull = pull_now
    }

    for _ in 0..ticks_between_looks { _ = hunt.tick() }
  }

  presses
}
