// One place in the reef: its rocks, its current and the morsels that are wedged there.
import ./body { Pace, neck, reach_with }
import ./rocks { Rock }
import ./tide { TideTime, tide_at }

pub const ticks_per_second = 100

pub type Prey = shrimp | fish | crab | octopus | lobster | clam

// A morsel takes `pull` to come loose, and the jaws have to reach as far as `distance` to get at
// it.
pub data Morsel { prey: Prey, pull: Int, distance: Int }
  where 1 <= pull <= 12 and neck < distance <= reach_with(0)

// A morsel that the jaws just reach with `most_knots` in the body.
pub fn morsel(prey: Prey, pull: Int, most_knots: Int) -> Morsel {
  Morsel { prey, pull, distance: reach_with(most_knots) }
}

pub type Ticks = Int where 1 <= it <= 1000

// A grip lasts half a second or less. If it were as long as the lull, the jaws would never let go.
// A tide has to leave the knots a pace, at the ebb and at the flood.
pub data Crevice {
  pace: Pace,
  has_tide: Bool = false,
  // The time from one bite to the next, and how long the jaws can hold on.
  lull: Ticks,
  grip: Ticks,
  rocks: List<Rock>,
  // They're eaten in this order.
  morsels: List<Morsel>,
} where grip <= 50 and grip < lull and (not has_tide or 5 <= pace <= 26)

pub fn Crevice.pace_at(self, time: TideTime) -> Pace {
  // A tide adds 4 segments a second for 2 seconds, and then takes 4 away for 2.
  claim result == if not @has_tide { @pace } else if time < 200 { @pace + 4 } else { @pace - 4 }

  if @has_tide { @pace + tide_at(time).push } else { @pace }
}
