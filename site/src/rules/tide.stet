// The tide, which floods and ebbs in turn from the start of a hunt.
must only panic explicitly

pub const ticks_between_turns = 200
pub const ticks_in_a_tide = 2 * ticks_between_turns

// The ticks since a flood last began.
pub type TideTime = Int where 0 <= it < ticks_in_a_tide

// `push` is what it adds to a crevice's pace.
pub table Tide | push: Int {
  flood        | 4
  ebb          | -4
}

pub fn tide_at(time: TideTime) -> Tide {
  if time < ticks_between_turns { :flood } else { :ebb }
}

pub fn ticks_to_turn(time: TideTime) -> Int {
  // The tide turns just when the sign says that it will, and no sooner.
  claim 1 <= result <= 200
  claim every wait in 0..=result {
    ((time + wait) % 400 < 200) == ((tide_at(time) == :flood) == (wait < result))
  }

  ticks_between_turns - time % ticks_between_turns
}

pub fn a_tick_after(time: TideTime) -> TideTime { (time + 1) % ticks_in_a_tide }
