// What the eel is out to do, and where it goes next.
import ./hunt { Hunt }
import ./open_reef { Run }
import ./reef { Level, LevelIndex, level_count, levels }
import ./round { Round }

// The pilot plays behind the title, and in a demonstration.
pub type Outing =
  | title(LevelIndex)
  | demonstration(LevelIndex)
  | crevice(LevelIndex)
  | open_reef(Run)

pub fn Outing.level(self) -> Level {
  claim if self is :crevice(index) | :demonstration(index) { identical(result, levels[index]) }
  claim if self is :open_reef(run) { identical(result, run.level()) }

  match self {
    :title(index) | :demonstration(index) | :crevice(index) => levels[index]
    :open_reef(run) => run.level()
  }
}

// The scenery grows from this, so a crevice looks the same at every visit.
pub fn Outing.seed(self) -> Int {
  match self {
    :title(index) | :demonstration(index) | :crevice(index) => index
    :open_reef(run) => Int(run.seed) + run.depth
  }
}

pub fn Outing.is_piloted(self) -> Bool { self is :title(_) | :demonstration(_) }

pub fn Outing.new_round(self) -> Round {
  claim identical(result.hunt, Hunt(@level().crevice))
  claim (result.pilot is none) == (self is :crevice(_) | :open_reef(_))

  // Only the open reef limits the knots, and there a crevice gives its par on top of the spares.
  claim (result.allowance is none) == (self is not :open_reef(_))
  claim if self is :open_reef(run) and result.allowance is some(most) {
    most == run.level().par + run.spares
  }

  level = @level()
  allowance = if self is :open_reef(run) { Size.of(level.par + run.spares) } else { none }
  Round(level.crevice, is_piloted: @is_piloted(), allowance: allowance)
}

// The morsels of the run that would end if the player left this round now, or 0 if none would.
pub fn Outing.morsels_at_stake(self, round: Round) -> Int {
  // Only a run that has eaten, and isn't over, has anything to lose.
  claim (result > 0)
    == (self is :open_reef(run)
      and (run.depth > 0 or round.hunt.eaten > 0)
      and not round.is_spent())

  if self is :open_reef(run) and not round.is_spent() { run.meals(round.hunt.eaten) } else { 0 }
}

// Where the eel slips on to, once it has eaten everything here with this many knots. The last
// crevice leads out to the open reef, which then grows from `seed`.
pub fn Outing.next(self, knots: Int, seed: u32) -> Outing {
  // A run goes on one crevice deeper. Each knot over par costs a spare, and wasting none wins one.
  claim if self is :open_reef(run) {
    wasted = knots - run.level().par
    result is :open_reef(next)
      and next.seed == run.seed
      and next.depth == run.depth + 1
      and next.spares == if wasted > 0 { run.spares - wasted } else { min(run.spares + 1, 5) }
  }

  // A demonstration hands back the crevice that it showed.
  claim if self is :demonstration(index) { result == :crevice(index) }

  // No crevice is skipped, and the last leads to a new run with all five spares.
  claim if self is :crevice(index) {
    if index < 17 {
      result is :crevice(next) and next == index + 1
    } else {
      result is :open_reef(run) and run.depth == 0 and run.spares == 5
    }
  }

  match self {
    :title(index) => :title((index + 1) % level_count)
    :demonstration(index) => :crevice(index)
    :crevice(index) if index + 1 < level_count => :crevice(index + 1)
    :crevice(_) => :open_reef(Run { seed })
    :open_reef(run) => :open_reef(run.next(knots - run.level().par))
  }
}
