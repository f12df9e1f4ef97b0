// The open reef: crevices without end, which get harder until the eel runs out of knots.
import random { Rng }
import ./body { half_knot, ticks_in_a_jam }
import ./crevice { Crevice, Morsel, Prey, morsel }
import ./hunt { swallow_ticks }
import ./reef { Level, Waters }
import ./rocks { Rock, RockKind }
import ./tide { Tide, ticks_between_turns }

pub const morsels_per_crevice = 2
pub const most_spares = 5

const looks: List<Waters> = [:lagoon, :drop_off, :night]

const first_rock = 950
const last_rock = 3050

// The time that a player gets to look, before the first knot of a bite is due.
const thinking_ticks = 100

const lost_in_an_ebb = -Tide.ebb.push * ticks_between_turns

// `depth` counts the crevices that have been cleared. Each gives the eel its par in knots, and any
// more that it ties come out of `spares`.
pub data Run { seed: u32, depth: Size = 0, spares: Int = most_spares }
  where 0 <= spares <= most_spares

// The run goes on, after a crevice that was cleared with this many knots more than par.
pub fn Run.next(self, over_par: Int) -> Run {
  require over_par <= @spares
  claim result.depth == @depth + 1 and result.seed == @seed
  claim if over_par > 0 { result.spares == @spares - over_par }

  // A crevice with no knot wasted wins a spare back.
  claim if over_par <= 0 { result.spares == min(@spares + 1, 5) }

  spares = if over_par > 0 { @spares - over_par } else { min(@spares + 1, most_spares) }
  Run { seed: @seed, depth: @depth + 1, spares }
}

// The morsels of the whole run, when `eaten` of them are from this crevice.
pub fn Run.meals(self, eaten: Int) -> Int { @depth * morsels_per_crevice + eaten }

pub fn Run.level(self) -> Level {
  claim result.crevice.morsels.size == morsels_per_crevice and 1 <= result.par <= 10

  // Tides wait for the ninth crevice and clams for the eleventh. Only a clam takes par over 7.
  claim if result.crevice.has_tide { @depth >= 8 }
  claim if result.crevice.morsels.any(it => it.prey == :clam) {
    @depth >= 10
  } else {
    result.par <= 7
  }

  var rng = random.stream(@seed, @depth)
  pace = min(10 + @depth / 2, 17)
  rocks = scatter_rocks(edit rng, @depth)
  ink: List<Int> = if @depth >= 6 and rng.chance(0.5) {
    [rocks[rng.below(rocks.size - 1)].at]
  } else {
    []
  }

  // A turn of the tide during a jam can leave too brief a chance at a rock that's beyond the gap.
  has_rock_past_a_gap = rocks[..rocks.size - 1].any(rock => rock.kind == :gap)
  has_tide = @depth >= 8 and rng.chance(0.65) and not has_rock_past_a_gap
  has_clam = @depth >= 10 and rng.chance(0.5)
  has_gap = rocks.any(rock => rock.kind == :gap)
  way = last_rock - half_knot + if has_tide { lost_in_an_ebb } else { 0 }
  longest_trip = way / pace + if has_gap { ticks_in_a_jam } else { 0 }

  // The first morsel takes a knot on all but one of the rocks, and the second takes them all.
  // But a pile of three would still be clogging a gap at the next bite, so there it takes two.
  pulls = rocks.map(rock => pull_of(rock.kind)).filter(pull => pull > 0).sorted().reversed()
  counts = [(pulls.size - 1).clamp(1, if has_gap { 2 } else { 3 }), pulls.size]
  var morsels = counts.map(count => morsel_for(pulls[..count], @depth))

  // A clam is the first morsel, and par pays for both of its bites. There's no swallowing between
  // them, so the lull makes up that time.
  if has_clam { morsels[0].prey = :clam }
  Level {
    name: "Crevice {@depth + 1}",
    hint: "Each crevice gives you its par in knots, on top of your spares. Waste none to win a spare back.",
    waters: looks[@depth / 3 % looks.size],
    ink,
    par: counts.sum() + if has_clam { counts[0] } else { 0 },
    crevice: Crevice {
      pace,
      has_tide,
      lull: longest_trip + thinking_ticks + if has_clam { swallow_ticks } else { 0 },
      grip: max(45 - 2 * @depth, 20),
      rocks,
      morsels,
    },
  }
}

fn scatter_rocks(edit rng: Rng, depth: Size) -> List<Rock> {
  count = min(2 + (depth + 1) / 3, 4)
  var kinds = List.filled(count, RockKind.ledge)
  if depth >= 1 and rng.chance(0.6) { kinds[0] = :coral }
  if depth >= 2 and rng.chance(0.45) { kinds[1] = :gap }
  if depth >= 3 and rng.chance(0.45) { kinds[2] = :urchin }
  rng.shuffle(edit kinds)

  // A gap lets knots through too far apart to brace together, so only one rock can be beyond it.
  if kinds.find(:gap) is some(index) and index < count - 2 { kinds.swap(index, count - 2) }

  var rocks = List<Rock>()
  for i, kind in kinds {
    at = first_rock
      + (last_rock - first_rock) * i / (count - 1)
      - rng.below(if count == 4 { 60 } else { 250 })
    width = match kind {
      :ledge | :coral => max(500 - 16 * depth, 300)
      :urchin => 260
      :gap => 0
    }

    rocks.push(Rock { kind, at, width })
  }

  rocks
}

table pull_of(kind: RockKind) -> Int {
  :ledge or :gap => 1
  :coral         => 2
  :urchin        => 0
}

// Near the start, the jaws have a knot's length to spare.
fn morsel_for(pulls: [Int], depth: Size) -> Morsel {
  pull = pulls.sum()
  most_knots = max(pulls.size + if depth < 6 { 1 } else { 0 }, 2)
  morsel(prey_for(pull, depth), pull, most_knots)
}

fn prey_for(pull: Int, depth: Size) -> Prey {
  match pull {
    1 => if depth % 2 == 0 { :shrimp } else { :fish }
    2 => :crab
    3 => :octopus
    else => :lobster
  }
}
