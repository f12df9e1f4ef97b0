import ./body { knot_length }
import ./hunt { Hunt }
import ./pilot { knots_to_clear, let_the_pilot_play }
import ./reef { fingerprint }
import ./tide { TideTime }

type Depth = Int where 0 <= it <= 40

test "a crevice of the open reef can be cleared without touching the spares" (
  seed: u32,
  depth: Depth,
) {
  set_time_limit(2m)
  level = Run { seed, depth }.level()
  expect level.crevice.morsels.size == morsels_per_crevice
  expect knots_to_clear(level.crevice) is some(knots) and knots <= level.par
}

// The pilot's knots, when it begins `time` ticks into the tide.
fn knots_from(time: TideTime, crevice: Crevice) -> Int? {
  var hunt = Hunt(crevice)
  for _ in 0..time { _ = hunt.tick() }
  hunt.rest()
  let_the_pilot_play(hunt).knots()
}

test "that holds wherever in the tide the bites come" (seed: u32, depth: Depth, time: TideTime) {
  set_time_limit(2m)
  level = Run { seed, depth: 8 + depth }.level()
  expect knots_from(time, level.crevice) is some(knots) and knots <= level.par
}

test "a tide that once left too brief a chance beyond a gap is gone" {
  level = Run { seed: 300_187, depth: 9 }.level()
  expect not level.crevice.has_tide and knots_to_clear(level.crevice) is not none
}

test "the reef goes on past any depth that a person could reach" {
  level = Run { seed: 7, depth: 1_000_000 }.level()
  expect knots_to_clear(level.crevice) is some(knots) and knots <= level.par
}

test "the same seed gives the same crevice, and others give others" {
  expect Run { seed: 1, depth: 6 }.level() == Run { seed: 1, depth: 6, spares: 0 }.level()
  expect Run { seed: 1, depth: 6 }.level() != Run { seed: 2, depth: 6 }.level()

  // These two are as hard as each other, so only the seed's next numbers can tell them apart.
  expect Run { seed: 1, depth: 40 }.level().crevice != Run { seed: 1, depth: 42 }.level().crevice
}

test "a gap that was once put before three ledges no longer blocks them" {
  expect knots_to_clear(Run { seed: 5, depth: 40 }.level().crevice) is not none
}

// The crevices that 200 runs find at this depth.
fn levels_at(depth: Size) -> List<Level> {
  List.filled_by(200, seed => Run { seed: u32(seed), depth }.level())
}

fn description(level: Level) -> Text {
  crevice = level.crevice
  "{level.name} {level.hint} {level.waters} {level.par} {level.ink} "
    + "{crevice.pace} {crevice.lull} {crevice.grip} {crevice.rocks} {crevice.morsels}"
}

// This was recorded before there were tides or clams.
test "a run's first eight crevices are made as they always have been" {
  levels = List.filled_by(8, depth => levels_at(depth)).flat_map(it => it)
  expect fingerprint(levels.map(description)) == 284_873_979
}

fn is_clam(morsel: Morsel) -> Bool { morsel.prey == :clam }

fn has_rock(level: Level, kind: RockKind) -> Bool {
  level.crevice.rocks.any(rock => rock.kind == kind)
}

// None of them before it's due, and from then on between a third and three quarters.
fn is_a_fair_share(count: Int, is_due: Bool) -> Bool {
  if is_due { 200 / 3 <= count <= 150 } else { count == 0 }
}

test "coral, gaps, urchins, ink, tides and clams come in one by one, and then stay" {
  depth = each(0, 1, 2, 3, 4, 5, 6, 7, 8, 9, 10, 12, 40, 1000)
  levels = levels_at(depth)
  expect is_a_fair_share(levels.count(level => has_rock(level, :coral)), depth >= 1)
  expect is_a_fair_share(levels.count(level => has_rock(level, :gap)), depth >= 2)
  expect is_a_fair_share(levels.count(level => has_rock(level, :urchin)), depth >= 3)
  expect is_a_fair_share(levels.count(level => not level.ink.is_empty()), depth >= 6)
  expect is_a_fair_share(levels.count(level => level.crevice.has_tide), depth >= 8)
  expect is_a_fair_share(levels.count(level => level.crevice.morsels.any(is_clam)), depth >= 10)
}

// The number of rocks, the pace, the grip and the width of a ledge.
fn hardness_at(depth: Size) -> (Int, Int, Int, Int?) {
  crevice = Run { seed: 1, depth }.level().crevice
  ledge = crevice.rocks.first_where(rock => rock.kind is :ledge | :coral)
  (crevice.rocks.size, crevice.pace, crevice.grip, ledge?.width)
}

test hardness_at {
  0    => (2, 10, 45, 500)
  1    => (2, 10, 43, 484)
  2    => (3, 11, 41, 468)
  4    => (3, 12, 37, 436)
  5    => (4, 12, 35, 420)
  14   => (4, 17, 20, 300)
  1000 => (4, 17, 20, 300)
}

test "a crevice's rocks lie apart, and its ink is over one of them" (seed: u32, depth: Depth) {
  level = Run { seed, depth }.level()
  rocks = level.crevice.rocks
  for i in 1..rocks.size {
    expect rocks[i - 1].end() < rocks[i].start() and rocks[i].at - rocks[i - 1].at >= knot_length
  }

  expect level.ink.all(place => rocks.any(rock => rock.at == place))
}

test "the last morsel takes every rock, and from the seventh crevice leaves no reach to spare" (
  seed: u32,
  depth: Depth,
) {
  crevice = Run { seed, depth }.level().crevice
  knots = crevice.rocks.count(rock => rock.kind != :urchin)
  last = crevice.morsels[1]
  expect last.pull == knots + crevice.rocks.count(rock => rock.kind == :coral)
  expect last.distance == 6400 - 400 * (knots + if depth < 6 { 1 } else { 0 })
  expect crevice.morsels[0].pull < last.pull
}

test "par is the fewest rocks that add up to each morsel's pull, twice for a clam" (
  seed: u32,
  depth: Depth,
) {
  level = Run { seed, depth }.level()
  corals = level.crevice.rocks.count(rock => rock.kind == :coral)
  expect level.par == level.crevice.morsels.sum(
    morsel => (morsel.pull - corals) * if is_clam(morsel) { 2 } else { 1 }
  )
}

test "a run counts two meals for each crevice behind it, and changes waters after every third" {
  expect [0, 1, 5].map(depth => Run { seed: 1, depth }.meals(1)) == [1, 3, 11]
  expect [2, 3, 6, 9].map(depth => Run { seed: 1, depth }.level().waters)
    == [Waters.lagoon, Waters.drop_off, Waters.night, Waters.lagoon]
}
