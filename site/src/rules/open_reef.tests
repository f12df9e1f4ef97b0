import ./pilot { knots_to_clear }

type Depth = Int where 0 <= it <= 40

test "a crevice of the open reef can be cleared without touching the spares" (
  seed: u32,
  depth: Depth,
) {
  set_time_limit(2m)
  level = Run { seed, depth }.level()
  expect level.crevice.morsels.size == morsels_per_crevice
  expect knots_to_clear(level.crevice) is some(knots) and knots <= level.par
}

test "the reef goes on past any depth that a person could reach" {
  level = Run { seed: 7, depth: 1_000_000 }.level()
  expect knots_to_clear(level.crevice) is some(knots) and knots <= level.par
}

test "the same seed gives the same crevice, and others give others" {
  expect Run { seed: 1, depth: 6 }.level() == Run { seed: 1, depth: 6, spares: 0 }.level()
  expect Run { seed: 1, depth: 6 }.level() != Run { seed: 2, depth: 6 }.level()
}

test "a gap that was once put before three ledges no longer blocks them" {
  expect knots_to_clear(Run { seed: 5, depth: 40 }.level().crevice) is not none
}
