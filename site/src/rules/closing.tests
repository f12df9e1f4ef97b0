import ./body { Pace }
import ./crevice { Crevice, morsel }
import ./playing { crevice_named, play_hunt }
import ./rocks { coral, gap, ledge, urchin }

fn busy_hunt(pace: Pace, pull: Int, has_tide: Bool = false) -> Hunt {
  Hunt(Crevice {
    pace,
    has_tide,
    lull: 440,
    grip: 30,
    rocks: [ledge(800, 400), urchin(1300, 200), gap(2200), coral(3000, 400)],
    morsels: [morsel(:crab, pull, 3)],
  })
}

fn wait(edit hunt: Hunt, ticks: Int) {
  for _ in 0..ticks { _ = hunt.tick() }
}

test "the glimmer runs down the body, and rests in a gap for as long as a jam lasts" {
  var hunt = busy_hunt(10, 1), seen = List<Landing?>()
  for ticks in [80, 80, 140, 90, 50] {
    wait(edit hunt, ticks)
    seen.push(glimmer(hunt))
  }

  expect seen == [
    Landing { at: 3000, brace: :on_coral },
    Landing { at: 2200, brace: :loose },
    Landing { at: 2200, brace: :jammed },
    Landing { at: 1300, brace: :on_urchin },
    Landing { at: 800, brace: :on_ledge },
  ]
}

test "there's no glimmer while a new knot would slip off before the bite" {
  expect glimmer(busy_hunt(30, 1)) is none
}

// In The Squeeze, the jaws close at tick 500. The first knot then reaches the gap, and the meal
// that it wins puts the next bite off.
test "the glimmer isn't green during a grip for a knot that will miss" {
  var hunt = play_hunt(crevice_named("The Squeeze"), [325, 426], 525).hunt
  expect hunt.is_holding()
  shown = glimmer(hunt)
  _ = hunt.tie()
  while hunt.tick()?.event != :gripped {}
  expect hunt.eaten == 1 and hunt.pull() == 0
  expect shown?.brace == :loose
}

type Wait = Int where 0 <= it <= 120
type Pull = Int where 1 <= it <= 4

test "the bite goes as the glimmer and the closing said" (
  pace: Pace,
  pull: Pull,
  waits: [Wait; 4],
) {
  expect_a_true_closing(busy_hunt(pace, pull), waits)
}

type TidalPace = Int where 5 <= it <= 26

test "the bite goes as they said in a tide too, which turns twice before it" (
  pace: TidalPace,
  pull: Pull,
  waits: [Wait; 4],
) {
  expect_a_true_closing(busy_hunt(pace, pull, has_tide: true), waits)
}

fn expect_a_true_closing(take hunt: Hunt, waits: [Wait]) {
  var promised = List<Landing>()
  for ticks in waits {
    wait(edit hunt, ticks)
    if hunt.body.has_room() and glimmer(hunt) is some(landing) { promised.push(landing) }
    has_room = closing(hunt).spare_knots is some(spare) and spare > 0
    _ = hunt.tie()

    // A player who was shown room for a knot still reaches the morsel with it.
    expect not has_room or closing(hunt).can_reach()
  }

  said = closing(hunt)
  wait(edit hunt, hunt.ticks_to_bite)
  expect said.body == hunt.body
  expect hunt.is_holding() == said.takes_hold()

  // A later knot may hurry an earlier one off the head, but it moves none that's among the rocks.
  among_rocks = promised.filter(landing => landing.at <= body.neck)
  braces = rocks.braces(said.body, hunt.crevice.rocks)
  landed = List.filled_by(braces.size, i => Landing { at: said.body.knots[i].at, brace: braces[i] })
  expect among_rocks == landed.filter(landing => landing.at <= body.neck)
}
