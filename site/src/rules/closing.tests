import ./body { Pace }
import ./crevice { Crevice, morsel }
import ./glimmer { glimmer_landing }
import ./rocks { Landing, coral, gap, ledge, urchin }

pub fn busy_hunt(pace: Pace, pull: Int, has_tide: Bool = false) -> Hunt {
  Hunt(Crevice {
    pace,
    has_tide,
    lull: 440,
    grip: 30,
    rocks: [ledge(800, 400), urchin(1300, 200), gap(2200), coral(3000, 400)],
    morsels: [morsel(:crab, pull, 3)],
  })
}

pub fn wait(edit hunt: Hunt, ticks: Int) {
  for _ in 0..ticks { _ = hunt.tick() }
}

type Wait = Int where 0 <= it <= 120
type Pull = Int where 1 <= it <= 4

test "the bite goes as the glimmer and the closing said" (
  pace: Pace,
  pull: Pull,
  waits: [Wait; 4],
) {
  expect_a_true_closing(busy_hunt(pace, pull), waits)
}

type TidalPace = Int where 5 <= it <= 26

test "the bite goes as they said in a tide too, which turns twice before it" (
  pace: TidalPace,
  pull: Pull,
  waits: [Wait; 4],
) {
  expect_a_true_closing(busy_hunt(pace, pull, has_tide: true), waits)
}

fn expect_a_true_closing(take hunt: Hunt, waits: [Wait]) {
  var promised = List<Landing>()
  for ticks in waits {
    wait(edit hunt, ticks)
    if hunt.body.has_room() and glimmer_landing(hunt) is some(landing) { promised.push(landing) }
    has_room = closing(hunt).spare_knots is some(spare) and spare > 0
    _ = hunt.tie()

    // A player who was shown room for a knot still reaches the morsel with it.
    expect not has_room or closing(hunt).can_reach()
  }

  said = closing(hunt)
  wait(edit hunt, hunt.ticks_to_bite)
  expect said.body == hunt.body
  expect hunt.is_holding() == said.takes_hold()

  // A later knot may hurry an earlier one off the head, but it moves none that's among the rocks.
  among_rocks = promised.filter(landing => landing.at <= body.neck)
  braces = rocks.braces(said.body, hunt.crevice.rocks)
  landed = List.filled_by(braces.size, i => Landing { at: said.body.knots[i].at, brace: braces[i] })
  expect among_rocks == landed.filter(landing => landing.at <= body.neck)
}
