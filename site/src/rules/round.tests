import ./crevice { morsel }
import ./rocks { ledge }

// The first bite comes at four seconds, and a knot that's tied at two will be on the ledge.
fn round_with(pull: Int) -> Round {
  Round(Crevice {
    pace: 10,
    lull: 340,
    grip: 30,
    rocks: [ledge(2200, 400)],
    morsels: [morsel(:crab, pull, 3)],
  })
}

test "a press that's a moment early is kept, and one that's much too early is refused" {
  var round = round_with(1)
  expect round.press() == [:tied]
  expect round.advance(0.125) == [] and round.press() == []
  expect round.advance(0.25) == [:refused]
  expect round.press() == [] and round.press() == []
  expect round.advance(0.75) == [:tied]
}

// The first knot leaves the tail after 40 ticks.
test "an early press is kept for 0.15 seconds exactly, and ties its knot as soon as there's room" {
  early = each(1..=40)
  var round = round_with(1), heard = List<(Int, Cue)>()
  expect round.press() == [:tied]
  for now in 0..100 {
    if now == 40 - early { expect round.press() == [] }
    for cue in round.advance(0.01) { heard.push((now + 1, cue)) }
  }

  expect heard == if early <= 15 { [(40, Cue.tied)] } else { [(40 - early + 15, Cue.refused)] }
  expect round.hunt.body.tied_count == if early <= 15 { 2 } else { 1 }
}

test "a kept press costs nothing if the last morsel comes loose first" {
  var round = round_with(1)
  for seconds in [2.0, 1.6875, 0.25] {
    _ = round.advance(seconds)
    _ = round.press()
  }

  expect round.advance(0.5) == [:jaws(:gripped), :jaws(:pried)]
  expect round.hunt.body.tied_count == 2
}

test "a knot's whole journey is cued, and there's no tying once the meal is over" {
  var round = round_with(1)
  _ = round.advance(2.0)
  _ = round.press()
  expect round.advance(5.0) == [:braced(2000, :on_ledge), :jaws(:gripped), :jaws(:pried), :slipped]
  expect round.report == :ate(:crab)
  expect round.press() == [] and round.hunt.body.tied_count == 1
}

test "a failed grip reports the best pull that it had, and the report then fades" {
  var round = round_with(2)
  _ = round.advance(2.0)
  _ = round.press()
  _ = round.advance(2.5)
  expect round.hunt.pull() == 0 and round.report == :too_weak(1, 2)
  _ = round.advance(4.0)
  expect round.report is none
}

test "the frame rate makes no difference" {
  var coarse = round_with(1), fine = round_with(1)
  _ = coarse.press()
  _ = fine.press()
  _ = coarse.advance(3.0)
  for _ in 0..384 { _ = fine.advance(1.0 / 128.0) }
  expect coarse.hunt.body.knots == fine.hunt.body.knots
}

test "the last knot can still win, and the eel is spent only once it has slipped off" {
  for (pull, is_spent) in [(1, false), (2, true)] {
    var round = Round(round_with(pull).hunt.crevice, allowance: 1)
    _ = round.advance(2.0)
    expect round.press() == [:tied]
    _ = round.advance(1.0)
    expect round.press() == [:refused] and not round.is_spent()
    _ = round.advance(4.0)
    expect round.is_spent() == is_spent
  }
}
