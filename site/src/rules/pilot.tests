import ./crevice { Crevice }
import ./playing { crevice_among, crevice_named }
import ./rocks { coral, ledge, urchin }

// Lets the pilot play a crevice. Returns the knots that it tied, or none if any bite was wasted.
pub fn knots_to_clear(crevice: Crevice) -> Int? { knots_to_finish(Hunt(crevice)) }

pub fn knots_to_finish(take hunt: Hunt) -> Int? {
  var pilot = Pilot()
  while not hunt.is_over() {
    if pilot.presses_now(hunt) { _ = hunt.tie() }
    if hunt.tick()?.event is some(:fell_short | :flinched | :let_go) { return none }
  }

  hunt.body.tied_count
}

test "the pilot uses coral to save a knot" {
  rocks = [coral(1000, 300), ledge(2000, 300), ledge(3000, 300)]
  expect [1, 2, 3, 4].map(pull => knots_to_clear(crevice_among(rocks, pull))) == [1, 1, 2, 3]
}

test "the pilot gives up on a morsel that takes more than the rocks can give" {
  expect plan(Hunt(crevice_among([ledge(2000, 300)], 2))) is none
}

test "the pilot won't use a rock that's too small for a person to hit" {
  expect plan(Hunt(crevice_among([ledge(2000, 60)], 1))) is none
}

test "the pilot cracks a clam with a knot that will brace again for the next bite" {
  expect plan(Hunt(crevice_named("The Clam Bed"))) == Plan { presses: [68], knots: 1 }
  expect knots_to_clear(crevice_named("The Clam Bed")) == 4
}

test "the pilot won't crack a clam with a knot that would spoil the next bite" {
  crevice = Crevice { ..crevice_named("The Clam Bed"), rocks: [ledge(900, 400), urchin(3100, 400)] }
  expect plan(Hunt(crevice)) is none
  expect plan(Hunt(Crevice { ..crevice, rocks: [ledge(900, 400)] }))?.knots == 2
}
