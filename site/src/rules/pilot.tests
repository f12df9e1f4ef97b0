import ./crevice { Crevice }
import ./playing { crevice_among, crevice_named }
import ./rocks { coral, ledge, urchin }

// `presses` and `meals` are ticks from the start of the pilot's play.
pub data PilotedHunt {
  hunt: Hunt,
  presses: List<Int> = [],
  meals: List<Int> = [],
  has_wasted_a_bite: Bool = false,
}

// The pilot plays until it has eaten everything, or for a minute.
pub fn let_the_pilot_play(hunt: Hunt) -> PilotedHunt {
  var played = PilotedHunt { hunt }, pilot = Pilot(), now = 0
  while not played.hunt.is_over() and now < 6000 {
    if pilot.presses_now(played.hunt) {
      _ = played.hunt.tie()
      played.presses.push(now)
    }

    event = played.hunt.tick()?.event
    now += 1
    if event == :pried { played.meals.push(now) }
    if event is some(:fell_short | :flinched | :let_go) { played.has_wasted_a_bite = true }
  }

  played
}

// The knots that it took to eat everything, or none if it didn't, or wasted a bite.
pub fn PilotedHunt.knots(self) -> Int? {
  if @hunt.is_over() and not @has_wasted_a_bite { @hunt.body.tied_count } else { none }
}

pub fn knots_to_clear(crevice: Crevice) -> Int? { let_the_pilot_play(Hunt(crevice)).knots() }

test "the pilot uses coral to save a knot" {
  rocks = [coral(1000, 300), ledge(2000, 300), ledge(3000, 300)]
  expect [1, 2, 3, 4].map(pull => knots_to_clear(crevice_among(rocks, pull))) == [1, 1, 2, 3]
}

test "the pilot gives up on a morsel that takes more than the rocks can give" {
  expect plan(Hunt(crevice_among([ledge(2000, 300)], 2))) is none
}

test "the pilot won't use a rock that's too small for a person to hit" {
  expect plan(Hunt(crevice_among([ledge(2000, 60)], 1))) is none
}

test "the pilot cracks a clam with a knot that will brace again for the next bite" {
  expect plan(Hunt(crevice_named("The Clam Bed"))) == Plan { presses: [68], knots: 1 }
  expect knots_to_clear(crevice_named("The Clam Bed")) == 4
}

test "the pilot won't crack a clam with a knot that would spoil the next bite" {
  crevice = Crevice { ..crevice_named("The Clam Bed"), rocks: [ledge(900, 400), urchin(3100, 400)] }
  expect plan(Hunt(crevice)) is none
  expect plan(Hunt(Crevice { ..crevice, rocks: [ledge(900, 400)] }))?.knots == 2
}
