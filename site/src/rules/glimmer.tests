import ./closing { busy_hunt, wait }
import ./playing { crevice_named, play_hunt, play_round }
import ./rocks { Brace }

test "the glimmer runs down the body, and rests in a gap for as long as a jam lasts" {
  var hunt = busy_hunt(10, 1), seen = List<Landing?>()
  for ticks in [80, 80, 140, 90, 50] {
    wait(edit hunt, ticks)
    seen.push(glimmer_landing(hunt))
  }

  expect seen == [
    Landing { at: 3000, brace: :on_coral },
    Landing { at: 2200, brace: :loose },
    Landing { at: 2200, brace: :jammed },
    Landing { at: 1300, brace: :on_urchin },
    Landing { at: 800, brace: :on_ledge },
  ]
}

test "there's no glimmer while a new knot would slip off before the bite" {
  expect glimmer_landing(busy_hunt(30, 1)) is none
}

// In The Squeeze, the jaws close at tick 500. The first knot then reaches the gap, and the meal
// that it wins puts the next bite off.
test "the glimmer isn't green during a grip for a knot that will miss" {
  var hunt = play_hunt(crevice_named("The Squeeze"), [325, 426], 525).hunt
  expect hunt.is_holding()
  shown = glimmer_landing(hunt)
  _ = hunt.tie()
  while hunt.tick()?.event != :gripped {}
  expect hunt.eaten == 1 and hunt.pull() == 0
  expect shown?.brace == :loose
}

fn glimmer_at(name: Str, presses: [Int], now: Int) -> (Int, Brace, Light) {
  round = play_round(Round(crevice_named(name)), presses, now).round
  shown = glimmer(round) else panic("the knot would still be on the body")
  (shown.landing.at, shown.landing.brace, shown.light)
}

test "a knot too many turns the glimmer red on a ledge, and leaves it white in open water" {
  expect glimmer_at("Long Reach", [170], 260) == (2000, :on_ledge, :green)
  expect glimmer_at("Long Reach", [170, 260], 310) == (1500, :loose, :white)
  expect glimmer_at("Long Reach", [170, 260], 350) == (1100, :on_ledge, :red)
}

test "an urchin turns the glimmer red, whether it's this knot or an earlier one that meets it" {
  expect glimmer_at("Urchin Alley", [], 274) == (1696, :on_urchin, :red)
  expect glimmer_at("Urchin Alley", [], 330) == (1080, :on_ledge, :green)
  expect glimmer_at("Urchin Alley", [274], 330) == (1080, :on_ledge, :red)
}

// The earlier knot reaches Thorny Queue's urchin 0.28 seconds into the grip.
test "the glimmer stays green if the jaws will take hold, and only flinch later" {
  expect glimmer_at("Thorny Queue", [390], 430) == (1040, :on_ledge, :green)
}

test "the glimmer allows for the tide, and is green where still water leaves it white" {
  expect glimmer_at("Turn of the Tide", [], 130) == (2660, :on_ledge, :green)
  expect glimmer_at("Turn of the Tide", [130], 250) == (1380, :on_ledge, :green)
  expect glimmer_at("Turn of the Tide", [130, 250], 550).2 == :green
  expect glimmer_at("Two Ledges", [], 130).2 == :white
    and glimmer_at("Two Ledges", [130], 250).2 == :white
}

test "in The Clam Bed, the glimmer is for the next bite alone" {
  expect glimmer_at("The Clam Bed", [], 200) == (1000, :on_ledge, :green)
  expect glimmer_at("The Clam Bed", [200], 260) == (400, :loose, :white)
  expect glimmer_at("The Clam Bed", [200, 320, 375], 430) == (900, :on_ledge, :red)
}

// The Squeeze's gap is at 2200, and a knot that's jammed there stays for 1.4 seconds.
test "the glimmer allows for a flick as soon as it's made" {
  round = Round(crevice_named("The Squeeze"))
  expect glimmer(play_round(round, [320], 330).round)?.light == :white
  expect glimmer(play_round(round, [320], 330, flicks: [330]).round)
    == Glimmer { landing: Landing { at: 1800, brace: :piled }, light: :green }
}
