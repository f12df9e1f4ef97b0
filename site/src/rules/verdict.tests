import ./crevice { Crevice, morsel }
import ./hunt { Event }
import ./playing { crevice_named, play_hunt }
import ./reef { LevelIndex, levels }
import ./rocks { Brace, gap, ledge, urchin }

fn hunt_at(name: Str, presses: [Int], now: Int) -> Hunt {
  play_hunt(crevice_named(name), presses, now).hunt
}

// The tick that the guides look at, and how they show each knot then.
fn shown(name: Str, presses: [Int], now: Int) -> (Int, List<Brace>) {
  said = verdict(hunt_at(name, presses, now)) else panic("there's a morsel")
  (now + said.wait, said.landings.map(landing => landing.brace))
}

test "in First Bite, a late knot is shown on the ledge, and one that's too late as the jaws close" {
  expect every now in 275..=442 { shown("First Bite", [275], now) == (442, [:on_ledge]) }
  expect hunt_at("First Bite", [275], 442).eaten == 0
    and hunt_at("First Bite", [275], 443).eaten == 1
  expect shown("First Bite", [320], 320) == (420, [:loose])
  expect play_out(hunt_at("First Bite", [320], 320)) == (:let_go, 150)
}

test "in Two Ledges, two knots are shown together only if they brace together" {
  expect shown("Two Ledges", [170, 345], 345) == (439, [:on_ledge, :on_ledge])
  expect shown("Two Ledges", [150, 345], 345) == (420, [:on_ledge, :loose])
  expect shown("Two Ledges", [150, 345], 433) == (439, [:loose, :on_ledge])
  expect play_out(hunt_at("Two Ledges", [150, 345], 433)) == (:let_go, 32)
}

test "in Long Reach, two knots win the crab, and a third leaves the jaws short" {
  expect play_out(hunt_at("Long Reach", [170, 260], 350)) == (:pried, 91)
  expect play_out(hunt_at("Long Reach", [170, 260, 350], 350)) == (:fell_short, 90)
  expect shown("Long Reach", [170, 260, 350], 350) == (440, [:on_coral, :on_ledge, :on_ledge])
}

test "in Urchin Alley, a flinch during the grip is shown, unless the morsel comes loose first" {
  expect shown("Urchin Alley", [300], 300) == (423, [:on_urchin])
  expect hunt_at("Urchin Alley", [300], 410).is_holding()
  expect shown("Urchin Alley", [210, 300], 300) == (410, [:on_ledge, :loose])
}

test "in Thorny Queue, a pile of three is a flinch, but with a fourth knot it's short" {
  expect shown("Thorny Queue", [180, 220, 260], 450) == (500, [:jammed, :piled, :on_urchin])
  expect verdict(hunt_at("Thorny Queue", [180, 220, 260], 450))?.ending == :flinched
  expect shown("Thorny Queue", [180, 220, 260, 450], 450)
    == (500, [:jammed, :piled, :on_urchin, :loose])
  expect verdict(hunt_at("Thorny Queue", [180, 220, 260, 450], 450))?.ending == :fell_short
}

// The grip runs from tick 420 to 470, and the knot reaches the ledge 167 ticks after its press.
test "a knot that reaches its ledge just as the jaws let go is too late" {
  expect shown("First Bite", [302], 302) == (469, [:on_ledge])
  expect shown("First Bite", [303], 303) == (420, [:loose])
}

// The grip runs from tick 500 to 530, and the knot reaches the urchin 138 ticks after its press.
test "a knot that reaches an urchin just as the jaws let go still makes them flinch" {
  expect shown("Thorny Queue", [392], 392) == (530, [:on_urchin])
  expect shown("Thorny Queue", [393], 393) == (500, [:loose])
}

// Plays on to the end of the bite that's at stake. Returns how it ended, and how many ticks that
// took.
fn play_out(take hunt: Hunt) -> (Event, Int) {
  var ticks = 0
  loop {
    ticks += 1
    if hunt.tick()?.event is some(event) and event != :gripped { return (event, ticks) }
  }
}

type Pause = Int where 0 <= it <= 160

test "each bite ends as and when its verdict says, in every crevice and for any presses" (
  index: LevelIndex,
  pauses: [Pause; 12],
) {
  expect_true_verdicts(Hunt(levels[index].crevice), pauses)
}

// Random presses seldom crack the reef's own clams. Here they often do.
test "so does the bite after a crack, in any tide" (has_tide: Bool, pauses: [Pause; 24]) {
  crevice = Crevice {
    pace: 12,
    has_tide,
    lull: 130,
    grip: 40,
    rocks: [ledge(900, 600), urchin(1500, 100), ledge(2200, 800), gap(3000)],
    morsels: [morsel(:clam, 1, 5), morsel(:clam, 2, 4), morsel(:clam, 3, 5)],
  }

  expect_true_verdicts(Hunt(crevice), pauses)
  expect_true_verdicts(Hunt(crevice), pauses, flicks: true)
}

test "so does each bite after a flick" (index: LevelIndex, pauses: [Pause; 12]) {
  expect_true_verdicts(Hunt(levels[index].crevice), pauses, flicks: true)
}

fn expect_true_verdicts(take hunt: Hunt, pauses: [Pause], flicks: Bool = false) {
  for pause in pauses {
    _ = hunt.tie()
    for _ in 0..pause { _ = hunt.tick() }
    if flicks { _ = hunt.flick() }
    said = verdict(hunt) else return
    expect_to_come_true(said, hunt)
    expect (verdict_after_a_crack(hunt) is none) == (said.ending != :cracked)
    if verdict_after_a_crack(hunt) is some(following) {
      var cracked = copy hunt
      while cracked.tick()?.event != :cracked {}
      expect_to_come_true(following, cracked)
    }
  }
}

fn expect_to_come_true(said: Verdict, hunt: Hunt) {
  needed = hunt.crevice.morsels[hunt.eaten].pull
  (ending, ticks) = play_out(hunt)
  match ending {
    :pried | :cracked => expect said.wait == ticks - 1 and said.pull >= needed
    :let_go => expect said.wait < ticks and said.pull < needed
    else => expect said.wait == ticks
  }

  expect said.ending == match ending {
    :pried => :pried
    :cracked => :cracked
    :fell_short => :fell_short
    :flinched => :flinched
    else => :too_weak
  }
}

// The ending and the pull of the bite that's at stake in The Clam Bed, and of any that's given
// after it.
fn both_bites(presses: [Int], now: Int) -> List<(Ending, Int)> {
  hunt = hunt_at("The Clam Bed", presses, now)
  [verdict(hunt), verdict_after_a_crack(hunt)].filter_map(
    it => it.map(bite => (bite.ending, bite.pull))
  )
}

test "a crack is given with the bite that follows it, until the clam has cracked" {
  expect every now in 200..=280 { both_bites([200], now) == [(:cracked, 1), (:pried, 1)] }
  expect both_bites([200], 281) == [(:pried, 1)]
  expect both_bites([100], 100) == [(:cracked, 1), (:too_weak, 0)]
  expect both_bites([200, 600, 710], 710) == [(:cracked, 2), (:too_weak, 1)]
  expect both_bites([200, 320, 375, 430], 430) == [(:fell_short, 3)]
  expect both_bites([50], 50) == [(:too_weak, 0)]
}

test "the rings show the moment of a crack that comes late in the grip" {
  said = verdict(hunt_at("The Clam Bed", [250], 250))
  expect said == Verdict {
    ending: :cracked,
    wait: 50,
    landings: [Landing { at: 700, brace: :on_ledge }],
    pull: 1,
  }
}

test "in Twin Gaps, a knot is jammed in each gap as the jaws close" {
  expect shown("Twin Gaps", [165, 410], 410) == (640, [:jammed, :jammed])
  expect hunt_at("Twin Gaps", [165, 410], 640).body.knots.map(knot => knot.at) == [3100, 1700]
  expect play_out(hunt_at("Twin Gaps", [165, 410], 640)) == (:pried, 1)
}
