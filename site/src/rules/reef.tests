import random
import ./glimmer { glimmer }
import ./hunt { Hunt }
import ./pilot { knots_to_clear, let_the_pilot_play }
import ./playing { crevice_named, level_named, play_hunt }
import ./round { Round }
import ./verdict { Ending, verdict }

const first_twelve = levels[..12]
const race = levels[12..]

test "every crevice can be cleared in par, with a meal or a crack at every bite" {
  expect levels.size == level_count
  expect levels.map(level => knots_to_clear(level.crevice)) == levels.map(level => some(level.par))
}

test "pressing as fast as possible wins nothing" {
  for level in levels {
    var hunt = Hunt(level.crevice)
    for _ in 0..6000 {
      _ = hunt.tie()
      _ = hunt.tick()
    }

    expect hunt.eaten == 0
  }
}

test "the Tide Race begins with Two Ledges in a tide, and then The Clam Bed" {
  expect race[0].crevice == Crevice { ..crevice_named("Two Ledges"), has_tide: true }
  expect race[1].par == 4
  expect race[1].crevice == Crevice {
    pace: 10,
    lull: 220,
    grip: 40,
    rocks: [ledge(900, 400), ledge(2000, 400), ledge(3100, 400)],
    morsels: [morsel(:clam, 1, 3), morsel(:clam, 2, 3)],
  }
}

test "par earns three pearls, and twice par earns two" {
  expect [4, 5, 6, 10, 11].map(knots => level_named("Two Ledges").pearls_for(knots))
    == [3, 3, 2, 2, 1]
}

// The ticks at which the pilot presses, and then those at which the morsels come loose.
const demonstrations: List<(List<Int>, List<Int>)> = [
  ([212, 633], [421, 842]),
  ([168, 300, 589, 1010, 1142], [421, 842, 1263]),
  ([188, 689, 753, 1190, 1254, 1318], [501, 1002, 1503]),
  ([172, 613, 703, 1054, 1144, 1234], [441, 882, 1323]),
  ([212, 623, 741, 1034, 1152], [411, 822, 1233]),
  ([168, 232, 729, 793, 857, 1290, 1354, 1418, 1482], [561, 1122, 1683]),
  ([164, 224, 280, 565, 625, 681, 741, 966, 1026, 1082, 1142], [401, 802, 1203]),
  ([168, 228, 669, 729, 929, 1026, 1086, 1430], [501, 1002, 1503]),
  ([246, 567, 637, 958, 1028, 1096], [391, 782, 1173]),
  ([164, 412, 805, 1053, 1109, 1165, 1221], [641, 1282]),
  ([176, 260, 537, 669, 898, 982, 1030], [361, 722, 1083]),
  ([154, 210, 655, 711, 767, 1026, 1082, 1138, 1194, 1302], [501, 1002, 1503]),
]

test "each of the first twelve demonstrations presses and eats at its usual moments" {
  shown = first_twelve.map(level => let_the_pilot_play(Hunt(level.crevice)))
  expect shown.map(played => (played.presses, played.meals)) == demonstrations
}

// A short stand-in for a long record.
pub fn fingerprint(lines: [Text]) -> Int {
  var sum = 0
  for line in lines {
    for byte in line.bytes { sum = (sum * 257 + byte) % 1_000_000_007 }
  }

  sum
}

// The records keep their old spelling, so that a new name never changes a fingerprint.
fn as_recorded(line: Text) -> Text {
  line.replace("flinched", "pricked").replace("on_urchin", "pricked")
}

table recorded_ending(ending: Ending) -> Str {
  :pried      => "wins"
  :cracked    => "cracks"
  :too_weak   => "too_weak"
  :fell_short => "falls_short"
  :flinched   => "flinches"
}

// Two minutes of presses at uneven times, with all that's cued and what the guides show.
fn long_play(level: Level) -> List<Text> {
  var round = Round(level.crevice), rng = random.new(1), lines = List<Text>()
  for _ in 0..120 {
    if round.hunt.is_over() { round = Round(level.crevice) }
    lines.push(
      "{round.press()} {round.advance(F64(rng.below(200)) / 100.0)} {round.report() is none}"
    )
    if verdict(round.hunt) is some(bite) {
      lines.push("{recorded_ending(bite.ending)} {bite.wait} {bite.landings}")
    }

    if glimmer(round) is some(shown) { lines.push("{shown}") }
  }

  lines.map(as_recorded)
}

// This was recorded before there were tides or clams.
test "the first twelve crevices play as they always have" {
  expect fingerprint(first_twelve.flat_map(long_play)) == 945_726_519
}

// Two minutes of presses, with the hunt's whole course: each knot's place, and each report in full.
fn course(level: Level) -> List<Text> {
  var round = Round(level.crevice), rng = random.new(2), lines = List<Text>()
  for _ in 0..1200 {
    if round.hunt.is_over() { round = Round(level.crevice) }
    if rng.chance(0.07) { _ = round.press() }
    _ = round.advance(0.1)
    lines.push("{round.hunt.body.knots.map(knot => (knot.at, knot.jam_ticks))}")
    if round.report() is some(report) { lines.push("{report}".replace("fell_short", "too_short")) }
  }

  lines.map(as_recorded)
}

// These were recorded before there were flicks.
test "with no flicks, all eighteen crevices play as they always have" {
  expect fingerprint(levels.flat_map(course)) == 225_417_937
  expect fingerprint(race.flat_map(long_play)) == 872_453_539
}

test "in the Tide Race, clams meet tides, a gap and an urchin" {
  with_clams = race[2..].filter(level => level.crevice.morsels.any(it => it.prey == :clam))
  expect with_clams.count(level => level.crevice.has_tide) >= 2
  kinds = with_clams.flat_map(level => level.crevice.rocks.map(rock => rock.kind))
  expect kinds.has(:gap) and kinds.has(:urchin)
}

type Slip = Int where -6 <= it <= 6

test "a person who copies Show me in the Tide Race can be 0.06 seconds out on every press" (
  slips: [Slip; 9],
) {
  set_time_limit(2m)
  for level in race {
    shown = let_the_pilot_play(Hunt(level.crevice)).presses
    presses = List.filled_by(shown.size, i => shown[i] + slips[i])
    hunt = play_hunt(level.crevice, presses, 2200).hunt
    expect hunt.is_over() and hunt.body.tied_count == level.par
  }
}

// The player presses once the glimmer has been green for `delay` ticks, unless the gauge is green.
fn keeps_to_par_on_every_green(level: Level, delay: Int) -> Bool {
  var round = Round(level.crevice), green_ticks = 0
  while not round.hunt.is_over() and round.hunt.body.tied_count <= level.par {
    is_wanted =
      glimmer(round)?.light == :green and verdict(round.hunt)?.ending is not some(:pried | :cracked)
    green_ticks = if is_wanted { green_ticks + 1 } else { 0 }
    if green_ticks > delay { _ = round.press() }
    _ = round.advance(0.01)
  }

  round.hunt.body.tied_count <= level.par
}

test "taking every green until the gauge is green misses par wherever there's a clam" {
  delay = each(0, 8, 16)
  expect race.map(level => keeps_to_par_on_every_green(level, delay))
    == [true, false, false, false, false, false]
}

// Every knot slips off and every clam shuts if the player waits. So all that presses can change
// for good is which morsel is next, and where in the tide its bites come.
test "no timing of the bites against the tide leaves a morsel in the Tide Race out of reach" {
  set_time_limit(4m)
  crevice = race[each(0..6)].crevice
  for wanted in crevice.morsels {
    var hunt = Hunt(Crevice { ..crevice, morsels: [wanted] })
    for _ in 0..timings_of(crevice) {
      hunt.rest()
      expect let_the_pilot_play(after_a_bite(hunt)).hunt.is_over()
      _ = hunt.tick()
    }
  }
}

// Waiting moves the bites through the tide in steps of the lull, which leaves this many timings
// that it can't turn into one another.
fn timings_of(crevice: Crevice) -> Int {
  if not crevice.has_tide { return 1 }
  var count = 400
  while 400 % count != 0 or crevice.lull % count != 0 { count -= 1 }
  count
}

fn after_a_bite(take hunt: Hunt) -> Hunt {
  while hunt.tick()?.event != :let_go {}
  hunt
}

type RaceIndex = Int where 0 <= it < 6

test "the pilot can finish a crevice of the Tide Race after any presses" (
  index: RaceIndex,
  pauses: [u8; 10],
) {
  set_time_limit(2m)
  var hunt = Hunt(race[index].crevice)
  for pause in pauses {
    _ = hunt.tie()
    for _ in 0..pause { _ = hunt.tick() }
  }

  expect let_the_pilot_play(hunt).hunt.is_over()
}
