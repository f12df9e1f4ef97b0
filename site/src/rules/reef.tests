import random
import ./hunt { Hunt, clam_bed }
import ./pilot { Pilot, knots_to_clear }
import ./round { Round }
import ./verdict { verdict }

test "every crevice can be cleared in par, with a meal or a crack at every bite" {
  expect levels.size == level_count
  expect levels.map(level => knots_to_clear(level.crevice)) == levels.map(level => some(level.par))
}

test "pressing as fast as possible wins nothing" {
  for level in levels {
    var hunt = Hunt(level.crevice)
    for _ in 0..6000 {
      _ = hunt.tie()
      _ = hunt.tick()
    }

    expect hunt.eaten == 0
  }
}

test "the Tide Race begins with Two Ledges in a tide, and then The Clam Bed" {
  expect levels[12].crevice == Crevice { ..levels[1].crevice, has_tide: true }
  expect levels[13].crevice == clam_bed() and levels[13].par == 4
}

test "par earns three pearls, and twice par earns two" {
  expect [4, 5, 6, 10, 11].map(knots => levels[1].pearls_for(knots)) == [3, 3, 2, 2, 1]
}

// The ticks at which the pilot presses, and then those at which the morsels come loose.
fn demonstration(level: Level) -> (List<Int>, List<Int>) {
  var hunt = Hunt(level.crevice), pilot = Pilot(), now = 0
  var presses = List<Int>(), meals = List<Int>()
  while not hunt.is_over() {
    if pilot.presses_now(hunt) {
      _ = hunt.tie()
      presses.push(now)
    }

    now += 1
    if hunt.tick() == :pried { meals.push(now) }
  }

  (presses, meals)
}

const demonstrations: List<(List<Int>, List<Int>)> = [
  ([212, 633], [421, 842]),
  ([168, 300, 589, 1010, 1142], [421, 842, 1263]),
  ([188, 689, 753, 1190, 1254, 1318], [501, 1002, 1503]),
  ([172, 613, 703, 1054, 1144, 1234], [441, 882, 1323]),
  ([212, 623, 741, 1034, 1152], [411, 822, 1233]),
  ([168, 232, 729, 793, 857, 1290, 1354, 1418, 1482], [561, 1122, 1683]),
  ([164, 224, 280, 565, 625, 681, 741, 966, 1026, 1082, 1142], [401, 802, 1203]),
  ([168, 228, 669, 729, 929, 1026, 1086, 1430], [501, 1002, 1503]),
  ([246, 567, 637, 958, 1028, 1096], [391, 782, 1173]),
  ([164, 412, 805, 1053, 1109, 1165, 1221], [641, 1282]),
  ([176, 260, 537, 669, 898, 982, 1030], [361, 722, 1083]),
  ([154, 210, 655, 711, 767, 1026, 1082, 1138, 1194, 1302], [501, 1002, 1503]),
]

test "each of the first twelve demonstrations presses and eats at its usual moments" {
  expect levels[..12].map(demonstration) == demonstrations
}

// A short stand-in for a long record.
pub fn fingerprint(lines: [Text]) -> Int {
  var sum = 0
  for line in lines {
    for byte in line.bytes { sum = (sum * 257 + byte) % 1_000_000_007 }
  }

  sum
}

// Two minutes of presses at uneven times, with all that's cued and what the guides show.
fn long_play(level: Level) -> List<Text> {
  var round = Round(level.crevice), rng = random.new(1), lines = List<Text>()
  for _ in 0..120 {
    if round.hunt.is_over() { round = Round(level.crevice) }
    lines.push(
      "{round.press()} {round.advance(F64(rng.below(200)) / 100.0)} {round.report is none}"
    )
    if verdict(round.hunt) is some(bite) { lines.push("{bite.ending} {bite.wait} {bite.landings}") }
    if round.glimmer() is some(glimmer) { lines.push("{glimmer}") }
  }

  lines
}

// This was recorded before there were tides or clams.
test "the first twelve crevices play as they always have" {
  expect fingerprint(levels[..12].flat_map(long_play)) == 945_726_519
}
