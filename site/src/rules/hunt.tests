import ./body { Pace }
import ./crevice { morsel }
import ./reef { levels }
import ./rocks { Rock, coral, gap, ledge, urchin }

// The first bite comes at tick 400, and the jaws hold on for 30. A knot that's tied at tick t is
// then at 200 + 10 × (400 − t).
fn hunt_among(rocks: [Rock], pull: Int, most_knots: Int = 3) -> Hunt {
  morsels: List<Morsel> = [morsel(:crab, pull, most_knots)]
  Hunt(Crevice { pace: 10, lull: 340, grip: 30, rocks, morsels })
}

// Plays with a press or a flick at each of the given ticks.
fn play(
  take hunt: Hunt,
  presses: [Int],
  ticks: Int = 500,
  flicks: [Int] = [],
) -> List<(Int, Event)> {
  var events = List<(Int, Event)>()
  for now in 0..ticks {
    if presses.has(now) and hunt.tie()?.event is some(event) { events.push((now, event)) }
    if flicks.has(now) and hunt.flick()?.event is some(event) { events.push((now, event)) }
    if hunt.tick()?.event is some(event) { events.push((now + 1, event)) }
  }

  events
}

test "with no knots, the jaws grip and let go" {
  expect play(hunt_among([ledge(2200, 400)], 1), []) == [(400, :gripped), (430, :let_go)]
}

test "a knot has to be on the rock at some moment of the grip" {
  hunt = hunt_among([ledge(2200, 400)], 1)
  expect play(hunt, [179]) == [(400, :gripped), (430, :let_go)]
  expect play(hunt, [180]) == [(400, :gripped), (401, :pried)]
  expect play(hunt, [249]) == [(400, :gripped), (430, :pried)]
  expect play(hunt, [250]) == [(400, :gripped), (430, :let_go)]
}

test "two knots have to pull at the same moment" {
  hunt = hunt_among([ledge(1200, 100), ledge(2200, 100)], 2)
  expect play(hunt, [200, 300]).last() == (401, :pried)
  expect play(hunt, [200, 320]).last() == (430, :let_go)
}

test "one knot on coral pulls as hard as two on ledges" {
  expect play(hunt_among([coral(2200, 100)], 2), [200]).last() == (401, :pried)
  expect play(hunt_among([coral(2200, 100)], 3), [200]).last() == (430, :let_go)
}

test "a pile in a gap pries a morsel loose" {
  expect play(hunt_among([gap(1800)], 3), [150, 190, 230]).last() == (401, :pried)
}

test "with a knot too many, the jaws fall short however hard the knots pull" {
  expect play(hunt_among([gap(1800)], 3), [150, 190, 230, 270]) == [(400, :fell_short)]
}

test "a knot too many during the grip drags the jaws off" {
  hunt = hunt_among([ledge(2200, 100)], 1, most_knots: 1)
  expect play(hunt, [220]) == [(400, :gripped), (416, :pried)]
  expect play(hunt, [220, 410]) == [(400, :gripped), (410, :pulled_off)]
}

test "a press during the grip does no harm while the morsel is still in reach" {
  hunt = hunt_among([ledge(2200, 100)], 1, most_knots: 2)
  now = each(400..430)
  expect play(hunt, [now]) == [(400, :gripped), (430, :let_go)]
  expect play(hunt, [220, now]) == [(400, :gripped), (416, :pried)]
}

test "a knot on an urchin spoils a bite, or ends a grip" {
  rocks = [urchin(1200, 100), ledge(2200, 100)]
  expect play(hunt_among(rocks, 1), [200, 300]) == [(400, :flinched)]
  expect play(hunt_among(rocks, 1), [220, 315]) == [(400, :gripped), (410, :flinched)]
}

test "the bites keep their beat, whichever way the last one failed" {
  hunt = hunt_among([urchin(1200, 100)], 1, most_knots: 1)
  expect play(hunt, [560, 600, 980, 1300, 1430, 1665], ticks: 2110) == [
    (400, :gripped),
    (430, :let_go),
    (740, :fell_short),
    (1080, :flinched),
    (1420, :gripped),
    (1430, :pulled_off),
    (1760, :fell_short),
    (2100, :gripped),
  ]
}

test "a meal puts the next bite off by the 0.6 seconds that it takes to swallow" {
  crevice = hunt_among([ledge(2200, 400)], 1).crevice
  hunt = Hunt(Crevice { ..crevice, morsels: crevice.morsels + crevice.morsels })
  expect play(hunt, [200], ticks: 1150)
    == [(400, :gripped), (401, :pried), (801, :gripped), (831, :let_go), (1141, :gripped)]
}

test "the eel stops biting once it has eaten everything" {
  var hunt = hunt_among([gap(1800)], 1), bites = 0
  for now in 0..2000 {
    if now == 200 { _ = hunt.tie() }
    if hunt.tick()?.event == :gripped { bites += 1 }
  }

  expect hunt.is_over() and hunt.morsel() is none and bites == 1
}

test "knots roll on through bites, a meal and the end of the hunt, as they would alone" (
  pace: Pace,
  waits: [u8; 8],
) {
  rocks: List<Rock> = [ledge(1000, 400), gap(1800), urchin(2400, 200), gap(3000)]
  morsels: List<Morsel> = [morsel(:shrimp, 1, 3)]
  var hunt = Hunt(Crevice { pace, lull: 90, grip: 30, rocks, morsels }), alone = Body()
  for wait in waits {
    _ = hunt.tie()
    _ = alone.tie()
    for _ in 0..wait {
      _ = hunt.tick()
      alone.roll(pace, [1800, 3000])
    }

    expect hunt.body == alone
  }
}

// Two Ledges, with a tide.
fn tidal_hunt() -> Hunt { Hunt(Crevice { ..levels[1].crevice, has_tide: true }) }

test "a knot rolls at 14 segments a second in the flood, 6 in the ebb and 12 on the neck" {
  var hunt = tidal_hunt(), places = List<Int>()
  _ = hunt.tie()
  for _ in 0..4 {
    places.push(hunt.body.knots[0].at)
    for _ in 0..100 { _ = hunt.tick() }
  }

  expect places == [200, 1600, 3000, 3696]
}

test "two presses that win the crab in a tide are both too early in still water" {
  expect play(tidal_hunt(), [130, 250, 550], ticks: 850)
    == [(420, :gripped), (421, :pried), (841, :gripped), (842, :pried)]
  expect play(Hunt(levels[1].crevice), [130, 250]) == [(420, :gripped), (465, :let_go)]
}

test "a jam lasts for 1.4 seconds in any tide" {
  pressed_at = each(0, 100, 200, 300)
  var hunt = Hunt(Crevice { ..levels[2].crevice, has_tide: true }), jammed = 0
  for now in 0..1000 {
    if now == pressed_at { _ = hunt.tie() }
    _ = hunt.tick()
    jammed += hunt.body.knots.count(knot => knot.jam_ticks > 0)
  }

  expect jammed == 140
}

test "the tide turns every 2 seconds, through bites, a meal and the end of the hunt" (
  waits: [u8; 8],
) {
  rocks: List<Rock> = [ledge(1000, 400), gap(1800), urchin(2400, 200)]
  morsels: List<Morsel> = [morsel(:shrimp, 1, 3)]
  var hunt = Hunt(Crevice { pace: 12, has_tide: true, lull: 90, grip: 30, rocks, morsels })
  var alone = Body(), now = 0
  for wait in waits {
    _ = hunt.tie()
    _ = alone.tie()
    for _ in 0..wait {
      is_flood = now / 200 % 2 == 0
      expect hunt.tide() == if is_flood { Tide.flood } else { Tide.ebb }
      _ = hunt.tick()
      alone.roll(if is_flood { 16 } else { 8 }, [1800])
      now += 1
    }

    expect hunt.body == alone
  }
}

// Bites come at ticks 280, 500, 720 and 940 until there's a meal, and a grip lasts for 40.
pub fn clam_bed() -> Crevice {
  Crevice {
    pace: 10,
    lull: 220,
    grip: 40,
    rocks: [ledge(900, 400), ledge(2000, 400), ledge(3100, 400)],
    morsels: [morsel(:clam, 1, 3), morsel(:clam, 2, 3)],
  }
}

test "a clam cracks with no break in the beat, and the next good bite frees it" {
  expect play(Hunt(clam_bed()), [200, 600, 710, 930], ticks: 1100) == [
    (280, :gripped), (281, :cracked), (500, :gripped), (501, :pried),
    (781, :gripped), (782, :cracked), (1001, :gripped), (1002, :pried),
  ]
}

test "a clam takes two bites again after one that's too weak" {
  expect play(Hunt(clam_bed()), [100, 430], ticks: 510).last() == (501, :pried)
  expect play(Hunt(clam_bed()), [100, 650], ticks: 950) == [
    (280, :gripped), (281, :cracked), (500, :gripped), (540, :let_go),
    (720, :gripped), (721, :cracked), (940, :gripped), (941, :pried),
  ]
}

// One knot cracks the clam at tick 401, and the next bite is at 740. Returns the tick at which it
// shut, and what shut it.
fn shutting(presses: [Int], flicks: [Int] = []) -> (Int, Event?) {
  crevice = hunt_among([urchin(1200, 100), ledge(2200, 100)], 1).crevice
  var hunt = Hunt(Crevice { ..crevice, morsels: [morsel(:clam, 1, 1)] }), now = 0
  loop {
    was_cracked = hunt.is_cracked
    if now == 200 or presses.has(now) {
      event = hunt.tie()?.event
      if was_cracked and not hunt.is_cracked { return (now, event) }
    }

    if flicks.has(now) {
      event = hunt.flick()?.event
      if was_cracked and not hunt.is_cracked { return (now, event) }
    }

    event = hunt.tick()?.event
    now += 1
    if was_cracked and not hunt.is_cracked { return (now, event) }
  }
}

test "a cracked clam shuts at the moment that the next bite fails, in whichever way" {
  expect shutting([]) == (770, :let_go)
  expect shutting([540, 600]) == (740, :fell_short)
  expect shutting([640]) == (740, :flinched)
  expect shutting([655]) == (750, :flinched)
  expect shutting([560, 750]) == (750, :pulled_off)
  expect shutting([750]) == (770, :let_go)
}

test "a flick shuts a cracked clam only by landing on an urchin during the grip" {
  expect shutting([700], flicks: [750]) == (750, :flinched)
  expect shutting([700], flicks: [760]) == (770, :let_go)

  // This knot lands on the urchin between the bites, and rolls on to the ledge.
  expect shutting([600], flicks: [650]) == (746, :pried)
}

type Pause = Int where 20 <= it <= 120

// This keeps its own list of the bites, and never asks whether a clam is cracked.
test "a clam comes loose exactly when two bites in a row each hold it with enough pull" (
  has_tide: Bool,
  pauses: [Pause; 30],
) {
  rocks: List<Rock> = [ledge(900, 600), urchin(1500, 100), ledge(2200, 800), gap(3000)]
  morsels: List<Morsel> = [morsel(:clam, 1, 5), morsel(:crab, 2, 5), morsel(:clam, 2, 4)]
  var hunt = Hunt(Crevice { pace: 12, has_tide, lull: 90, grip: 40, rocks, morsels })
  var bites = List<Bool>(), eaten = 0
  for pause in pauses {
    _ = hunt.tie()
    for _ in 0..pause {
      wanted = morsels.get(eaten) else return
      if hunt.is_holding() and hunt.pull() >= wanted.pull {
        bites[bites.size - 1] = true
        if wanted.prey != :clam or bites.get(bites.size - 2) == true {
          eaten += 1
          bites.clear()
        }
      }

      if hunt.ticks_to_bite == 1 { bites.push(false) }
      _ = hunt.tick()
      expect hunt.eaten == eaten
    }
  }
}

// The places of the knots just before a flick at tick `now`, and just after it.
fn flick_at(crevice: Crevice, presses: [Int], now: Int, flicks: [Int] = []) -> [List<Int>; 2] {
  var hunt = Hunt(crevice)
  for tick in 0..now {
    if presses.has(tick) { _ = hunt.tie() }
    if flicks.has(tick) { _ = hunt.flick() }
    _ = hunt.tick()
  }

  before = hunt.body.knots.map(knot => knot.at)
  _ = hunt.flick()
  [before, hunt.body.knots.map(knot => knot.at)]
}

test "in First Bite, a flick saves a late knot, and a second does nothing" {
  crevice = levels[0].crevice
  expect flick_at(crevice, [320], 360) == [[560], [1060]]
  expect flick_at(crevice, [320], 380, flicks: [360]) == [[1240], [1240]]
  expect play(Hunt(crevice), [320], flicks: [360, 380]) == [(420, :gripped), (433, :pried)]
  expect play(Hunt(crevice), [320]) == [(420, :gripped), (470, :let_go)]
}

test "in Two Ledges, each of two knots has its own flick" {
  crevice = levels[1].crevice
  expect flick_at(crevice, [220], 240) == [[400], [900]]
  expect flick_at(crevice, [220, 390], 400, flicks: [240]) == [[2500, 300], [2500, 800]]
  expect play(Hunt(crevice), [220, 390], flicks: [240, 400]) == [(420, :gripped), (435, :pried)]
}

test "in The Squeeze, a flick into the gap wins the grip, and a jammed knot's flick waits" {
  crevice = levels[2].crevice
  expect flick_at(crevice, [350], 520) == [[1900], [2200]]
  expect play(Hunt(crevice), [350], ticks: 600, flicks: [520]) == [(500, :gripped), (521, :pried)]
  expect flick_at(crevice, [100], 350) == [[2200], [2200]]
  expect flick_at(crevice, [100], 460, flicks: [350]) == [[2400], [2900]]
}

test "in Thorny Queue, a flick onto the urchin makes the jaws flinch at once" {
  crevice = levels[7].crevice
  expect flick_at(crevice, [400], 510) == [[1520], [2020]]
  expect play(Hunt(crevice), [400], ticks: 600, flicks: [510])
    == [(500, :gripped), (510, :flinched)]
}

test "in The Clam Bed, a flick cracks the clam, and its knot goes on to free it" {
  expect flick_at(clam_bed(), [275], 290) == [[350], [850]]
  expect play(Hunt(clam_bed()), [275], ticks: 600, flicks: [290])
    == [(280, :gripped), (291, :cracked), (500, :gripped), (501, :pried)]
}

test "a flick is five segments in the flood and in the ebb, and nothing on the neck" {
  expect flick_at(levels[12].crevice, [0], 100) == [[1600], [2100]]
  expect flick_at(levels[12].crevice, [200], 300) == [[800], [1300]]
  expect flick_at(levels[1].crevice, [0], 350) == [[3900], [3900]]
}

// The knot is at 1000 as it's flicked, and the grip goes on for ten ticks more.
test "a flick during a grip skips an urchin, a ledge or coral" {
  rock = each(urchin(1250, 300), ledge(1250, 300), coral(1250, 300))
  expect play(hunt_among([rock], 1), [340], flicks: [420]) == [(400, :gripped), (430, :let_go)]
}

test "a flick in the last tick of a grip still wins it, and one a tick later doesn't" {
  hunt = hunt_among([ledge(1500, 200)], 1)
  expect play(hunt, [350], flicks: [429]).last() == (430, :pried)
  expect play(hunt, [350], flicks: [430]).last() == (430, :let_go)
}
