import ./body { Pace }
import ./crevice { morsel }
import ./playing { crevice_among, crevice_named, play_hunt }
import ./rocks { Rock, coral, gap, ledge, urchin }

// What the jaws do in a crevice, and when.
fn jaws(
  crevice: Crevice,
  presses: [Int],
  until: Int = 500,
  flicks: [Int] = [],
) -> List<(Int, Event)> {
  play_hunt(crevice, presses, until, flicks: flicks).events()
}

test "with no knots, the jaws grip and let go" {
  expect jaws(crevice_among([ledge(2200, 400)], 1), []) == [(400, :gripped), (430, :let_go)]
}

test "a knot has to be on the rock at some moment of the grip" {
  crevice = crevice_among([ledge(2200, 400)], 1)
  expect jaws(crevice, [179]) == [(400, :gripped), (430, :let_go)]
  expect jaws(crevice, [180]) == [(400, :gripped), (401, :pried)]
  expect jaws(crevice, [249]) == [(400, :gripped), (430, :pried)]
  expect jaws(crevice, [250]) == [(400, :gripped), (430, :let_go)]
}

test "two knots have to pull at the same moment" {
  crevice = crevice_among([ledge(1200, 100), ledge(2200, 100)], 2)
  expect jaws(crevice, [200, 300]).last() == (401, :pried)
  expect jaws(crevice, [200, 320]).last() == (430, :let_go)
}

test "one knot on coral pulls as hard as two on ledges" {
  expect jaws(crevice_among([coral(2200, 100)], 2), [200]).last() == (401, :pried)
  expect jaws(crevice_among([coral(2200, 100)], 3), [200]).last() == (430, :let_go)
}

test "a pile in a gap pries a morsel loose" {
  expect jaws(crevice_among([gap(1800)], 3), [150, 190, 230]).last() == (401, :pried)
}

test "with a knot too many, the jaws fall short however hard the knots pull" {
  expect jaws(crevice_among([gap(1800)], 3), [150, 190, 230, 270]) == [(400, :fell_short)]
}

test "a knot too many during the grip drags the jaws off" {
  crevice = crevice_among([ledge(2200, 100)], 1, most_knots: 1)
  expect jaws(crevice, [220]) == [(400, :gripped), (416, :pried)]
  expect jaws(crevice, [220, 410]) == [(400, :gripped), (410, :pulled_off)]
}

test "a press during the grip does no harm while the morsel is still in reach" {
  crevice = crevice_among([ledge(2200, 100)], 1, most_knots: 2)
  now = each(400..430)
  expect jaws(crevice, [now]) == [(400, :gripped), (430, :let_go)]
  expect jaws(crevice, [220, now]) == [(400, :gripped), (416, :pried)]
}

test "a knot on an urchin spoils a bite, or ends a grip" {
  rocks = [urchin(1200, 100), ledge(2200, 100)]
  expect jaws(crevice_among(rocks, 1), [200, 300]) == [(400, :flinched)]
  expect jaws(crevice_among(rocks, 1), [220, 315]) == [(400, :gripped), (410, :flinched)]
}

test "the bites keep their beat, whichever way the last one failed" {
  crevice = crevice_among([urchin(1200, 100)], 1, most_knots: 1)
  expect jaws(crevice, [560, 600, 980, 1300, 1430, 1665], until: 2110) == [
    (400, :gripped),
    (430, :let_go),
    (740, :fell_short),
    (1080, :flinched),
    (1420, :gripped),
    (1430, :pulled_off),
    (1760, :fell_short),
    (2100, :gripped),
  ]
}

test "a meal puts the next bite off by the 0.6 seconds that it takes to swallow" {
  crevice = crevice_among([ledge(2200, 400)], 1)
  two_crabs = Crevice { ..crevice, morsels: crevice.morsels + crevice.morsels }
  expect jaws(two_crabs, [200], until: 1150)
    == [(400, :gripped), (401, :pried), (801, :gripped), (831, :let_go), (1141, :gripped)]
}

test "the eel stops biting once it has eaten everything" {
  played = play_hunt(crevice_among([gap(1800)], 1), [200], 2000)
  expect played.hunt.is_over() and played.hunt.morsel() is none
  expect played.events() == [(400, :gripped), (401, :pried)]
}

test "knots roll on through bites, a meal and the end of the hunt, as they would alone" (
  pace: Pace,
  waits: [u8; 8],
) {
  rocks: List<Rock> = [ledge(1000, 400), gap(1800), urchin(2400, 200), gap(3000)]
  morsels: List<Morsel> = [morsel(:shrimp, 1, 3)]
  var hunt = Hunt(Crevice { pace, lull: 90, grip: 30, rocks, morsels }), alone = Body()
  for wait in waits {
    _ = hunt.tie()
    _ = alone.tie()
    for _ in 0..wait {
      _ = hunt.tick()
      alone.roll(pace, [1800, 3000])
    }

    expect hunt.body == alone
  }
}

const tidal = Crevice { ..crevice_named("Two Ledges"), has_tide: true }

test "a knot rolls at 14 segments a second in the flood, 6 in the ebb and 12 on the neck" {
  var hunt = Hunt(tidal), places = List<Int>()
  _ = hunt.tie()
  for _ in 0..4 {
    places.push(hunt.body.knots[0].at)
    for _ in 0..100 { _ = hunt.tick() }
  }

  expect places == [200, 1600, 3000, 3696]
}

test "two presses that win the crab in a tide are both too early in still water" {
  expect jaws(tidal, [130, 250, 550], until: 850)
    == [(420, :gripped), (421, :pried), (841, :gripped), (842, :pried)]
  expect jaws(crevice_named("Two Ledges"), [130, 250]) == [(420, :gripped), (465, :let_go)]
}

test "a jam lasts for 1.4 seconds in any tide" {
  pressed_at = each(0, 100, 200, 300)
  var hunt = Hunt(Crevice { ..crevice_named("The Squeeze"), has_tide: true }), jammed = 0
  for now in 0..1000 {
    if now == pressed_at { _ = hunt.tie() }
    _ = hunt.tick()
    jammed += hunt.body.knots.count(knot => knot.jam_ticks > 0)
  }

  expect jammed == 140
}

test "the tide turns every 2 seconds, through bites, a meal and the end of the hunt" (
  waits: [u8; 8],
) {
  rocks: List<Rock> = [ledge(1000, 400), gap(1800), urchin(2400, 200)]
  morsels: List<Morsel> = [morsel(:shrimp, 1, 3)]
  var hunt = Hunt(Crevice { pace: 12, has_tide: true, lull: 90, grip: 30, rocks, morsels })
  var alone = Body(), now = 0
  for wait in waits {
    _ = hunt.tie()
    _ = alone.tie()
    for _ in 0..wait {
      is_flood = now / 200 % 2 == 0
      expect hunt.tide() == if is_flood { Tide.flood } else { Tide.ebb }
      _ = hunt.tick()
      alone.roll(if is_flood { 16 } else { 8 }, [1800])
      now += 1
    }

    expect hunt.body == alone
  }
}

// Bites come at ticks 280, 500, 720 and 940 until there's a meal, and a grip lasts for 40.
const clam_bed = crevice_named("The Clam Bed")

test "a clam cracks with no break in the beat, and the next good bite frees it" {
  expect jaws(clam_bed, [200, 600, 710, 930], until: 1100) == [
    (280, :gripped), (281, :cracked), (500, :gripped), (501, :pried),
    (781, :gripped), (782, :cracked), (1001, :gripped), (1002, :pried),
  ]
}

test "a clam takes two bites again after one that's too weak" {
  expect jaws(clam_bed, [100, 430], until: 510).last() == (501, :pried)
  expect jaws(clam_bed, [100, 650], until: 950) == [
    (280, :gripped), (281, :cracked), (500, :gripped), (540, :let_go),
    (720, :gripped), (721, :cracked), (940, :gripped), (941, :pried),
  ]
}

// One knot cracks the clam at tick 401, and the next bite is at 740. Returns the tick at which that
// bite ends, and how. The clam has to stay cracked until just then.
fn second_bite(presses: [Int], flicks: [Int] = []) -> (Int, Event) {
  crevice = Crevice {
    ..crevice_among([urchin(1200, 100), ledge(2200, 100)], 1),
    morsels: [morsel(:clam, 1, 1)],
  }

  all_presses = [200] + presses
  (end, event) = jaws(crevice, all_presses, until: 770, flicks: flicks)
      .first_where(((now, what)) => now > 401 and what != :gripped)
    else panic("every bite ends")
  expect play_hunt(crevice, all_presses, end - 1, flicks: flicks).hunt.is_cracked
  expect not play_hunt(crevice, all_presses, end, flicks: flicks).hunt.is_cracked
  (end, event)
}

test "a cracked clam shuts at the moment that the next bite fails, in whichever way" {
  expect second_bite([]) == (770, :let_go)
  expect second_bite([540, 600]) == (740, :fell_short)
  expect second_bite([640]) == (740, :flinched)
  expect second_bite([655]) == (750, :flinched)
  expect second_bite([560, 750]) == (750, :pulled_off)
  expect second_bite([750]) == (770, :let_go)
}

test "a flick shuts a cracked clam only by landing on an urchin during the grip" {
  expect second_bite([700], flicks: [750]) == (750, :flinched)
  expect second_bite([700], flicks: [760]) == (770, :let_go)

  // This knot lands on the urchin between the bites, and rolls on to the ledge.
  expect second_bite([600], flicks: [650]) == (746, :pried)
}

type Pause = Int where 20 <= it <= 120

// This keeps its own list of the bites, and never asks whether a clam is cracked.
test "a clam comes loose exactly when two bites in a row each hold it with enough pull" (
  has_tide: Bool,
  pauses: [Pause; 30],
) {
  rocks: List<Rock> = [ledge(900, 600), urchin(1500, 100), ledge(2200, 800), gap(3000)]
  morsels: List<Morsel> = [morsel(:clam, 1, 5), morsel(:crab, 2, 5), morsel(:clam, 2, 4)]
  var hunt = Hunt(Crevice { pace: 12, has_tide, lull: 90, grip: 40, rocks, morsels })
  var bites = List<Bool>(), eaten = 0
  for pause in pauses {
    _ = hunt.tie()
    for _ in 0..pause {
      wanted = morsels.get(eaten) else return
      if hunt.is_holding() and hunt.pull() >= wanted.pull {
        bites[bites.size - 1] = true
        if wanted.prey != :clam or bites.get(bites.size - 2) == true {
          eaten += 1
          bites.clear()
        }
      }

      if hunt.ticks_to_bite == 1 { bites.push(false) }
      _ = hunt.tick()
      expect hunt.eaten == eaten
    }
  }
}

// The places of the knots just before a flick at tick `now`, and just after it.
fn flick_at(crevice: Crevice, presses: [Int], now: Int, flicks: [Int] = []) -> [List<Int>; 2] {
  var hunt = play_hunt(crevice, presses, now, flicks: flicks).hunt
  before = hunt.body.knots.map(knot => knot.at)
  _ = hunt.flick()
  [before, hunt.body.knots.map(knot => knot.at)]
}

test "in First Bite, a flick saves a late knot, and a second does nothing" {
  crevice = crevice_named("First Bite")
  expect flick_at(crevice, [320], 360) == [[560], [1060]]
  expect flick_at(crevice, [320], 380, flicks: [360]) == [[1240], [1240]]
  expect jaws(crevice, [320], flicks: [360, 380]) == [(420, :gripped), (433, :pried)]
  expect jaws(crevice, [320]) == [(420, :gripped), (470, :let_go)]
}

test "in Two Ledges, each of two knots has its own flick" {
  crevice = crevice_named("Two Ledges")
  expect flick_at(crevice, [220], 240) == [[400], [900]]
  expect flick_at(crevice, [220, 390], 400, flicks: [240]) == [[2500, 300], [2500, 800]]
  expect jaws(crevice, [220, 390], flicks: [240, 400]) == [(420, :gripped), (435, :pried)]
}

test "in The Squeeze, a flick into the gap wins the grip, and a jammed knot's flick waits" {
  crevice = crevice_named("The Squeeze")
  expect flick_at(crevice, [350], 520) == [[1900], [2200]]
  expect jaws(crevice, [350], until: 600, flicks: [520]) == [(500, :gripped), (521, :pried)]
  expect flick_at(crevice, [100], 350) == [[2200], [2200]]
  expect flick_at(crevice, [100], 460, flicks: [350]) == [[2400], [2900]]
}

test "in Thorny Queue, a flick onto the urchin makes the jaws flinch at once" {
  crevice = crevice_named("Thorny Queue")
  expect flick_at(crevice, [400], 510) == [[1520], [2020]]
  expect jaws(crevice, [400], until: 600, flicks: [510]) == [(500, :gripped), (510, :flinched)]
}

test "in The Clam Bed, a flick cracks the clam, and its knot goes on to free it" {
  expect flick_at(clam_bed, [275], 290) == [[350], [850]]
  expect jaws(clam_bed, [275], until: 600, flicks: [290])
    == [(280, :gripped), (291, :cracked), (500, :gripped), (501, :pried)]
}

test "a flick is five segments in the flood and in the ebb, and nothing on the neck" {
  expect flick_at(crevice_named("Turn of the Tide"), [0], 100) == [[1600], [2100]]
  expect flick_at(crevice_named("Turn of the Tide"), [200], 300) == [[800], [1300]]
  expect flick_at(crevice_named("Two Ledges"), [0], 350) == [[3900], [3900]]
}

// The knot is at 1000 as it's flicked, and the grip goes on for ten ticks more.
test "a flick during a grip skips an urchin, a ledge or coral" {
  rock = each(urchin(1250, 300), ledge(1250, 300), coral(1250, 300))
  expect jaws(crevice_among([rock], 1), [340], flicks: [420]) == [(400, :gripped), (430, :let_go)]
}

test "a flick in the last tick of a grip still wins it, and one a tick later doesn't" {
  crevice = crevice_among([ledge(1500, 200)], 1)
  expect jaws(crevice, [350], flicks: [429]).last() == (430, :pried)
  expect jaws(crevice, [350], flicks: [430]).last() == (430, :let_go)
}
