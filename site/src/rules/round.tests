import ./crevice { morsel }
import ./hunt { Event }
import ./playing { crevice_among, crevice_named, play_round }
import ./reef { LevelIndex, levels }
import ./rocks { ledge, urchin }

// A knot that's tied at two seconds is on the ledge at the first bite, at four.
fn one_ledge(pull: Int) -> Crevice { crevice_among([ledge(2200, 400)], pull) }

test "a press that's a moment early is kept, and one that's much too early is refused" {
  var round = Round(one_ledge(1))
  expect round.press() == [:tied]
  expect round.advance(0.125) == [] and round.press() == []
  expect round.advance(0.25) == [:refused]
  expect round.press() == [] and round.press() == []
  expect round.advance(0.75) == [:tied]
}

// The first knot leaves the tail after 40 ticks.
test "an early press is kept for 0.15 seconds exactly, and ties its knot as soon as there's room" {
  early = each(1..=40)
  var round = Round(one_ledge(1))
  expect round.press() == [:tied]
  played = play_round(round, [40 - early], 100)
  answer = if early <= 15 { (40, Cue.tied) } else { (40 - early + 15, Cue.refused) }
  expect played.cues == [answer]
  expect played.round.hunt.body.tied_count == if early <= 15 { 2 } else { 1 }
}

test "a kept press is tied during a grip too, and is cued if it drags the jaws off" {
  var round = Round(crevice_among([ledge(2200, 400)], 1, most_knots: 1))
  _ = round.advance(3.75)
  expect round.press() == [:tied]
  expect round.advance(0.375) == [:jaws(:gripped)] and round.press() == []
  expect round.advance(0.125) == [:tied, :jaws(:pulled_off)]
}

test "a kept press costs nothing if the last morsel comes loose first" {
  var round = Round(one_ledge(1))
  for seconds in [2.0, 1.6875, 0.25] {
    _ = round.advance(seconds)
    _ = round.press()
  }

  expect round.advance(0.5) == [:jaws(:gripped), :jaws(:pried)]
  expect round.hunt.body.tied_count == 2
}

test "a knot's whole journey is cued, and there's no tying once the meal is over" {
  var round = Round(one_ledge(1))
  _ = round.advance(2.0)
  _ = round.press()
  expect round.advance(5.0) == [:braced(2000, :on_ledge), :jaws(:gripped), :jaws(:pried), :slipped]
  expect round.report() == :ate(:crab)
  expect round.press() == [] and round.hunt.body.tied_count == 1
}

test "a knot that a press hurries off the head is cued as slipping off" {
  var round = Round(one_ledge(1))
  _ = round.press()
  _ = round.advance(4.375)
  expect round.press() == [:tied, :slipped] and round.hunt.body.knots.size == 1
}

test "a failed grip reports the best pull that it had, and the report then fades" {
  var round = Round(one_ledge(2))
  _ = round.advance(2.0)
  _ = round.press()
  _ = round.advance(2.5)
  expect round.hunt.pull() == 0 and round.report() == :too_weak(1, 2)
  _ = round.advance(4.0)
  expect round.report() is none
}

// A shrimp and then a lobster, which leave the reach for one knot. Bites come at 4 seconds, and
// after a meal at 8. Returns the report just after the bite or the grip that ends at `end`.
fn report_after(presses: [Int], end: Int) -> Report? {
  crevice = Crevice {
    ..crevice_among([urchin(1200, 200), ledge(2200, 400)], 1),
    morsels: [morsel(:shrimp, 1, 1), morsel(:lobster, 4, 1)],
  }

  play_round(Round(crevice), presses, end).round.report()
}

test "the report names what went wrong, and the morsel that it went wrong with" {
  expect report_after([], 430) is none
  expect report_after([100], 430) == :too_weak(0, 1)
  expect report_after([100, 200], 400) == :fell_short
  expect report_after([300], 400) == :flinched
  expect report_after([100, 410], 410) == :pulled_off
  expect report_after([200], 401) == :ate(:shrimp)
  expect report_after([200, 600], 831) == :too_weak(1, 4)
}

test "each meal is reported by its own name" {
  var round = Round(crevice_named("Long Reach"), is_piloted: true), reports = List<Report?>()
  for _ in 0..1500 {
    if round.advance(0.01).has(:jaws(:pried)) { reports.push(round.report()) }
  }

  expect reports == [Report.ate(:crab), Report.ate(:octopus), Report.ate(:lobster)]
}

// A frame lasts for some 64ths of a second, which add up exactly, and may begin with a press and a
// flick.
type Frame = (Bool, Bool, FrameLength)
type FrameLength = Int where 0 <= it <= 16

// In the reef's own crevices, random presses seldom come during a grip. Here many of them do.
fn busy_crevice() -> Crevice {
  Crevice {
    pace: 14,
    lull: 70,
    grip: 50,
    rocks: [ledge(1500, 200), urchin(2400, 100)],
    morsels: [morsel(:shrimp, 1, 2), morsel(:crab, 2, 5)],
  }
}

fn try_press(edit hunt: Hunt, edit pressed_at: Int?, now: Int) -> List<Event> {
  at = pressed_at else return []
  if now - at > 15 or not hunt.body.has_room() { return [] }
  pressed_at = none
  if not hunt.is_over() and hunt.tie()?.event is some(event) { [event] } else { [] }
}

test "a round agrees with a plain hunt, for any presses, flicks and frames" (
  index: LevelIndex,
  is_busy: Bool,
  has_flicks: Bool,
  frames: [Frame; 24],
) {
  crevice = if is_busy { busy_crevice() } else { levels[index].crevice }
  var round = Round(crevice), hunt = Hunt(crevice)
  var elapsed = 0, ticks = 0, pressed_at: Int? = none
  var heard = List<Event>(), happened = List<Event>()

  // The frames come round ten times, so that there's time for several bites.
  for _ in 0..10 {
    for (is_pressed, is_flicked, length) in frames {
      var cues = if is_pressed { round.press() } else { List<Cue>() }
      flicks = has_flicks and is_flicked
      if flicks { cues.append(round.flick()) }
      cues.append(round.advance(F64(length) / 64.0))
      for cue in cues {
        if cue is :jaws(event) { heard.push(event) }
      }

      // A press is tried as it's made, and then after each tick.
      if is_pressed {
        pressed_at = ticks
        happened.append(try_press(edit hunt, edit pressed_at, ticks))
      }

      if flicks and not hunt.is_over() and hunt.flick()?.event is some(event) {
        happened.push(event)
      }

      elapsed += length
      while ticks < elapsed * 100 / 64 {
        if hunt.tick()?.event is some(event) { happened.push(event) }
        ticks += 1
        happened.append(try_press(edit hunt, edit pressed_at, ticks))
      }

      expect round.hunt == hunt
      if round.report() is some(:too_weak(pull, needed)) { expect pull < needed }
    }
  }

  expect heard == happened
}

type Pause = Int where 0 <= it <= 200

test "the cues account for every knot that comes or goes" (index: LevelIndex, pauses: [Pause; 24]) {
  var round = Round(levels[index].crevice), knots = 0
  for pause in pauses {
    for tick in 0..=pause {
      cues = if tick == 0 { round.press() } else { round.advance(0.01) }
      knots += cues.count(cue => cue == :tied) - cues.count(cue => cue == :slipped)
      expect knots == round.hunt.body.knots.size
    }
  }
}

test "the frame rate makes no difference" {
  var coarse = Round(one_ledge(1)), fine = Round(one_ledge(1))
  _ = coarse.press()
  _ = fine.press()
  _ = coarse.advance(3.0)
  for _ in 0..384 { _ = fine.advance(1.0 / 128.0) }
  expect coarse.hunt.body.knots == fine.hunt.body.knots
}

test "the last knot can still win, and the eel is spent only once it has slipped off" {
  for (pull, is_spent) in [(1, false), (2, true)] {
    var round = Round(one_ledge(pull), allowance: 1)
    _ = round.advance(2.0)
    expect round.press() == [:tied]
    _ = round.advance(1.0)
    expect round.press() == [:refused] and not round.is_spent()
    _ = round.advance(4.0)
    expect round.is_spent() == is_spent
  }
}

// A knot slips off 446 ticks after its press, and the second grip runs from tick 740 to 770.
test "the eel rests from the tick that its run ends, even in the middle of a bite" {
  pressed_at = each(280..=330)
  var round = play_round(Round(one_ledge(2), allowance: 1), [pressed_at], pressed_at).round
  var cues = List<Cue>()
  while not round.is_spent() { cues = round.advance(0.01) }
  expect cues == [:slipped] and not round.hunt.is_holding()
  expect round.advance(10.0) == [] and round.hunt.ticks_to_bite == 400
}

const clam_bed = crevice_named("The Clam Bed")

// What has been cued of the bites' ends and the clam by tick `now`, and the report then.
fn clam_news(round: Round, presses: [Int], now: Int) -> (List<Cue>, Report?) {
  played = play_round(round, presses, now)
  cues = played.cues.map(((_, cue)) => cue).filter(cue => cue != :jaws(:gripped))
  (cues.filter(cue => cue is :jaws(_) | :clam_shut), played.round.report())
}

test "a crack is cued and reported, and a meal isn't taken for a shutting" {
  expect clam_news(Round(clam_bed), [200], 281) == ([:jaws(:cracked)], :cracked)
  expect clam_news(Round(clam_bed), [200], 501) == ([:jaws(:cracked), :jaws(:pried)], :ate(:clam))
}

test "a shutting is cued and reported with its cause, even with no knots in the body" {
  round = Round(clam_bed)
  expect clam_news(round, [0], 540)
    == ([:jaws(:cracked), :jaws(:let_go), :clam_shut], :clam_shut(:too_weak(0, 1)))
  expect clam_news(round, [200, 320, 375, 430], 500)
    == ([:jaws(:cracked), :jaws(:fell_short), :clam_shut], :clam_shut(:fell_short))
  expect clam_news(round, [100, 270, 390, 470, 510], 511)
    == ([:jaws(:cracked), :jaws(:pulled_off), :clam_shut], :clam_shut(:pulled_off))
}

test "a bite that fails on a shut clam doesn't shut it again" {
  expect clam_news(Round(clam_bed), [50], 320) == ([:jaws(:let_go)], :too_weak(0, 1))
}

// The knot slips off 446 ticks after its press, and the second grip runs from tick 500 to 540.
test "a run whose last knot only cracks a clam ends in silence, with nothing eaten" {
  (pressed_at, is_cracked) = each((0, true), (90, false))
  start = Round(clam_bed, allowance: 1)
  expect clam_news(start, [pressed_at], 1500).0 == [:jaws(:cracked)]
  round = play_round(start, [pressed_at], 1500).round
  expect round.is_spent() and round.hunt.eaten == 0 and round.hunt.is_cracked == is_cracked
}

test "a flick is cued, and so is what its knot lands on, but not what it skips" {
  var squeeze = play_round(Round(crevice_named("The Squeeze")), [350], 520).round
  expect squeeze.flick() == [:flicked(1900, 2200), :braced(2200, :jammed)]
  var thorny = play_round(Round(crevice_named("Thorny Queue")), [400], 510).round
  expect thorny.flick() == [:flicked(1520, 2020), :braced(2020, :on_urchin), :jaws(:flinched)]
  expect thorny.report() == :flinched
  var skipping = play_round(Round(crevice_named("Thorny Queue")), [0], 135).round
  expect skipping.flick() == [:flicked(1820, 2320)]
}

// In Second Thoughts, this knot cracks the clam from the near ledge. The next grip begins at
// tick 480.
test "a flick that shuts a clam is cued and reported as that" {
  var round = play_round(Round(crevice_named("Second Thoughts")), [160], 485).round
  expect round.flick()
    == [:flicked(2800, 3300), :braced(3300, :on_urchin), :jaws(:flinched), :clam_shut]
  expect round.report() == :clam_shut(:flinched)
}

test "a flick that can't be made is silent, and isn't kept for the next knot" {
  var round = Round(one_ledge(1))
  expect not round.can_flick() and round.flick() == []
  expect play_round(round, [0], 10).round.hunt.body.knots[0].at == 300
}

test "nobody can flick the pilot's knots, or a knot after the last meal" {
  piloted = play_round(Round(crevice_named("First Bite"), is_piloted: true), [], 300).round
  for before in [piloted, play_round(Round(one_ledge(1)), [200, 390], 410).round] {
    var round = copy before
    expect round.hunt.body.can_flick() and not round.can_flick()
    expect round.flick() == [] and round == before
  }
}

test "a run's last knot can be flicked, and the flick costs nothing" {
  var round = play_round(Round(one_ledge(1), allowance: 1), [260], 260).round
  expect round.knots_left() == 0 and round.flick() == [:flicked(200, 700)]
  expect round.knots_left() == 0 and round.advance(2.0).has(:jaws(:pried))
}

test "a flick ties no knot itself, but makes room for a press that's being kept" {
  var round = play_round(Round(one_ledge(1)), [0, 10], 10).round
  expect round.flick() == [:flicked(300, 800)] and round.hunt.body.tied_count == 1
  expect round.advance(0.5) == [:tied]
}

// The ledge runs from 2000 to 2400, and the grip from tick 400 to 430.
test "a failed grip's report counts a flicked knot that was braced for just one tick" {
  expect play_round(Round(one_ledge(2)), [240], 430, flicks: [410]).round.report()
    == :too_weak(1, 2)
}

test "a failed grip's report never says that the knots pulled enough" {
  expect play_round(Round(one_ledge(1)), [230], 430, flicks: [410]).round.report()
    == :too_weak(0, 1)
}
