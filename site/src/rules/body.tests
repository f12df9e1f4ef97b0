fn Body.roll_for(edit self, ticks: Int, gaps: [Int] = []) {
  for _ in 0..ticks { @roll(10, gaps) }
}

fn Body.places(self) -> List<Int> { @knots.map(knot => knot.at) }

test "a knot starts at the tail, and costs four segments of reach until it slips off" {
  var body = Body()
  expect body.reach() == 6400
  expect body.tie()
  expect body.places() == [200] and body.reach() == 6000

  // It takes 330 ticks to the neck, and 115 more at twice the pace to the snout.
  body.roll_for(445)
  expect body.places() == [5800] and body.reach() == 6000
  body.roll_for(1)
  expect body.knots.is_empty() and body.reach() == 6400
}

test "a free knot rolls at its pace, and at twice that from the neck on" (pace: Pace) {
  var body = Body(), expected = 200
  expect body.tie()
  while expected < 5800 {
    expect body.places() == [expected]
    body.roll(pace, [])
    expected += if expected < 3500 { pace } else { 2 * pace }
  }

  expect body.places() == [5800]
}

test "a second knot has to wait until the first has left the tail" {
  var body = Body()
  expect body.tie()
  body.roll_for(39)
  expect not body.tie()
  body.roll_for(1)
  expect body.tie()
  expect body.places() == [600, 200]
}

test "the body holds six knots and no more" {
  var body = Body()
  for _ in 0..6 {
    expect body.tie()
    body.roll_for(40)
  }

  expect not body.tie()
  expect body.reach() == 4000
}

test "a new knot draws the head back through one that's about to slip off" {
  var body = Body()
  expect body.tie()
  body.roll_for(430)
  expect body.tie()
  expect body.knots.map(knot => knot.number) == [1]
}

test "each knot is in eight segments of its own" {
  var body = Body()
  expect body.tie()
  body.roll_for(70)
  expect body.tie()
  body.roll_for(20)
  drawn = body.segments().map(knot => if knot is some(number) { "{number}" } else { "-" })
  expect drawn.join("") == "--11111111---00000000" + "-".repeat(43)
}

test "a knot jams in a gap for 1.4 seconds, and the next one waits its turn" {
  var body = Body()
  for wait in [50, 80] {
    expect body.tie()
    body.roll_for(wait, gaps: [1495])
  }

  expect body.places() == [1495, 1000]
  body.roll_for(140, gaps: [1495])
  expect body.places() == [1495, 1095]
  body.roll_for(50, gaps: [1495])
  expect body.places() == [1995, 1495]
}

// A knot for each wait, which is how long the body then rolls for.
fn body_after(waits: [Int], gaps: [Int] = []) -> Body {
  var body = Body()
  for wait in waits {
    expect body.tie()
    body.roll_for(wait, gaps: gaps)
  }

  body
}

fn Body.flicked(take self, gaps: [Int] = []) -> Body {
  @flick(gaps)
  self
}

test "a flick moves the newest knot five segments, once, and it then rolls on as usual" {
  var body = body_after([170, 10]).flicked()
  expect body.places() == [2000, 800] and body.tied_count == 2
  body.roll_for(10)
  expect body.places() == [2100, 900] and not body.can_flick() and body.flicked() == body
  expect body.tie()
  expect body.flicked().places() == [2100, 900, 500]
}

test "a flicked knot stops in the first gap on its way, and jams for 1.4 seconds" {
  gap = each(1201, 1450, 1700)
  var body = body_after([100]).flicked(gaps: [1700, gap, 1701])
  body.roll_for(140, gaps: [gap])
  expect body.places() == [gap]
  body.roll_for(1, gaps: [gap])
  expect body.places() == [gap + 10]
}

test "a jammed knot keeps its flick, which can take it out of the gap once it's free" {
  var body = body_after([100 + 139], gaps: [1200])
  expect not body.can_flick() and body.flicked(gaps: [1200]) == body
  body.roll_for(1, gaps: [1200])
  expect body.places() == [1200] and body.flicked(gaps: [1200]).places() == [1700]
}

test "a flick can carry a knot onto the neck, but does nothing there, or with no knot" {
  expect body_after([329]).flicked().places() == [3990]
  for body in [body_after([330]), Body()] { expect not body.can_flick() and body.flicked() == body }
}

test "a flicked knot stops against the one ahead, and has then had its flick" {
  (wait, place) = each((91, 700), (90, 700), (89, 690), (41, 210), (40, 200))
  body = body_after([wait, 0]).flicked()
  expect body.places() == [200 + 10 * wait, place] and not body.can_flick()
}

test "a knot that's flicked at a gap with another in it piles up, and doesn't jam" {
  body = body_after([120, 55], gaps: [1200]).flicked(gaps: [1200])
  expect body.places() == [1200, 800] and body.knots[1].jam_ticks == 0
}

type Place = Int where 400 <= it <= 3500

test "every knot slips off in the end" (pace: Pace, gaps: [Place; 2], waits: [u8; 8]) {
  var body = Body()
  places: List<Int> = [gaps[0], gaps[1]]
  for wait in waits {
    _ = body.tie()
    for _ in 0..wait { body.roll(pace, places) }
  }

  for _ in 0..most_knots * 2 * ticks_in_a_jam + 6400 / pace { body.roll(pace, places) }
  expect body.knots.is_empty()
}

// This creeps forward a place at a time, and keeps its own list of the knots that have been
// flicked.
test "a flick agrees with a slow model, among any gaps and knots" (
  pace: Pace,
  places: [Place; 3],
  moves: [(Bool, u8); 16],
) {
  gaps: List<Int> = [places[0], places[1], places[2]]
  var body = Body(), flicked = List<Int>()
  for (is_pressed, wait) in moves {
    if is_pressed { _ = body.tie() }
    for _ in 0..wait / 2 { body.roll(pace, gaps) }
    var expected = body.knots.map(knot => (knot.at, knot.jam_ticks > 0))
    newest = body.tied_count - 1
    if expected.last() is some((from, false)) and from < 3500 and not flicked.has(newest) {
      flicked.push(newest)
      _ = expected.pop()
      var at = from, is_jammed = false
      while at < from + 500 and not is_jammed and not expected.any(other => other.0 == at + 400) {
        at += 1
        is_jammed = gaps.has(at)
      }

      expected.push((at, is_jammed))
    }

    body.flick(gaps)
    expect body.knots.map(knot => (knot.at, knot.jam_ticks > 0)) == expected
    expect body.tied_count == newest + 1
  }
}
