fn Body.roll_for(edit self, ticks: Int, gaps: [Int] = []) {
  for _ in 0..ticks { @roll(10, gaps) }
}

fn Body.places(self) -> List<Int> { @knots.map(knot => knot.at) }

test "a knot starts at the tail, and costs four segments of reach until it slips off" {
  var body = Body()
  expect body.reach() == 6400
  expect body.tie()
  expect body.places() == [200] and body.reach() == 6000

  // It takes 330 ticks to the neck, and 115 more at twice the pace to the snout.
  body.roll_for(445)
  expect body.places() == [5800] and body.reach() == 6000
  body.roll_for(1)
  expect body.knots.is_empty() and body.reach() == 6400
}

test "a free knot rolls at its pace, and at twice that from the neck on" (pace: Pace) {
  var body = Body(), expected = 200
  expect body.tie()
  while expected < 5800 {
    expect body.places() == [expected]
    body.roll(pace, [])
    expected += if expected < 3500 { pace } else { 2 * pace }
  }

  expect body.places() == [5800]
}

test "a second knot has to wait until the first has left the tail" {
  var body = Body()
  expect body.tie()
  body.roll_for(39)
  expect not body.tie()
  body.roll_for(1)
  expect body.tie()
  expect body.places() == [600, 200]
}

test "the body holds six knots and no more" {
  var body = Body()
  for _ in 0..6 {
    expect body.tie()
    body.roll_for(40)
  }

  expect not body.tie()
  expect body.reach() == 4000
}

test "a new knot draws the head back through one that's about to slip off" {
  var body = Body()
  expect body.tie()
  body.roll_for(430)
  expect body.tie()
  expect body.knots.map(knot => knot.number) == [1]
}

test "each knot is in eight segments of its own" {
  var body = Body()
  expect body.tie()
  body.roll_for(70)
  expect body.tie()
  body.roll_for(20)
  drawn = body.segments().map(knot => if knot is some(number) { "{number}" } else { "-" })
  expect drawn.join("") == "--11111111---00000000" + "-".repeat(43)
}

test "a knot jams in a gap for 1.4 seconds, and the next one waits its turn" {
  var body = Body()
  for wait in [50, 80] {
    expect body.tie()
    body.roll_for(wait, gaps: [1495])
  }

  expect body.places() == [1495, 1000]
  body.roll_for(140, gaps: [1495])
  expect body.places() == [1495, 1095]
  body.roll_for(50, gaps: [1495])
  expect body.places() == [1995, 1495]
}

type Place = Int where 400 <= it <= 3500

test "every knot slips off in the end" (pace: Pace, gaps: [Place; 2], waits: [u8; 8]) {
  var body = Body()
  places: List<Int> = [gaps[0], gaps[1]]
  for wait in waits {
    _ = body.tie()
    for _ in 0..wait { body.roll(pace, places) }
  }

  for _ in 0..most_knots * 2 * ticks_in_a_jam + 6400 / pace { body.roll(pace, places) }
  expect body.knots.is_empty()
}
