fn Body.roll_for(edit self, ticks: Int) {
  for _ in 0..ticks { @roll(10) }
}

fn Body.places(self) -> List<Int> { @knots.map(knot => knot.at) }

test "a knot starts at the tail, and costs four segments of reach until it slips off" {
  var body = Body()
  expect body.reach() == 6400
  expect body.tie()
  expect body.places() == [200] and body.reach() == 6000

  // It takes 330 ticks to the neck, and 115 more at twice the pace to the snout.
  body.roll_for(445)
  expect body.places() == [5800] and body.reach() == 6000
  body.roll_for(1)
  expect body.knots.is_empty() and body.reach() == 6400
}

test "a second knot has to wait until the first has left the tail" {
  var body = Body()
  expect body.tie()
  body.roll_for(39)
  expect not body.tie()
  body.roll_for(1)
  expect body.tie()
  expect body.places() == [600, 200]
}

test "the body holds six knots and no more" {
  var body = Body()
  for _ in 0..6 {
    expect body.tie()
    body.roll_for(40)
  }

  expect not body.tie()
  expect body.reach() == 4000
}

test "a new knot draws the head back through one that's about to slip off" {
  var body = Body()
  expect body.tie()
  body.roll_for(430)
  expect body.tie()
  expect body.knots.map(knot => knot.number) == [1]
}

test "each knot is in eight segments of its own" {
  var body = Body()
  expect body.tie()
  body.roll_for(70)
  expect body.tie()
  body.roll_for(20)
  drawn = body.segments().map(knot => if knot is some(number) { "{number}" } else { "-" })
  expect drawn.join("") == "--11111111---00000000" + "-".repeat(43)
}
