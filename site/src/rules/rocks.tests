fn roll_for(edit body: Body, ticks: Int, rocks: [Rock]) {
  for _ in 0..ticks { body.roll(10, gaps(rocks)) }
}

test "a knot braces from one end of a rock to the other" {
  rocks = [ledge(1000, 400), coral(2000, 200), urchin(3000, 200)]
  var body = Body(), changes = List<(Int, Brace, Int)>(), last = Brace.loose
  expect body.tie()
  for _ in 0..400 {
    roll_for(edit body, 1, rocks)
    brace = braces(body, rocks)[0]
    if brace != last { changes.push((body.knots[0].at, brace, pull(body, rocks))) }
    last = brace
  }

  expect changes == [
    (800, :on_ledge, 1),
    (1210, :loose, 0),
    (1900, :on_coral, 2),
    (2110, :loose, 0),
    (2900, :on_urchin, 0),
    (3110, :loose, 0),
  ]
}

test "knots pile up behind a jammed one, and pull only once they touch it" {
  rocks = [gap(2000)]
  var body = Body()
  for wait in [40, 60, 80] {
    expect body.tie()
    roll_for(edit body, wait, rocks)
  }

  expect braces(body, rocks) == [:jammed, :piled, :loose] and pull(body, rocks) == 2
  roll_for(edit body, 20, rocks)
  expect braces(body, rocks) == [:jammed, :piled, :piled] and pull(body, rocks) == 3

  // Once the first has squeezed through, the others roll on behind it and nothing is braced.
  roll_for(edit body, 130, rocks)
  expect braces(body, rocks) == [:loose, :loose, :loose]
}
