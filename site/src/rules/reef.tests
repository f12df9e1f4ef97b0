import ./hunt { Hunt }
import ./pilot { knots_to_clear }

test "every crevice can be cleared in par, with a meal at every bite" {
  expect levels.size == level_count
  expect levels.map(level => knots_to_clear(level.crevice)) == levels.map(level => some(level.par))
}

test "pressing as fast as possible wins nothing" {
  for level in levels {
    var hunt = Hunt(level.crevice)
    for _ in 0..6000 {
      _ = hunt.tie()
      _ = hunt.tick()
    }

    expect hunt.eaten == 0
  }
}

test "par earns three pearls, and twice par earns two" {
  expect [4, 5, 6, 10, 11].map(knots => levels[1].pearls_for(knots)) == [3, 3, 2, 2, 1]
}
