test "the crevices come in order, and the last leads to the open reef" {
  expect Outing.crevice(10).next(7, 99) == :crevice(11)
  expect Outing.crevice(11).next(10, 99) == :crevice(12)
  expect Outing.crevice(17).next(10, 99) == :open_reef(Run { seed: 99 })
  expect Outing.title(17).next(10, 99) == :title(0)
}

test "the open reef takes wasted knots from the spares, and gives one back for a clean crevice" {
  // The first crevice has two ledges, so its par is 3.
  start = Outing.open_reef(Run { seed: 1, spares: 2 })
  expect start.new_round().knots_left() == 5
  expect start.next(5, 99) == :open_reef(Run { seed: 1, depth: 1, spares: 0 })
  expect start.next(3, 99) == :open_reef(Run { seed: 1, depth: 1, spares: 3 })
}
