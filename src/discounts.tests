import ./samples { offer }

test "a spare cent goes to the line that lost the most, or else to the first" {
  expect spread(offer(:amount(10)), [10, 10, 10]).shares == [3.34, 3.33, 3.33]
  expect spread(offer(:amount(1)), [1, 2, 4]).shares == [0.14, 0.29, 0.57]
}

test "an excluded line gets nothing, not even a spare cent" {
  expect spread(offer(:amount(0.01), [1]), [99, 1, 1]).shares == [0, 0.01, 0]
  expect spread(offer(:percent(50), [2]), [10, 99]).shares == [5, 0]
}

test "a percentage is rounded once, for the whole invoice" {
  tenth = spread(offer(:percent(10)), [0.05, 0.05, 0.05])
  expect tenth.amount == 0.02 and tenth.shares == [0.01, 0.01, 0]
}

test "each discount applies to what the earlier ones left" {
  spreads = stack([offer(:percent(50), [2]), offer(:amount(15)), offer(:percent(100))], [100, 100])
  expect spreads.map(each => each.shares) == [[50, 0], [5, 10], [45, 90]]
  expect spreads[2].left == [0, 0]
}

test "a percentage of nothing is nothing" {
  expect spread(offer(:percent(10), [1]), [5, 0]).shares == [0, 0]
}

test "a fixed discount may use up its lines, but no more" {
  expect spread(offer(:amount(5), [2]), [5, 9]).left == [0, 9]
  expect spread(offer(:amount(5.01), [2]), [5, 9]) fails TooLarge { amount: 5.01, base: 5, .. }
}
