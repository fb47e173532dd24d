import ./money { Percent, max_amount }

fn added(percent: Percent) -> Group { Group { rate: :percent(percent), includes_tax: false } }
fn included(percent: Percent) -> Group { Group { rate: :percent(percent), includes_tax: true } }

test "a spare cent goes to the amount that lost the most, or else to the first" {
  expect added(20).spread([0.12, 0.12, 0.12], earlier: 0) == [0.03, 0.02, 0.02]
  expect added(20).spread([1.01, 1.02, 1.01], earlier: 0) == [0.2, 0.21, 0.2]
  expect included(20).spread([1.04, 2.06], earlier: 0) == [0.18, 0.34]
}

test "200 halves at 19% bear 19.00" {
  expect added(19).spread(List.filled(200, Amount(0.5)), earlier: 0)
    == List.filled(100, Amount(0.1)) + List.filled(100, Amount(0.09))
}

test "shares start from each amount's own tax, and not from its part of the group's" {
  // Of the 2.01 that's due, the first one's part would be 2.004.
  expect added(20).spread([10, 0.01, 0.01, 0.01], earlier: 0) == [2, 0.01, 0, 0]
}

test "what's due is the tax on everything so far, less the tax on what came earlier" {
  expect added(19).spread([0.5], earlier: 0) == [0.1]
  expect added(19).spread([0.5, 0.5], earlier: 0.5) == [0.1, 0.09]
  expect added(19).spread([0.5], earlier: 1.5) == [0.09]
}

test "an amount of nothing gets no spare cent, and a single cent may be all tax" {
  expect included(20).spread([0, 0.01], earlier: 0.02) == [0, 0.01]
}

test "there's no tax on what's exempt or at 0%" {
  group = Group { rate: each(Rate.exempt, Rate.percent(0)), includes_tax: each(false, true) }
  expect group.spread([0.5, 10], earlier: 3) == [0, 0]
}

test "the amounts may come to the limit" {
  expect added(99.9999).spread([max_amount - 0.01, 0.01], earlier: 0) == [999_998_999_999.99, 0.01]
}
