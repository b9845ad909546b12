test "limits add up along the tightest path" {
  limits = [
    Limit { from: 1, to: 2, most: -3 },
    Limit { from: 0, to: 2, most: 9 },
    Limit { from: 0, to: 1, most: 5 },
  ]
  expect latest(limits, 4, 0) == [0, 5, 2, none]
}

test "a range is open at an end that nothing limits" {
  limits = [
    Limit { from: 0, to: 1, most: 5 },
    Limit { from: 1, to: 0, most: -2 },
    Limit { from: 2, to: 1, most: 1 },
  ]
  expect ranges(limits, 4, 0, 4) == [
    Range { low: 0, high: 0 },
    Range { low: 2, high: 5 },
    Range { low: 1, high: none },
    Range { low: none, high: none },
  ]
}

test "the longest path is found even if its limits come in the worst order" {
  chain = List.filled_by(50, i => Limit { from: 49 - i, to: 50 - i, most: -1 })
  expect latest(chain, 51, 0)[50] == -50
}
