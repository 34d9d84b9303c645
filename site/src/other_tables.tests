fn row(number: Int, pays: List<Share?>) -> TableResult {
  TableResult { number, pays, partnerships: [], total: 0, above_least: 0, objection_count: 0 }
}

test "a table's others are those that lost just what it lost" {
  results = [
    row(1, [60, 60, none, 5]),
    row(2, [54, 66, 50, 5]),
    row(3, [none, 95, 55, 5]),
    row(4, [60, 60, none, none]),
    row(7, [60, 60, none, 5]),
  ]

  expect results.map(own => others_of(own, results).map(it => it.number)) == [[7], [], [], [], [1]]
  expect placing_of(results[0], results, 2) is none
  expect placing_of(results[1], results, 0) is none
}

test "paying nothing counts as a payment, and half a tenth is rounded up" {
  results = [row(1, [0, 9]), row(2, [0, 10]), row(3, [0, 9]), row(4, [0, 0]), row(5, [1, 8])]
  expect placing_of(results[0], results, 0)
    == Placing { pays: 0, mean_in_tenths: 3, less: 0, same: 3, more: 1 }
  expect placing_of(results[0], results, 1)
    == Placing { pays: 9, mean_in_tenths: 68, less: 2, same: 1, more: 1 }
}
