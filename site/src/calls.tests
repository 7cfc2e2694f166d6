fn chain(percents: [Percent]) -> Calls {
  List.filled_by(percents.size, i => Call { caller: i, callee: i + 1, percent: percents[i] })
}

test "a share is exact after four calls, and nothing goes back up a route" {
  calls = chain([61, 63, 89, 93])
  expect shares_from(calls, 0)[..6]
    == [whole_share, 61_000_000, 38_430_000, 34_202_700, 31_808_511, 0]
  expect shares_from(calls, 3)[..5] == [0, 0, 0, whole_share, 93_000_000]
}

test "routes of different lengths add up, and may come to more than was sent" {
  calls = chain([500, 500]) + [Call { caller: 0, callee: 2, percent: 100 }]
  expect shares_from(calls, 0)[2] == 26 * whole_share
}

test "a route may have four calls, but not five, and may not loop" {
  expect are_routes_short([]) and are_routes_short(chain([1, 1, 1, 1]))
  expect not are_routes_short(chain([1, 1, 1, 1, 1]))
  expect not are_routes_short(chain([1]) + [Call { caller: 1, callee: each(0, 1), percent: 1 }])
}
