const owed: List<Owed> = [
  Owed { rank: 7, cents: 100 },
  Owed { rank: 2, cents: 50 },
  Owed { rank: 7, cents: 300 },
  Owed { rank: Int.max_value(), cents: 10 },
]

test "ranks are paid in order, however they're listed and numbered" {
  expect pay(owed, 0) == [0, 0, 0, 0]
  expect pay(owed, 49) == [0, 49, 0, 0]
  expect pay(owed, 50) == [0, 50, 0, 0]
  expect pay(owed, 450) == [100, 50, 300, 0]
  expect pay(owed, 451) == [100, 50, 300, 1]
  expect pay(owed, 9_999) == [100, 50, 300, 10]
  expect pay([], 5).is_empty()
}

test "equal ranks share a shortfall in proportion to what they're owed" {
  expect pay(owed, 250) == [50, 50, 150, 0]
  expect pay(owed, 51) == [0, 50, 1, 0]
  expect pay(owed, 52) == [1, 50, 1, 0]  // Each lost half a cent, so the earlier one gets it.
}
