import ./samples { common, options, preferred }

fn totals(table: CapTable, net: Money, converting: [Bool]) -> List<Money> {
  divide(table, net, converting).payouts.map(payout => payout.total())
}

test "a class takes either its preference or its part as common" {
  table = CapTable([common(75), preferred("Seed", 25, 100)])
  expect totals(table, 60, [false, false]) == [0, 60]
  expect totals(table, 1000, [false, false]) == [900, 100]
  expect totals(table, 1000, [false, true]) == [750, 250]
}

test "a participating class takes both, up to its cap" {
  uncapped = CapTable([common(75), preferred("Seed", 25, 100, :uncapped)])
  capped = CapTable([common(75), preferred("Seed", 25, 100, :capped(200))])
  expect totals(uncapped, 1000, [false, false]) == [675, 325]
  expect totals(capped, 300, [false, false]) == [150, 150]
  expect totals(capped, 1000, [false, false]) == [800, 200]
  expect totals(capped, 1000, [false, true]) == [750, 250]
}

test "a class that converts gives up its rank" {
  table = CapTable([common(50), preferred("A", 25, 100, rank: 2), preferred("B", 25, 100)])
  expect totals(table, 130, [false, false, false]) == [0, 30, 100]
  expect totals(table, 130, [false, false, true]) == [20, 100, 10]
}

test "options are exercised only above their strike, which is shared with everyone" {
  table = CapTable([common(100), options("Low", 100, 1), options("High", 100, 2)])
  nobody = [false; 3]
  expect totals(table, 100, nobody) == [100, 0, 0]
  expect divide(table, 100, nobody).payouts[1].choice == :lapses

  // The payout would be $2.50 a share if the cheaper options didn't dilute it.
  division = divide(table, 250, nobody)
  expect division.per_share.dollars() == "1.750000"
  expect division.payouts.map(payout => payout.choice) == [:holds_common, :exercises, :lapses]
  expect totals(table, 250, nobody) == [175, 75, 0]
  expect totals(table, 600, nobody) == [300, 200, 100]
}

test "a cent that can't be split goes to the earlier class" {
  table = CapTable([common(1, "A"), common(1, "B"), common(1, "C")])
  expect totals(table, 1, [false; 3]) == [0.34, 0.33, 0.33]
}
