import ./cap_table { Holding }
import ./money { Shares }

fn class_of(holdings: [(Str, Shares)]) -> ShareClass {
  ShareClass.common("Class", holdings.map(((holder, shares)) => Holding { holder, shares }))
}

fn listed(payouts: [HolderPayout]) -> Text {
  payouts.map(payout => "{payout.holder} {payout.amount}").join(", ")
}

test "a holder's payouts from several classes are added up" {
  classes = [class_of([("Bo", 3), ("Ann", 1)]), class_of([("Cy", 1), ("Ann", 1)])]
  expect listed(pay(classes, [100, 10])) == "Bo 75.00, Ann 30.00, Cy 5.00"
}

test "a spare cent goes to whoever lost the most, and never to a holder with no shares" {
  classes = [class_of([("Ann", 0), ("Bo", 1), ("Cy", 1), ("Di", 2)])]
  expect listed(pay(classes, [0.01])) == "Ann 0.00, Bo 0.00, Cy 0.00, Di 0.01"
  expect listed(pay(classes, [0.02])) == "Ann 0.00, Bo 0.01, Cy 0.00, Di 0.01"
}
