import ./src/cap_table { ShareClass }
import ./src/money { Strike, max_dollars, max_shares }
import ./src/division { Choice }
import ./src/samples { common, options, preferred }

fn Outcome.totals(self) -> List<Money> { @classes.map(class => class.payout.total()) }
fn Outcome.choice(self, index: Size) -> Choice { @classes[index].payout.choice }

test "a class keeps its preference at its breakpoint, and converts a cent above it" {
  table = CapTable([common(75), preferred("Seed", 25, 100)])
  expect settle(table, Sale { price: 400 }).choice(1) == :keeps_preference
  expect settle(table, Sale { price: 400.01 }).choice(1) == :converts

  outcome = settle(table, Sale { price: 1000 })
  expect outcome.totals() == [750, 250]
  expect outcome.holders.map(payout => payout.amount) == [750, 250]
  expect outcome.classes.map(class => class.alternative) == [none, 100]
  expect outcome.is_settled
}

test "a class chooses by the common shares that it converts to, and not by those that it holds" {
  table = CapTable([common(75), preferred("Seed", 25, 100, converts_to: 50)])
  expect settle(table, Sale { price: 250 }).choice(1) == :keeps_preference
  expect settle(table, Sale { price: 250.01 }).choice(1) == :converts

  outcome = settle(table, Sale { price: 300 })
  expect outcome.totals() == [180, 120]
  expect outcome.classes.map(class => class.breakpoint) == [none, 250]
  expect outcome.classes.map(class => class.alternative) == [none, 100]
}

test "a class participates as the common shares that it would convert to" {
  table = CapTable([common(75), preferred("Seed", 100, 100, :capped(200), converts_to: 25)])
  outcome = settle(table, Sale { price: 300 })
  expect outcome.totals() == [150, 150]
  expect outcome.classes.map(class => class.breakpoint) == [none, 800]
  expect outcome.classes.map(class => class.alternative) == [none, 75]
}

test "costs come off the price, and raise each breakpoint" {
  table = CapTable([common(75), preferred("Seed", 25, 100), options("Options", 10, 8)])
  outcome = settle(table, Sale { price: 420, costs: 30 })
  expect outcome.net == 390
  expect outcome.totals() == [290, 100, 0]
  expect outcome.classes.map(class => class.breakpoint) == [none, 430, 830]
  expect settle(table, Sale { price: 30, costs: 30 }).totals() == [0, 0, 0]
  expect settle(table, Sale { price: 30, costs: 30.01 }) fails CostsExceedPrice {}
}

test "one class's conversion can make another's not worth it" {
  // If A kept its preference, B would get $60 as common, but A does better by converting.
  table = CapTable([common(10), preferred("A", 80, 10), preferred("B", 10, 20)])
  outcome = settle(table, Sale { price: 130 })
  expect (outcome.choice(1), outcome.choice(2)) == (:converts, :keeps_preference)
  expect outcome.totals() == [12.22, 97.78, 20]
  expect outcome.is_settled
}

test "a class that would get nothing either way keeps its preference" {
  table = CapTable([common(1), preferred("A", 1, 10, rank: 2), preferred("B", 1, 100)])
  outcome = settle(table, Sale { price: 50 })
  expect outcome.choice(1) == :keeps_preference
  expect outcome.totals() == [0, 0, 50]
  expect outcome.is_settled
}

test "choices that a class would leave are flagged, even for a cent" {
  table = CapTable([common(75), preferred("Seed", 25, 100)])
  outcome = settle(table, Sale { price: 400.04 }, imposed: [false, false])
  expect outcome.totals() == [300.04, 100]
  expect outcome.classes.map(class => class.gain()) == [none, 0.01]
  expect not outcome.is_settled
  expect not settle(table, Sale { price: 399.96 }, imposed: [false, true]).is_settled
  expect settle(table, Sale { price: 400 }, imposed: [false, true]).is_settled
}

// Eight of each of these fit inside the limits on a table.
type Many = Int where 1 <= it <= max_shares / 8
type Much = Int where 0 <= it <= max_dollars * 100 / 16
type Large = List<(Many, Much, Much?, Bool)> where it.size <= 7

test "sales up to the limits are settled" (founders: Many, others: Large, price: Money) {
  var classes: List<ShareClass> = [common(founders)]
  for i, (shares, cents, room, is_options) in others {
    classes.push(
      if is_options {
        strike = min(i128(cents) * 10_000 / shares, Int.max_value())
        options("{i}", shares, Strike.units(Int(strike)))
      } else if room is some(more) {
        preferred(
          "{i}",
          shares,
          Money.units(cents),
          :capped(Money.units(cents + more)),
          rank: 1 + i % 2,
        )
      } else {
        preferred("{i}", shares, Money.units(cents), :uncapped)
      }
    )
  }

  expect settle(CapTable(classes), Sale { price }).is_settled
}

test "the largest price, with the most shares or the fewest" {
  sale = Sale { price: max_dollars }
  expect settle(CapTable([common(1)]), sale).per_share.dollars() == "1000000000000000.000000"

  crowded = CapTable([common(1), options("Options", max_shares - 1, 10)])
  expect settle(crowded, sale).totals() == [20, 999_999_999_999_980]

  lopsided = CapTable([common(max_shares - 1), preferred("Seed", 1, max_dollars)])
  expect settle(lopsided, sale).totals() == [0, max_dollars]
}
