// Divides a company's sale price among its preferred shares, common shares and options.
//
// This is the library's front door: build a CapTable, and pass it to `settle` with a Sale.
pub module

part src/proofs/growth, src/proofs/best_choices, src/proofs/settled

import json
import ./src/breakpoints { best_payout, best_sum, is_breakpoint, turning_price }
import ./src/cap_table
import ./src/division { Division, exact_payout, exact_rest, exact_sum, kept_preference, scaled }
import ./src/holders
import ./src/money { micros_per_cent }
import ./src/pool { below }
import ./src/report
import ./src/rounding { is_ahead_fairly }
import ./src/table_file

// Other projects can only import this module, so it names each type that goes in or comes out.
pub type CapTable = cap_table.CapTable
pub type ShareClass = cap_table.ShareClass
pub type Holding = cap_table.Holding
pub type Terms = cap_table.Terms
pub type Preferred = cap_table.Preferred
pub type Participation = cap_table.Participation
pub type Problem = cap_table.Problem
pub type Name = cap_table.Name
pub type Rank = cap_table.Rank
pub type Dollars = money.Dollars
pub type Money = money.Money
pub type FineDollars = money.FineDollars
pub type Strike = money.Strike
pub type Shares = money.Shares
pub type SomeShares = money.SomeShares
pub type Choice = division.Choice
pub type ClassPayout = division.ClassPayout
pub type HolderPayout = holders.HolderPayout
pub type SharePrice = pool.SharePrice
pub type Proceeds = pool.Proceeds

pub data Sale {
  price: Money,
  costs: Money = 0,  // debt, fees and whatever else is paid before any shareholder
}

pub data CostsExceedPrice {}

pub CostsExceedPrice is Shown {
  fn text(self) -> Text {
    "the costs are more than the price, so there's nothing to divide"
  }
}

pub data ClassOutcome {
  name: Text,
  payout: ClassPayout,

  // The class converts or exercises at any sale price above this one, given the same costs. It's
  // none if there's no such price up to the largest that's allowed.
  breakpoint: Money?,

  // For a preferred class, what it would get if it alone made the other choice.
  alternative: Money?,
}

// Returns how much more the class would get by changing its choice alone, or none if it wouldn't.
pub fn ClassOutcome.gain(self) -> Money? {
  spec more = (@alternative?.units else 0) - @payout.preference.units - @payout.rest.units

  claim if result is some(amount) { amount.units == more and more > 0 } else { more <= 0 }

  amount = try @alternative
  if amount > @payout.total() { amount - @payout.total() } else { none }
}

pub data Outcome {
  net: Money,
  per_share: SharePrice,        // what each common share is paid
  classes: List<ClassOutcome>,  // in the table's order
  holders: List<HolderPayout>,  // in the order that they first appear
  is_settled: Bool,             // false if a class could gain by changing its choice alone
}

// Reads a cap table from JSON, in the format that README.md describes.
pub fn parse_table(source: [u8]) -> CapTable fails json.Error | Problem { table_file.parse(source) }

// Returns the report that the command prints. `outcome` is what `settle` returned for `sale`.
pub fn write_report(sale: Sale, outcome: Outcome) -> Text { report.write(sale, outcome) }

// Works out which classes convert, and what each is paid. To try choices of your own in place of
// the best ones, pass `imposed`, which says for each class in turn whether it converts.
pub fn settle(table: CapTable, sale: Sale, imposed: List<Bool>? = none) -> Outcome
    fails CostsExceedPrice {
  require if imposed is some(given) { given.size == table.classes.size }
  claim never panics
  claim terminates
  claim fails == (sale.costs > sale.price)
  claim if succeeds { result.net == sale.price - sale.costs }
  claim if succeeds {
    result.holders.sum(payout => payout.amount.units) == result.net.units
  }

  claim if succeeds { holders.lists_each_holder(table.classes, result.holders) }
  claim if succeeds {
    holders.follows_shares(table.classes, class_totals(result), result.holders)
  }

  claim if succeeds { division.adds_up(as_division(result), result.net) }
  claim if succeeds { division.follows_terms(table, as_division(result)) }
  claim if succeeds { division.respects_ranks(table, as_division(result)) }
  claim if succeeds { division.shares_ranks(table, as_division(result)) }
  claim if succeeds {
    division.has_exact_price(table, result.net, as_division(result))
  }

  claim if succeeds { division.is_rounded_fairly(table, as_division(result)) }

  // A breakpoint depends only on the table and the costs, and not on the price or the choices.
  claim if succeeds {
    every i, class in table.classes {
      is_breakpoint(result.classes[i].breakpoint, table.classes, class, sale.costs.units)
    }
  }

  // Left to choose, a class converts or exercises just when the price is above its breakpoint.
  claim if succeeds and imposed is none {
    every class in result.classes {
      (class.payout.choice is :converts | :exercises)
        == (class.breakpoint is some(point) and sale.price > point)
    }
  }

  claim if succeeds and imposed is none { chooses_well(table, as_division(result)) }
  claim if succeeds and imposed is some(given) {
    every i, class in table.classes {
      choices(result)[i] == (given[i] and class.terms is :preferred(_))
    }
  }

  // Each class is listed under its own name, with what it would get by changing its choice alone.
  claim if succeeds {
    result.classes.size == table.classes.size and every i, class in table.classes {
      result.classes[i].name == class.name
        and if class.terms is :preferred(_) {
          result.classes[i].alternative == changed_alone(table, result.net, choices(result), i)
        } else {
          result.classes[i].alternative is none
        }
    }
  }

  // The payouts depend only on the choices, and not on whether they were imposed.
  claim if succeeds {
    as_division(result) == division.divide(table, result.net, choices(result))
  }

  // The result is settled just when no class would be paid more by changing its choice alone.
  claim if succeeds {
    result.is_settled == every i in 0..table.classes.size {
      if table.classes[i].terms is :preferred(_) {
        changed_alone(table, result.net, choices(result), i) <= result.classes[i].payout.total()
      }
    }
  }

  // Left to choose, it always is.
  claim if succeeds and imposed is none { result.is_settled }

  if sale.costs > sale.price { fail CostsExceedPrice {} }
  net: Money = sale.price - sale.costs

  points = breakpoints.find(table).map(point => Money.of(try point + sale.costs))
  converting = List.filled_by(points.size, i => {
    converts = if imposed is some(given) { given[i] } else { is_past(sale.price, points[i]) }
    converts and table.classes[i].terms is :preferred(_)
  })

  chosen = division.divide(table, net, converting)
  proof if imposed is none { choices_are_best(table, sale, net, points, chosen) }

  // Trying each class's other choice gives the amount to report, and shows whether choices that
  // were imposed are settled.
  classes = List.filled_by(points.size, i => ClassOutcome {
    name: table.classes[i].name,
    payout: chosen.payouts[i],
    breakpoint: points[i],
    alternative: if table.classes[i].terms is :preferred(_) {
      changed_alone(table, net, converting, i)
    } else {
      none
    },
  })

  prove division.choices(chosen) == converting
  prove every i, class in table.classes {
    if imposed is none and class.terms is :preferred(_) {
      is_good_start(table, net, converting, chosen, i)
    }
  }

  is_settled = classes.all(class => class.gain() is none)
  prove classes.map(class => class.payout.choice is :converts) == converting
  paid = holders.pay(table.classes, chosen.payouts.map(payout => payout.total()))
  Outcome { net, per_share: chosen.per_share, classes, holders: paid, is_settled }
}

// A class's other choice is just what it's paid when that choice is imposed on it alone.
pub proof fn alternative_is_paid(table: CapTable, sale: Sale, imposed: List<Bool>?, index: Size) {
  require if imposed is some(given) { given.size == table.classes.size }
  require index < table.classes.size, table.classes[index].terms is :preferred(_)
  claim if settle(table, sale, imposed) returns outcome {
    if settle(
      table,
      sale,
      choices(outcome).with_item_at(index, not choices(outcome)[index]),
    ) returns other {
      outcome.classes[index].alternative == other.classes[index].payout.total()
    }
  }
}

// A class that would get the same either way keeps its preference.
fn is_past(price: Money, breakpoint: Money?) -> Bool { breakpoint is some(point) and price > point }

// Returns what the class at `index` would get if it made the other choice, and nobody else did.
fn changed_alone(table: CapTable, net: Money, converting: [Bool], index: Size) -> Money {
  proved require converting.size == table.classes.size and index < converting.size
  claim never panics
  claim result
    == division.divide(
      table,
      net,
      converting.with_item_at(index, not converting[index]),
    ).payouts[index].total()

  claim every chosen: Division {
    if is_good_start(table, net, converting, chosen, index) {
      result.units <= cents_of(chosen.payouts[index])
    }
  }

  var changed = copy converting
  changed[index] = not changed[index]
  divided = division.divide(table, net, changed)
  prove every chosen: Division {
    if is_good_start(table, net, converting, chosen, index) {
      cents_of(divided.payouts[index]) <= cents_of(chosen.payouts[index])
    }
  } by {
    no_gain(table, net, chosen, divided, index)
  }

  divided.payouts[index].total()
}

// A class converts just when that's worth more to it, at the payout per share.
spec fn chooses_well(table: CapTable, divided: Division) -> Bool {
  divided.payouts.size == table.classes.size and every i, class in table.classes {
    (divided.payouts[i].choice is :converts) == gains_by_converting(class, divided.per_share)
  }
}

spec fn gains_by_converting(class: ShareClass, price: SharePrice) -> Bool {
  exact_payout(class, true, price) > exact_payout(class, false, price)
}

spec fn choices(outcome: Outcome) -> List<Bool> {
  outcome.classes.map(class => class.payout.choice is :converts)
}

spec fn class_totals(outcome: Outcome) -> List<Money> {
  outcome.classes.map(class => class.payout.total())
}

spec fn as_division(outcome: Outcome) -> Division {
  Division { per_share: outcome.per_share, payouts: outcome.classes.map(class => class.payout) }
}
