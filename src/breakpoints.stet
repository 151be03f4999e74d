// The net prices at which classes change their choices.
//
// A preferred class does better by converting once its shares, as common, are worth more than its
// cap. So to choose well is to keep the preference, and to hold an option as well whose total
// strike is the cap. Seen that way no choices are left, and what the classes get in all rises
// steadily with the payout per share. A class's breakpoint is that total, where its option starts
// to pay.
part proofs/breakpoints

import ./cap_table { CapTable, ShareClass, largest_sum }
import ./division { exact_payout, scaled }
import ./money { Money, max_cents, max_micros, max_shares, micros_per_cent, to_micros }
import ./pool { SharePrice, Stake }

// Returns, for each class, the highest net price at which it doesn't convert or exercise. That's
// none if it doesn't at any price up to `max_dollars`.
pub fn find(table: CapTable) -> List<Money?> {
  claim never panics
  claim result.size == table.classes.size
  claim every i, class in table.classes { is_breakpoint(result[i], table.classes, class, 0) }

  classes = table.classes
  prove every class in classes { 0 <= largest_sum(class) }
  prove every class in classes { largest_sum(class) <= max_micros }
  proof totals_are_in_range(classes)
  preferences = total_preferences(classes)
  stakes = classes.map(class => division.stake_of(class, converts: false))
    + classes.filter_map(right_to_convert)
  prove stakes.sum(stake => stake.shares) <= 2 * max_shares by {
    prove classes.map(class => division.stake_of(class, converts: false)).sum(stake => stake.shares)
      == classes.sum(class => class.common_shares)
  }

  prove every price: SharePrice {
    best_sum(classes, price) == worth_of_all(preferences, stakes, price)
  } by {
    stakes_are_best(classes, price)
  }

  classes.map(class => breakpoint(class, preferences, stakes))
}

fn total_preferences(classes: [ShareClass]) -> Int {
  spec total = classes.sum(class => division.kept_preference(class, false))
  proved require total <= max_cents
  claim never panics
  claim result == total

  prove every n in 0..=classes.size {
    0 <= classes[..n].sum(class => division.kept_preference(class, false)) <= total
  }

  classes.sum(class => Int(division.owed_to(class, converts: false).cents))
}

fn breakpoint(class: ShareClass, preferences: Int, stakes: [Stake]) -> Money? {
  proved require 0 <= preferences <= max_cents
  proved require stakes.sum(stake => stake.shares) <= 2 * max_shares
  claim never panics
  claim if turning_price(class) is some(price) {
    is_listed_as(result, worth_of_all(preferences, stakes, price) / scaled(1, price))
  } else {
    result is none
  }

  price = match class.terms {
    :common => return none
    :preferred(_) => (try right_to_convert(class)).start()
    :options(strike) => SharePrice { micros: strike.units, shares: 1 }
  }

  // Rounding down is exact here: whole cents are above a sum just when they're above its floor.
  cents = preferences + pool.total_scaled_worth(stakes, price) / (price.shares * micros_per_cent)
  if cents > max_cents { none } else { Money.units(Int(cents)) }
}

// A class that participates without a cap has nothing to gain by converting, so it has none.
fn right_to_convert(class: ShareClass) -> Stake? {
  claim every price: SharePrice {
    (if result is some(right) { pool.worth(right, price) } else { 0 })
      == best_payout(class, price) - exact_payout(class, false, price)
  }

  :preferred(terms) = class.terms else return none
  Stake { shares: class.common_shares, cost: to_micros(try terms.cap()) }
}

// The rules below are written from the classes' terms, and use none of the code above.

// `point` is the most whole cents that the classes and the costs take in all, when every class
// chooses well and a share is paid this class's turning price.
pub spec fn is_breakpoint(
  point: Money?,
  classes: [ShareClass],
  class: ShareClass,
  costs: Int,
) -> Bool {
  price = turning_price(class) else return point is none
  is_listed_as(point, best_sum(classes, price) / scaled(1, price) + costs)
}

pub spec fn is_listed_as(point: Money?, cents: Int) -> Bool {
  if point is some(amount) { amount.units == cents } else { cents > max_cents }
}

// The payout per share above which a class's shares are worth more than its strike, or than the
// most that it could get without converting.
pub spec fn turning_price(class: ShareClass) -> SharePrice? {
  shares = class.common_shares
  match class.terms {
    :common => none
    :options(strike) => SharePrice { micros: strike.units, shares: 1 }
    :preferred(terms) => match terms.participation {
      :non_participating => SharePrice { micros: terms.preference.units * micros_per_cent, shares }
      :capped(cap) => SharePrice { micros: cap.units * micros_per_cent, shares }
      :uncapped => none
    }
  }
}

pub spec fn best_payout(class: ShareClass, price: SharePrice) -> Int {
  max(exact_payout(class, true, price), exact_payout(class, false, price))
}

pub spec fn best_sum(classes: [ShareClass], price: SharePrice) -> Int {
  classes.sum(class => best_payout(class, price))
}
