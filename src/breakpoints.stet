// The net prices at which classes change their choices.
//
// A preferred class does better by converting once its shares, as common, are worth more than its
// cap. So to choose well is to keep the preference, and to hold an option as well whose total
// strike is the cap. Seen that way no choices are left, and what the classes get in all rises
// steadily with the payout per share. A class's breakpoint is that total, where its option starts
// to pay.
import ./cap_table { CapTable, ShareClass }
import ./division
import ./money { Money, max_dollars, micros_per_cent, to_micros }
import ./pool { Stake }

// Returns, for each class, the highest net price at which it doesn't convert or exercise. That's
// none if it doesn't at any price up to `max_dollars`.
pub fn find(table: CapTable) -> List<Money?> {
  claim result.size == table.classes.size

  classes = table.classes
  preferences = classes.sum(class => Int(division.owed_to(class, converts: false).cents))
  stakes = classes.map(class => division.stake_of(class, converts: false))
    + classes.filter_map(right_to_convert)

  classes.map(class => breakpoint(class, preferences, stakes))
}

fn breakpoint(class: ShareClass, preferences: Int, stakes: [Stake]) -> Money? {
  right = match class.terms {
    :common => return none
    :preferred(_) => try right_to_convert(class)
    :options(_) => division.stake_of(class, converts: false)
  }

  // Rounding down is exact here: whole cents are above a sum just when they're above its floor.
  price = right.start()
  cents = preferences + pool.total_scaled_worth(stakes, price) / (price.shares * micros_per_cent)
  if cents > max_dollars * 100 { none } else { Money.units(Int(cents)) }
}

// A class that participates without a cap has nothing to gain by converting, so it has none.
fn right_to_convert(class: ShareClass) -> Stake? {
  :preferred(terms) = class.terms else return none
  Stake { shares: class.common_shares, cost: to_micros(try terms.cap()) }
}
