// Divides a net price among the classes, once it's known which of them convert.
part proofs/division

import ./cap_table { CapTable, ShareClass, largest_sum }
import ./money { Money, max_micros, micros_per_cent, to_micros }
import ./pool { SharePrice, Stake }
import ./preferences { Owed }
import ./rounding

pub type Choice = holds_common | keeps_preference | converts | exercises | lapses

pub data ClassPayout {
  choice: Choice,
  preference: Money,
  rest: Money,  // its part of what's left after the preferences, less any strike
}

pub fn ClassPayout.total(self) -> Money {
  claim result.units == @preference.units + @rest.units

  @preference + @rest
}

pub data Division {
  per_share: SharePrice,       // what each common share is paid
  payouts: List<ClassPayout>,  // in the order of the table's classes
}

// `converting` has an entry for each class, which only matters if that class is preferred.
pub fn divide(table: CapTable, net: Money, converting: [Bool]) -> Division {
  require converting.size == table.classes.size
  claim never panics
  claim adds_up(result, net)
  claim follows_terms(table, result)
  claim respects_ranks(table, result)
  claim shares_ranks(table, result)
  claim has_exact_price(table, net, result)
  claim is_rounded_fairly(table, result)
  claim every i in 0..converting.size {
    (result.payouts[i].choice is :converts)
      == (converting[i] and table.classes[i].terms is :preferred(_))
  }

  classes = table.classes
  prove every class in classes { 0 <= largest_sum(class) }
  prove every class in classes { largest_sum(class) <= max_micros }
  owed = List.filled_by(classes.size, i => owed_to(classes[i], converting[i]))
  proof owed_is_in_range(classes, owed)
  paid = preferences.pay(owed, net.units)

  left = net.units - paid.sum()
  stakes = List.filled_by(classes.size, i => stake_of(classes[i], converting[i]))
  proof stakes_are_in_range(classes, stakes)
  per_share = pool.clearing_price(stakes, i128(left) * micros_per_cent)
  exact = stakes.map(stake => stake.scaled_worth(per_share))
  rest = rounding.to_cents(exact, per_share.shares * micros_per_cent, left)

  payouts = List.filled_by(classes.size, i => ClassPayout {
    choice: choice_of(classes[i], converting[i], per_share),
    preference: Money.units(paid[i]),
    rest: Money.units(rest[i]),
  })

  divided = Division { per_share, payouts }
  proof ranks_are_shared(table, divided, owed, paid)
  proof rest_is_shared(table, net, divided, owed, exact, rest)
  divided
}

pub fn owed_to(class: ShareClass, converts: Bool) -> Owed {
  if class.terms is :preferred(terms) and not converts {
    Owed { rank: terms.rank, cents: terms.preference.units }
  } else {
    Owed { rank: 1, cents: 0 }
  }
}

pub fn stake_of(class: ShareClass, converts: Bool) -> Stake {
  proved require largest_sum(class) <= max_micros
  claim never panics
  claim result.shares == class.common_shares and result.cost <= largest_sum(class)
  claim every price: SharePrice {
    pool.worth(result, price) == exact_rest(class, converts, price)
  }

  shares = class.common_shares
  match class.terms {
    :common => Stake { shares }
    :options(strike) => Stake { shares, cost: i128(strike.units) * shares }
    :preferred(terms) => if not converts and terms.cap() is some(cap) {
      Stake { shares, limit: to_micros(cap) - to_micros(terms.preference) }
    } else {
      Stake { shares }
    }
  }
}

fn choice_of(class: ShareClass, converts: Bool, per_share: SharePrice) -> Choice {
  match class.terms {
    :common => :holds_common
    :preferred(_) => if converts { :converts } else { :keeps_preference }
    :options(strike) => {
      is_worthwhile = SharePrice { micros: strike.units, shares: 1 }.is_below(per_share)
      if is_worthwhile { :exercises } else { :lapses }
    }
  }
}

// The rules below are written from the classes' terms, and use none of the code above.

// The payouts add up to the net price. None can be negative, since each is Money.
pub spec fn adds_up(division: Division, net: Money) -> Bool {
  division.payouts.sum(payout => payout.preference.units + payout.rest.units) == net.units
}

pub spec fn follows_terms(table: CapTable, division: Division) -> Bool {
  division.payouts.size == table.classes.size and every i in 0..table.classes.size {
    is_owed(table.classes[i], division.payouts[i], division.per_share)
  }
}

// Says what a class is paid, given its choice and the payout per share.
pub spec fn is_owed(class: ShareClass, payout: ClassPayout, per_share: SharePrice) -> Bool {
  per_cent = per_share.shares * micros_per_cent
  as_common = class.common_shares * per_share.micros
  is_paid_as_common =
    payout.preference == 0 and rounding.is_within_a_cent(payout.rest.units, as_common, per_cent)

  match class.terms {
    :common => payout.choice is :holds_common and is_paid_as_common
    :options(strike) => if strike.units * per_share.shares < per_share.micros {
      gain = as_common - strike.units * class.common_shares * per_share.shares
      payout.choice is :exercises
        and payout.preference == 0
        and rounding.is_within_a_cent(payout.rest.units, gain, per_cent)
    } else {
      payout.choice is :lapses and payout.preference == 0 and payout.rest == 0
    }
    :preferred(terms) => if payout.choice is :converts {
      is_paid_as_common
    } else {
      payout.choice is :keeps_preference
        and payout.preference <= terms.preference
        and match terms.participation {
          :non_participating => payout.rest == 0
          :uncapped => rounding.is_within_a_cent(payout.rest.units, as_common, per_cent)
          :capped(cap) => {
            room = cap.units - terms.preference.units
            payout.rest.units <= room
              and rounding.is_within_a_cent(
                payout.rest.units,
                min(as_common, room * per_cent),
                per_cent,
              )
          }
        }
    }
  }
}

// If a preference isn't paid in full, nothing goes to a later rank or is left to share.
pub spec fn respects_ranks(table: CapTable, division: Division) -> Bool {
  division.payouts.size == table.classes.size and every i in 0..table.classes.size {
    every j in 0..table.classes.size {
      waits_its_turn(table.classes[i], division.payouts[i], table.classes[j], division.payouts[j])
    }
  }
}

pub spec fn waits_its_turn(
  class: ShareClass,
  payout: ClassPayout,
  other: ShareClass,
  others_payout: ClassPayout,
) -> Bool {
  :preferred(owed) = other.terms else return true
  if others_payout.choice is :converts or others_payout.preference == owed.preference {
    return true
  }

  if class.terms is :preferred(terms) and terms.rank > owed.rank and payout.preference > 0 {
    return false
  }

  payout.rest == 0
}

// The classes that keep preferences of one rank share what it's paid in proportion to them.
pub spec fn shares_ranks(table: CapTable, division: Division) -> Bool {
  classes = table.classes
  payouts = division.payouts
  payouts.size == classes.size and every i in 0..classes.size {
    if classes[i].terms is :preferred(terms) and payouts[i].choice is :keeps_preference {
      rounding.is_pro_rata(
        payouts[i].preference.units,
        rank_is_paid(classes, payouts, terms.rank),
        terms.preference.units,
        rank_is_owed(classes, payouts, terms.rank),
      )
    }
  }
}

pub spec fn rank_is_owed(classes: [ShareClass], payouts: [ClassPayout], rank: Int) -> Int {
  require payouts.size == classes.size

  range_list(0, classes.size).sum(i => {
    if has_rank(classes[i], rank) {
      kept_preference(classes[i], payouts[i].choice is :converts)
    } else {
      0
    }
  })
}

pub spec fn rank_is_paid(classes: [ShareClass], payouts: [ClassPayout], rank: Int) -> Int {
  require payouts.size == classes.size

  range_list(0, classes.size).sum(i => {
    if has_rank(classes[i], rank) { payouts[i].preference.units } else { 0 }
  })
}

pub spec fn has_rank(class: ShareClass, rank: Int) -> Bool {
  class.terms is :preferred(terms) and terms.rank == rank
}

// The cents that a class is owed before anything is shared.
pub spec fn kept_preference(class: ShareClass, converts: Bool) -> Int {
  if class.terms is :preferred(terms) and not converts { terms.preference.units } else { 0 }
}

// At the payout per share, the classes' exact payouts add up to the net price. Only at a price of
// nothing may they be more, which is when the preferences can't be paid in full.
pub spec fn has_exact_price(table: CapTable, net: Money, division: Division) -> Bool {
  if division.payouts.size != table.classes.size { return false }
  price = division.per_share
  over = exact_sum(table.classes, choices(division), price) - scaled(net.units, price)
  over == 0 or (over > 0 and price.micros == 0)
}

// The spare cents go to the classes that lost the most by rounding down, or to the earlier in a
// tie.
pub spec fn is_rounded_fairly(table: CapTable, division: Division) -> Bool {
  division.payouts.size == table.classes.size
    and rounding.is_closest(
      division.payouts.map(payout => payout.rest.units),
      exact_rests(table.classes, choices(division), division.per_share),
      scaled(1, division.per_share),
    )
}

// Says for each class whether it converts.
pub spec fn choices(division: Division) -> List<Bool> {
  division.payouts.map(payout => payout.choice is :converts)
}

// An exact amount is in millionths of a dollar times `price.shares`, which makes it whole.
pub spec fn scaled(cents: Int, price: SharePrice) -> Int { cents * micros_per_cent * price.shares }

// A class's exact part of what's left after the preferences, at a payout per share.
pub spec fn exact_rest(class: ShareClass, converts: Bool, price: SharePrice) -> Int {
  as_common = class.common_shares * price.micros
  match class.terms {
    :common => as_common
    :options(strike) => max(as_common - strike.units * class.common_shares * price.shares, 0)
    :preferred(_) if converts => as_common
    :preferred(terms) => match terms.participation {
      :non_participating => 0
      :uncapped => as_common
      :capped(cap) => min(as_common, scaled(cap.units - terms.preference.units, price))
    }
  }
}

pub spec fn exact_rests(classes: [ShareClass], converting: [Bool], price: SharePrice) -> List<Int> {
  require converting.size == classes.size

  range_list(0, classes.size).map(i => exact_rest(classes[i], converting[i], price))
}

// A class's exact payout, if every preference that's kept is paid in full.
pub spec fn exact_payout(class: ShareClass, converts: Bool, price: SharePrice) -> Int {
  scaled(kept_preference(class, converts), price) + exact_rest(class, converts, price)
}

pub spec fn exact_sum(classes: [ShareClass], converting: [Bool], price: SharePrice) -> Int {
  require converting.size == classes.size

  range_list(0, classes.size).sum(i => exact_payout(classes[i], converting[i], price))
}
