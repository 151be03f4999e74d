// Why a class that has chosen well, at the payout per share, wouldn't gain a cent by changing
// alone.
part of waterfall

spec fn is_divided(table: CapTable, net: Money, divided: Division) -> Bool {
  division.adds_up(divided, net)
    and division.follows_terms(table, divided)
    and division.respects_ranks(table, divided)
    and division.has_exact_price(table, net, divided)
    and division.is_rounded_fairly(table, divided)
}

spec fn is_good_start(
  table: CapTable,
  net: Money,
  converting: [Bool],
  chosen: Division,
  index: Int,
) -> Bool {
  0 <= index < table.classes.size
    and table.classes[index].terms is :preferred(_)
    and is_divided(table, net, chosen)
    and chooses_well(table, chosen)
    and division.choices(chosen) == converting
}

// The choices in two divisions differ for the class at `index`, and no other.
spec fn differs_at(chosen: Division, changed: Division, index: Int) -> Bool {
  0 <= index < chosen.payouts.size
    and changed.payouts.size == chosen.payouts.size
    and every i, payout in chosen.payouts {
      ((changed.payouts[i].choice is :converts) != (payout.choice is :converts)) == (i == index)
    }
}

spec fn cents_of(payout: ClassPayout) -> Int { payout.preference.units + payout.rest.units }

// How much more than its exact part of the rest a class is paid.
spec fn rounded_by(class: ShareClass, payout: ClassPayout, price: SharePrice) -> Int {
  scaled(payout.rest.units, price) - exact_rest(class, payout.choice is :converts, price)
}

proof fn no_gain(table: CapTable, net: Money, chosen: Division, changed: Division, index: Int) {
  require is_divided(table, net, chosen), chooses_well(table, chosen)
  require is_divided(table, net, changed), differs_at(chosen, changed, index)
  claim cents_of(changed.payouts[index]) <= cents_of(chosen.payouts[index])

  class = table.classes[index]
  if chosen.payouts[index].choice is :converts {
    converting_beats_cap(
      class,
      chosen.payouts[index],
      chosen.per_share,
      changed.payouts[index],
      changed.per_share,
    )
  } else if cents_of(changed.payouts[index]) > cents_of(chosen.payouts[index]) {
    // Some other class would have to lose by it. That can only be a part of the rest, since
    // converting pays nothing until all the other preferences are paid.
    loser = find_loser(chosen.payouts, changed.payouts, index)
    is_paid_as_owed(class, changed.payouts[index], changed.per_share)
    preference_is_paid(table, changed, index, loser)
    is_paid_as_owed(table.classes[loser], chosen.payouts[loser], chosen.per_share)
    prove changed.payouts[loser].rest.units < chosen.payouts[loser].rest.units
    preference_is_paid(table, chosen, loser, index)
    price_is_positive(table, net, chosen, loser)
    price_is_positive(table, net, changed, index)

    // In exact amounts this class gains nothing and the other loses nothing, so the rounding would
    // have to favor each of the two over the other.
    no_exact_gain(
      table,
      net.units,
      division.choices(chosen),
      division.choices(changed),
      index,
      chosen.per_share,
      changed.per_share,
    )
    class_grows(
      table.classes[loser],
      chosen.payouts[loser].choice is :converts,
      chosen.per_share,
      changed.per_share,
    )
    is_ahead(table, chosen, loser, index)
    is_ahead(table, changed, index, loser)
    rounds_up_more(
      class,
      chosen.payouts[index],
      chosen.per_share,
      changed.payouts[index],
      changed.per_share,
    )
    rounds_down_more(
      table.classes[loser],
      chosen.payouts[loser],
      chosen.per_share,
      changed.payouts[loser],
      changed.per_share,
    )
    rounding_cant_swap(
      rounded_by(class, chosen.payouts[index], chosen.per_share),
      rounded_by(table.classes[loser], chosen.payouts[loser], chosen.per_share),
      chosen.per_share,
      rounded_by(class, changed.payouts[index], changed.per_share),
      rounded_by(table.classes[loser], changed.payouts[loser], changed.per_share),
      changed.per_share,
      index < loser,
    )
  }
}

proof fn converting_beats_cap(
  class: ShareClass,
  payout: ClassPayout,
  price: SharePrice,
  other: ClassPayout,
  other_price: SharePrice,
) {
  require division.is_owed(class, payout, price),
    payout.choice is :converts,
    gains_by_converting(class, price)
  require division.is_owed(class, other, other_price), other.choice is not :converts
  claim cents_of(other) <= cents_of(payout)
}

spec fn find_loser(before: [ClassPayout], after: [ClassPayout], winner: Int) -> Int {
  require before.size == after.size, 0 <= winner < before.size
  require before.sum(cents_of) == after.sum(cents_of),
    cents_of(after[winner]) > cents_of(before[winner])
  claim 0 <= result < before.size and cents_of(after[result]) < cents_of(before[result])

  proof sums_in_order(before, after)
  prove any i in 0..before.size { cents_of(after[i]) < cents_of(before[i]) }
  prove every i in 0..before.size { range_list(0, before.size)[i] == i }

  range_list(0, before.size).find_where(i => cents_of(after[i]) < cents_of(before[i])) else 0
}

proof fn sums_in_order(before: [ClassPayout], after: [ClassPayout]) {
  require before.size == after.size
  claim if every i in 0..before.size { cents_of(after[i]) >= cents_of(before[i]) } {
    after.sum(cents_of) >= before.sum(cents_of) and every i in 0..before.size {
      cents_of(after[i]) - cents_of(before[i]) <= after.sum(cents_of) - before.sum(cents_of)
    }
  }

  last = before.size - 1
  if last >= 0 { sums_in_order(before[..last], after[..last]) }
}

proof fn is_paid_as_owed(class: ShareClass, payout: ClassPayout, price: SharePrice) {
  require division.is_owed(class, payout, price)
  claim payout.preference.units <= kept_preference(class, payout.choice is :converts)
  claim if price.micros == 0 { payout.rest == 0 }
}

// If one class has a part of the rest, any other has all of its preference.
proof fn preference_is_paid(table: CapTable, divided: Division, sharing: Int, other: Int) {
  spec payouts = divided.payouts

  require division.follows_terms(table, divided), division.respects_ranks(table, divided)
  require 0 <= sharing < payouts.size, 0 <= other < payouts.size, payouts[sharing].rest.units > 0

  claim payouts[other].preference.units
    == kept_preference(table.classes[other], payouts[other].choice is :converts)
}

proof fn price_is_positive(table: CapTable, net: Money, divided: Division, sharing: Int) {
  require division.follows_terms(table, divided), division.has_exact_price(table, net, divided)
  require 0 <= sharing < divided.payouts.size, divided.payouts[sharing].rest.units > 0
  claim exact_sum(table.classes, division.choices(divided), divided.per_share)
    == scaled(net.units, divided.per_share)
}

// A class that gives up its better choice leaves more for the others, so the price doesn't fall.
proof fn no_exact_gain(
  table: CapTable,
  net: Int,
  before: [Bool],
  after: [Bool],
  index: Int,
  price: SharePrice,
  new_price: SharePrice,
) {
  spec classes = table.classes

  require before.size == classes.size, after.size == classes.size, 0 <= index < classes.size
  require every i in 0..classes.size { i == index or after[i] == before[i] }
  require exact_sum(classes, before, price) == scaled(net, price)
  require exact_sum(classes, after, new_price) == scaled(net, new_price)
  require exact_payout(classes[index], after[index], price)
    <= exact_payout(classes[index], before[index], price)

  claim not below(new_price, price)
  claim rise(
    exact_payout(classes[index], before[index], price),
    exact_payout(classes[index], after[index], new_price),
    price,
    new_price,
  ) <= 0

  one_changes(classes, before, after, index, new_price)
  prices_in_order(table, after, net, price, new_price)
  sum_grows(classes, before, price, new_price)
}

proof fn one_changes(
  classes: [ShareClass],
  before: [Bool],
  after: [Bool],
  index: Int,
  price: SharePrice,
) {
  require before.size == classes.size, after.size == classes.size, 0 <= index < classes.size
  require every i in 0..classes.size { i == index or after[i] == before[i] }
  claim exact_sum(classes, after, price) - exact_payout(classes[index], after[index], price)
    == exact_sum(classes, before, price) - exact_payout(classes[index], before[index], price)

  sum_differs_at(
    range_list(0, classes.size),
    index,
    i => exact_payout(classes[i], after[i], price),
    i => exact_payout(classes[i], before[i], price),
  )
}

proof fn is_ahead(table: CapTable, divided: Division, i: Int, j: Int) {
  spec price = divided.per_share

  require division.is_rounded_fairly(table, divided),
    0 <= i < table.classes.size,
    0 <= j < table.classes.size

  claim is_ahead_fairly(
    rounded_by(table.classes[i], divided.payouts[i], price),
    rounded_by(table.classes[j], divided.payouts[j], price),
    scaled(1, price),
    i < j,
  )
}

spec fn rounding_rise(
  class: ShareClass,
  payout: ClassPayout,
  price: SharePrice,
  new_payout: ClassPayout,
  new_price: SharePrice,
) -> Int {
  rise(rounded_by(class, payout, price), rounded_by(class, new_payout, new_price), price, new_price)
}

proof fn rounds_up_more(
  class: ShareClass,
  payout: ClassPayout,
  price: SharePrice,
  new_payout: ClassPayout,
  new_price: SharePrice,
) {
  require payout.choice is not :converts, new_payout.choice is :converts
  require new_payout.rest.units > kept_preference(class, false) + payout.rest.units
  require rise(
    exact_payout(class, false, price),
    exact_payout(class, true, new_price),
    price,
    new_price,
  ) <= 0
  claim rounding_rise(class, payout, price, new_payout, new_price)
    >= scaled(1, price) * new_price.shares
}

proof fn rounds_down_more(
  class: ShareClass,
  payout: ClassPayout,
  price: SharePrice,
  new_payout: ClassPayout,
  new_price: SharePrice,
) {
  require (payout.choice is :converts) == (new_payout.choice is :converts)
  require new_payout.rest.units < payout.rest.units
  require class_rise(class, payout.choice is :converts, price, new_price) >= 0
  claim rounding_rise(class, payout, price, new_payout, new_price)
    <= 0 - scaled(1, price) * new_price.shares
}

proof fn rounding_cant_swap(
  first: Int,
  second: Int,
  price: SharePrice,
  new_first: Int,
  new_second: Int,
  new_price: SharePrice,
  is_earlier: Bool,
) {
  spec cent = scaled(1, price) * new_price.shares

  require rise(first, new_first, price, new_price) >= cent
  require rise(second, new_second, price, new_price) <= 0 - cent
  require is_ahead_fairly(second, first, scaled(1, price), not is_earlier)

  claim not is_ahead_fairly(new_first, new_second, scaled(1, new_price), is_earlier)
}
