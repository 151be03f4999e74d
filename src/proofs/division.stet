// Why `divide` follows the classes' terms.
part of division

proof fn ranks_are_shared(table: CapTable, divided: Division, owed: [Owed], paid: [Int]) {
  spec classes = table.classes
  spec payouts = divided.payouts

  require payouts.size == classes.size, owed.size == classes.size, paid.size == classes.size
  require every i in 0..classes.size {
    owed[i].cents == kept_preference(classes[i], payouts[i].choice is :converts)
      and (owed[i].cents == 0 or has_rank(classes[i], owed[i].rank))
      and (payouts[i].choice is not :keeps_preference or has_rank(classes[i], owed[i].rank))
      and payouts[i].preference.units == paid[i]
      and paid[i] <= owed[i].cents
      and preferences.has_its_part(owed, paid, i)
  }

  claim shares_ranks(table, divided)

  prove every each in owed {
    rank_is_owed(classes, payouts, each.rank) == preferences.due_to_rank(owed, each.rank)
      and rank_is_paid(classes, payouts, each.rank)
        == preferences.paid_to_rank(owed, paid, each.rank)
  }
}

proof fn rest_is_shared(
  table: CapTable,
  net: Money,
  divided: Division,
  owed: [Owed],
  exact: [i128],
  rest: [Int],
) {
  spec classes = table.classes
  spec price = divided.per_share

  require divided.payouts.size == classes.size,
    owed.size == classes.size,
    exact.size == classes.size,
    rest.size == classes.size
  require every i, payout in divided.payouts {
    owed[i].cents == kept_preference(classes[i], payout.choice is :converts)
      and exact[i] == exact_rest(classes[i], payout.choice is :converts, price)
      and rest[i] == payout.rest.units
  }

  require exact.sum() == scaled(max(net.units - owed.sum(each => each.cents), 0), price)
  require rounding.is_closest(rest, exact, scaled(1, price))

  claim has_exact_price(table, net, divided)
  claim is_rounded_fairly(table, divided)

  exact_sum_of_parts(classes, choices(divided), price, owed, exact)
  prove every i in 0..classes.size { 0 <= exact[i] }
  prove every i in 0..classes.size {
    if classes[i].terms is :common { price.micros <= exact[i] <= exact.sum() }
  }
}

proof fn exact_sum_of_parts(
  classes: [ShareClass],
  converting: [Bool],
  price: SharePrice,
  owed: [Owed],
  rests: [i128],
) {
  require converting.size == classes.size, owed.size == classes.size, rests.size == classes.size
  require every i in 0..classes.size {
    owed[i].cents == kept_preference(classes[i], converting[i])
      and rests[i] == exact_rest(classes[i], converting[i], price)
  }

  claim exact_sum(classes, converting, price)
    == scaled(owed.sum(each => each.cents), price) + rests.sum()

  last = classes.size - 1
  if last >= 0 {
    exact_sum_of_parts(classes[..last], converting[..last], price, owed[..last], rests[..last])
  }
}

proof fn owed_is_in_range(classes: [ShareClass], owed: [Owed]) {
  require owed.size == classes.size
  require every i, class in classes { owed[i].cents * micros_per_cent <= largest_sum(class) }
  claim owed.sum(each => each.cents) * micros_per_cent <= classes.sum(class => largest_sum(class))

  last = classes.size - 1
  if last >= 0 { owed_is_in_range(classes[..last], owed[..last]) }
}

proof fn stakes_are_in_range(classes: [ShareClass], stakes: [Stake]) {
  require stakes.size == classes.size
  require every i, class in classes {
    stakes[i].shares == class.common_shares and stakes[i].cost <= largest_sum(class)
  }

  claim stakes.sum(stake => stake.shares) == classes.sum(class => class.common_shares)
  claim stakes.sum(stake => stake.cost) <= classes.sum(class => largest_sum(class))
}
