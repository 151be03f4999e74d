// Why the breakpoints are where the classes do best to change their choices.
part of breakpoints

spec fn worth_of_all(preferences: Int, stakes: [Stake], price: SharePrice) -> Int {
  scaled(preferences, price) + stakes.sum(stake => pool.worth(stake, price))
}

proof fn stakes_are_best(classes: [ShareClass], price: SharePrice) {
  require every class in classes { largest_sum(class) <= max_micros }
  claim best_sum(classes, price)
    == scaled(classes.sum(class => division.kept_preference(class, false)), price)
      + classes
        .map(class => division.stake_of(class, converts: false))
        .sum(stake => pool.worth(stake, price))
      + classes.filter_map(right_to_convert).sum(stake => pool.worth(stake, price))

  if classes.size > 0 { stakes_are_best(classes[..classes.size - 1], price) }
}

proof fn totals_are_in_range(classes: [ShareClass]) {
  claim classes.sum(class => division.kept_preference(class, false)) * micros_per_cent
    <= classes.sum(class => largest_sum(class))
  claim classes.filter_map(right_to_convert).sum(stake => stake.shares)
    <= classes.sum(class => class.common_shares)

  if classes.size > 0 { totals_are_in_range(classes[..classes.size - 1]) }
}
