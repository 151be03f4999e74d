// Why the breakpoints are where the classes do best to change their choices.
part of breakpoints

spec fn worth_of_all(preferences: Int, stakes: [Stake], price: SharePrice) -> Int {
  scaled(preferences, price) + stakes.sum(stake => pool.worth(stake, price))
}

proof fn stakes_are_best(classes: [ShareClass], price: SharePrice) {
  claim best_sum(classes, price)
    == scaled(classes.sum(class => division.kept_preference(class, false)), price)
      + classes
        .map(class => division.stake_of(class, converts: false))
        .sum(stake => pool.worth(stake, price))
      + classes.filter_map(right_to_convert).sum(stake => pool.worth(stake, price))

  if classes.size > 0 { stakes_are_best(classes[..classes.size - 1], price) }
}
