// Why `clearing_price` is exact.
part of pool

// These compare a price with `amount / shares`.
spec fn is_under(price: SharePrice, amount: Int, shares: Int) -> Bool {
  price.micros * shares < amount * price.shares
}

spec fn is_over(price: SharePrice, amount: Int, shares: Int) -> Bool {
  price.micros * shares > amount * price.shares
}

spec fn slope_of(stake: Stake, price: SharePrice) -> Int {
  if is_under(price, stake.cost, stake.shares) { return 0 }
  if stake.limit is some(limit) and not is_under(price, stake.cost + limit, stake.shares) {
    return 0
  }

  stake.shares
}

spec fn offset_of(stake: Stake, price: SharePrice) -> Int {
  if is_under(price, stake.cost, stake.shares) { return 0 }
  if stake.limit is some(limit) and not is_under(price, stake.cost + limit, stake.shares) {
    return limit
  }

  0 - stake.cost
}

// The stake has no bend strictly between the two prices.
spec fn is_straight(stake: Stake, low: SharePrice, high: SharePrice) -> Bool {
  top = stake.cost + (stake.limit else 0)
  not (is_under(low, stake.cost, stake.shares) and is_over(high, stake.cost, stake.shares))
    and not (is_under(low, top, stake.shares) and is_over(high, top, stake.shares))
}

proof fn all_on_line(stakes: [Stake], low: SharePrice, high: SharePrice, price: SharePrice) {
  require every stake in stakes { is_straight(stake, low, high) }
  require not below(price, low), not below(high, price)
  claim stakes.sum(stake => worth(stake, price))
    == stakes.sum(stake => slope_of(stake, low)) * price.micros
      + stakes.sum(stake => offset_of(stake, low)) * price.shares

  if stakes.last() is some(last) { all_on_line(stakes[..stakes.size - 1], low, high, price) }
}

// The line meets the pot between the two prices, where it's the stakes' real worth.
proof fn crossing(stakes: [Stake], pot: Int, low: SharePrice, high: SharePrice, price: SharePrice) {
  require every stake in stakes { is_straight(stake, low, high) }
  require below(low, high), covers(pot, stakes, low), not covers(pot, stakes, high)
  require price.shares == stakes.sum(stake => slope_of(stake, low))
  require price.micros == pot - stakes.sum(stake => offset_of(stake, low))
  claim stakes.sum(stake => worth(stake, price)) == pot * price.shares

  all_on_line(stakes, low, high, low)
  all_on_line(stakes, low, high, high)
  all_on_line(stakes, low, high, price)
}

// Whichever end moves to `middle`, that bend is no longer between them, so the search ends.
proof fn fewer_between(bends: [SharePrice], low: SharePrice, middle: SharePrice, high: SharePrice) {
  spec left = bends.count(bend => below(low, bend) and below(bend, high))
    - if bends.has(middle) { 1 } else { 0 }

  require below(low, middle), below(middle, high)

  claim bends.count(bend => below(low, bend) and below(bend, middle)) <= left
  claim bends.count(bend => below(middle, bend) and below(bend, high)) <= left

  if bends.last() is some(last) { fewer_between(bends[..bends.size - 1], low, middle, high) }
}

proof fn worth_is_in_range(stakes: [Stake], price: SharePrice) {
  claim 0
    <= stakes.sum(stake => worth(stake, price))
    <= stakes.sum(stake => stake.shares) * 2 * max_micros

  if stakes.last() is some(last) { worth_is_in_range(stakes[..stakes.size - 1], price) }
}

proof fn line_is_in_range(stakes: [Stake], pot: Int, low: SharePrice, high: SharePrice) {
  spec slope = stakes.sum(stake => slope_of(stake, low))
  spec offset = stakes.sum(stake => offset_of(stake, low))

  require every stake in stakes { is_straight(stake, low, high) }
  require below(low, high), covers(pot, stakes, low), not covers(pot, stakes, high)

  claim 1 <= slope <= stakes.sum(stake => stake.shares)
  claim 0 - stakes.sum(stake => stake.cost) <= offset <= pot

  all_on_line(stakes, low, high, low)
  all_on_line(stakes, low, high, high)
  prove slope >= 0
}
