// For any fixed choices, the classes' exact payouts grow with the payout per share.
part of waterfall

// How much an exact amount rises between two prices, times the shares of both.
spec fn rise(at_low: Int, at_high: Int, low: SharePrice, high: SharePrice) -> Int {
  at_high * low.shares - at_low * high.shares
}

spec fn class_rise(class: ShareClass, converts: Bool, low: SharePrice, high: SharePrice) -> Int {
  rise(exact_payout(class, converts, low), exact_payout(class, converts, high), low, high)
}

spec fn sum_rise(
  classes: [ShareClass],
  converting: [Bool],
  low: SharePrice,
  high: SharePrice,
) -> Int {
  require converting.size == classes.size

  rise(exact_sum(classes, converting, low), exact_sum(classes, converting, high), low, high)
}

proof fn class_grows(class: ShareClass, converts: Bool, low: SharePrice, high: SharePrice) {
  require not below(high, low)
  claim class_rise(class, converts, low, high) >= 0
  claim if class.terms is :common and below(low, high) {
    class_rise(class, converts, low, high) > 0
  }

  // Over a common denominator, the two prices differ only in their numerators.
  payout_scales(class, converts, low, high.shares)
  payout_scales(class, converts, high, low.shares)
}

// A class's payout, from what its shares are worth as common. Both are over `denominator`.
spec fn payout_from(class: ShareClass, converts: Bool, as_common: Int, denominator: Int) -> Int {
  match class.terms {
    :options(strike) => max(as_common - strike.units * class.common_shares * denominator, 0)
    :preferred(terms) if not converts => {
      per_cent = micros_per_cent * denominator
      uncapped = terms.preference.units * per_cent + as_common
      match terms.participation {
        :non_participating => terms.preference.units * per_cent
        :capped(cap) => min(uncapped, cap.units * per_cent)
        :uncapped => uncapped
      }
    }
    else => as_common
  }
}

proof fn payout_scales(class: ShareClass, converts: Bool, price: SharePrice, factor: Int) {
  require factor > 0
  claim exact_payout(class, converts, price) * factor == payout_from(
    class,
    converts,
    class.common_shares * price.micros * factor,
    price.shares * factor,
  )
}

proof fn sum_of_last(classes: [ShareClass], converting: [Bool], price: SharePrice) {
  spec last = classes.size - 1

  require converting.size == classes.size, last >= 0

  claim exact_sum(classes, converting, price)
    == exact_sum(classes[..last], converting[..last], price)
      + exact_payout(classes[last], converting[last], price)
}

// The sum grows by at least as much as any one class does.
proof fn sum_grows(classes: [ShareClass], converting: [Bool], low: SharePrice, high: SharePrice) {
  require converting.size == classes.size, not below(high, low)
  claim sum_rise(classes, converting, low, high) >= 0
  claim every i in 0..classes.size {
    class_rise(classes[i], converting[i], low, high) <= sum_rise(classes, converting, low, high)
  }

  last = classes.size - 1
  if last >= 0 {
    sum_grows(classes[..last], converting[..last], low, high)
    class_grows(classes[last], converting[last], low, high)
    sum_of_last(classes, converting, low)
  }
}

// The common shares make the sum grow strictly, so the price that takes less money is the lower.
proof fn prices_in_order(
  table: CapTable,
  converting: [Bool],
  net: Int,
  low: SharePrice,
  high: SharePrice,
) {
  spec classes = table.classes

  require converting.size == classes.size
  require exact_sum(classes, converting, low) <= scaled(net, low)
  require exact_sum(classes, converting, high) >= scaled(net, high)

  claim not below(high, low)
  claim if exact_sum(classes, converting, low) < scaled(net, low) { below(low, high) }

  if not below(low, high) {
    sum_grows(classes, converting, high, low)
    if classes.find_where(class => class.terms is :common) is some(i) {
      class_grows(classes[i], converting[i], high, low)
    }

    prove sum_rise(classes, converting, high, low) <= 0
  }
}
