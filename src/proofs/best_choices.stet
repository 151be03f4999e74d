// Why classes that follow their breakpoints have each made the best choice, at the payout per share
// that results.
part of waterfall

// The net price is above the class's breakpoint.
spec fn is_reached(classes: [ShareClass], class: ShareClass, net: Int) -> Bool {
  turning_price(class) is some(turn) and best_sum(classes, turn) < scaled(net, turn)
}

// The payout per share is above the class's turning price.
spec fn has_turned(class: ShareClass, price: SharePrice) -> Bool {
  turning_price(class) is some(turn) and below(turn, price)
}

spec fn follows_breakpoints(classes: [ShareClass], converting: [Bool], net: Int) -> Bool {
  converting.size == classes.size and every i, class in classes {
    if class.terms is :preferred(_) { converting[i] == is_reached(classes, class, net) }
  }
}

// Rounding a breakpoint down loses nothing, since a price is whole cents.
proof fn point_is_exact(classes: [ShareClass], class: ShareClass, point: Money?, sale: Sale) {
  require is_breakpoint(point, classes, class, sale.costs.units)
  claim (point is some(amount) and sale.price > amount)
    == is_reached(classes, class, sale.price.units - sale.costs.units)
}

proof fn turning_pays(class: ShareClass, price: SharePrice) {
  claim (exact_payout(class, true, price) > exact_payout(class, false, price))
    == (class.terms is :preferred(_) and has_turned(class, price))
  claim if exact_payout(class, true, price) < exact_payout(class, false, price) {
    class.terms is :preferred(_)
      and if turning_price(class) is some(turn) { below(price, turn) } else { true }
  }
}

proof fn best_is_most(classes: [ShareClass], converting: [Bool], price: SharePrice) {
  require converting.size == classes.size
  claim exact_sum(classes, converting, price) <= best_sum(classes, price)
  claim exact_sum(classes, converting, price) == best_sum(classes, price)
    or any i in 0..classes.size {
      exact_payout(classes[i], converting[i], price) < best_payout(classes[i], price)
    }

  last = classes.size - 1
  if last >= 0 { best_is_most(classes[..last], converting[..last], price) }
}

proof fn best_prices_in_order(table: CapTable, net: Int, low: SharePrice, high: SharePrice) {
  spec classes = table.classes

  require best_sum(classes, low) < scaled(net, low), best_sum(classes, high) >= scaled(net, high)

  claim below(low, high)

  best = classes.map(class => exact_payout(class, true, high) > exact_payout(class, false, high))
  best_is_most(classes, best, low)
  prices_in_order(table, best, net, low, high)
}

proof fn fewer_have_turned(classes: [ShareClass], low: SharePrice, high: SharePrice) {
  require below(low, high)
  claim classes.count(class => has_turned(class, low))
    <= classes.count(class => has_turned(class, high))
  claim if any class in classes { turning_price(class) == low } {
    classes.count(class => has_turned(class, low)) < classes.count(class => has_turned(class, high))
  }

  if classes.last() is some(last) { fewer_have_turned(classes[..classes.size - 1], low, high) }
}

// If the classes could take the whole net price at `limit`, by choosing well, then they do at some
// price no higher with the choices that they've made. A class that would choose otherwise at
// `limit` hasn't reached its breakpoint, so its turning price is a lower limit to try.
proof fn price_is_at_most(
  table: CapTable,
  converting: [Bool],
  net: Int,
  price: SharePrice,
  limit: SharePrice,
) {
  spec classes = table.classes

  decreases table.classes.count(class => has_turned(class, limit))
  require follows_breakpoints(classes, converting, net)
  require exact_sum(classes, converting, price) == scaled(net, price)
  require best_sum(classes, limit) >= scaled(net, limit)

  claim not below(limit, price)

  worse = range_list(0, classes.size).find_where(
    i => exact_payout(classes[i], converting[i], limit) < best_payout(classes[i], limit)
  )
  if worse is some(i) {
    turning_pays(classes[i], limit)
    if turning_price(classes[i]) is some(turn) {
      if converting[i] {
        best_prices_in_order(table, net, turn, limit)
      } else {
        fewer_have_turned(classes, turn, limit)
        price_is_at_most(table, converting, net, price, turn)
      }
    }
  } else {
    prices_in_order(table, converting, net, price, limit)
  }
}

proof fn turns_at_breakpoint(table: CapTable, net: Money, divided: Division, class: ShareClass) {
  spec converting = division.choices(divided)

  require division.has_exact_price(table, net, divided)
  require follows_breakpoints(table.classes, converting, net.units)

  claim is_reached(table.classes, class, net.units) == has_turned(class, divided.per_share)

  if turning_price(class) is some(turn) {
    if is_reached(table.classes, class, net.units) {
      best_is_most(table.classes, converting, turn)
      prices_in_order(table, converting, net.units, turn, divided.per_share)
    } else if divided.per_share.micros > 0 {
      price_is_at_most(table, converting, net.units, divided.per_share, turn)
    }
  }
}

proof fn choices_are_best(
  table: CapTable,
  sale: Sale,
  net: Money,
  points: [Money?],
  divided: Division,
) {
  spec classes = table.classes

  require net.units == sale.price.units - sale.costs.units, points.size == classes.size
  require division.follows_terms(table, divided), division.has_exact_price(table, net, divided)
  require every i, class in classes {
    is_breakpoint(points[i], classes, class, sale.costs.units)
      and if class.terms is :preferred(_) {
        (divided.payouts[i].choice is :converts)
          == (points[i] is some(point) and sale.price > point)
      }
  }

  claim every i, payout in divided.payouts {
    (payout.choice is :converts | :exercises) == (points[i] is some(point) and sale.price > point)
  }

  claim chooses_well(table, divided)

  prove every i, class in classes {
    (points[i] is some(point) and sale.price > point) == is_reached(classes, class, net.units)
  } by {
    // This is what ties the printed cents to the exact amounts that the rest of the proof uses.
    point_is_exact(classes, class, points[i], sale)
  }

  prove every i, class in classes {
    (divided.payouts[i].choice is :converts | :exercises) == is_reached(classes, class, net.units)
      and (divided.payouts[i].choice is :converts) == gains_by_converting(class, divided.per_share)
  } by {
    turns_at_breakpoint(table, net, divided, class)
  }
}
