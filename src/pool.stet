// The second stage of the waterfall, which finds the payout per share that uses up what's left
// after the preferences. Nothing here is rounded.
part proofs/pool

import decimal
import ./money { Micros, SomeShares, max_micros, max_shares }

// The most that can be shared out is the largest price, with the most strikes added.
pub type Proceeds = i128 where 0 <= it <= 2 * max_micros

// An exact price of one share: `micros / shares` millionths of a dollar.
pub data SharePrice { micros: Proceeds, shares: SomeShares }

pub fn SharePrice.is_below(self, other: SharePrice) -> Bool {
  claim result == below(self, other)

  @micros * other.shares < other.micros * @shares
}

pub spec fn below(a: SharePrice, b: SharePrice) -> Bool {
  a.micros * b.shares < b.micros * a.shares
}

// Returns the price in dollars, rounded down to six places.
pub fn SharePrice.dollars(self) -> Text { decimal.text(@micros / @shares, 6) }

// A part in the pool. It's worth its shares less `cost`, but no less than 0 or more than `limit`.
pub data Stake { shares: SomeShares, cost: Micros = 0, limit: Micros? = none }

// A stake's worth at a price, in millionths of a dollar times `price.shares`, which makes it whole.
pub spec fn worth(stake: Stake, price: SharePrice) -> Int {
  gain = max(stake.shares * price.micros - stake.cost * price.shares, 0)
  if stake.limit is some(limit) { min(gain, limit * price.shares) } else { gain }
}

pub fn Stake.scaled_worth(self, price: SharePrice) -> i128 {
  claim never panics
  claim result == worth(self, price)
  claim 0 <= result <= @shares * 2 * max_micros

  gain = price.micros * @shares - @cost * price.shares
  if gain <= 0 { return 0 }
  if @limit is some(limit) and gain > limit * price.shares { limit * price.shares } else { gain }
}

// Returns the price above which the stake is worth something.
pub fn Stake.start(self) -> SharePrice { SharePrice { micros: @cost, shares: @shares } }

// Returns the last price at which the stake changes how fast it grows.
fn Stake.last_bend(self) -> SharePrice {
  SharePrice { micros: @cost + (@limit else 0), shares: @shares }
}

pub fn total_scaled_worth(stakes: [Stake], price: SharePrice) -> i128 {
  proved require stakes.sum(stake => stake.shares) <= 2 * max_shares
  claim never panics
  claim result == stakes.sum(stake => worth(stake, price))

  prove every n in 0..=stakes.size {
    stakes[..n].sum(stake => worth(stake, price)) <= 4 * max_shares * max_micros
  } by {
    worth_is_in_range(stakes[..n], price)
  }

  stakes.sum(stake => stake.scaled_worth(price))
}

// Returns the price at which the stakes are worth exactly `pot` in all. One of them has to be free
// and unlimited, as common shares are, or there might be no such price.
pub fn clearing_price(stakes: [Stake], pot: Micros) -> SharePrice {
  proved require any stake in stakes { stake.cost == 0 and stake.limit is none }
  proved require stakes.sum(stake => stake.shares) <= max_shares
  proved require stakes.sum(stake => stake.cost) <= max_micros
  claim never panics
  claim stakes.sum(stake => worth(stake, result)) == pot * result.shares

  // The total worth is a straight line between one bend and the next, so bisect among the bends
  // until none is left between a price that the pot covers and one that it doesn't.
  var between = sorted_bends(stakes)
  spec bends = between
  var low = SharePrice { micros: 0, shares: 1 }, high = SharePrice { micros: pot + 1, shares: 1 }
  loop {
    decreases between.count(bend => below(low, bend) and below(bend, high))

    // The answer is at or above `low`, and below `high`.
    invariant below(low, high) and covers(pot, stakes, low) and not covers(pot, stakes, high)
    invariant every bend in bends {
      between.has(bend) or not (below(low, bend) and below(bend, high))
    }

    between.retain(bend => low.is_below(bend) and bend.is_below(high))
    if between.is_empty() { break }
    middle = between[between.size / 2]
    proof fewer_between(between, low, middle, high)
    if total_scaled_worth(stakes, middle) <= pot * middle.shares {
      low = middle
    } else {
      high = middle
    }
  }

  prove every bend in bends { not (below(low, bend) and below(bend, high)) }
  prove every stake in stakes { is_straight(stake, low, high) }

  proof line_is_in_range(stakes, pot, low, high)
  slope = total_slope(stakes, low)
  offset = total_offset(stakes, low)
  price = SharePrice { micros: pot - offset, shares: slope }
  proof crossing(stakes, pot, low, high, price)
  price
}

// The order is only for speed. It's what makes each step of the search halve the bends.
fn sorted_bends(stakes: [Stake]) -> List<SharePrice> {
  claim every stake in stakes { result.has(stake.start()) and result.has(stake.last_bend()) }

  var bends = stakes.map(stake => stake.start()) + stakes.map(stake => stake.last_bend())
  bends.sort_with((a, b) => a.is_below(b))
  bends
}

spec fn covers(pot: Int, stakes: [Stake], price: SharePrice) -> Bool {
  stakes.sum(stake => worth(stake, price)) <= pot * price.shares
}

fn total_slope(stakes: [Stake], price: SharePrice) -> Int {
  proved require stakes.sum(stake => stake.shares) <= max_shares
  claim never panics
  claim result == stakes.sum(stake => slope_of(stake, price))

  stakes.sum(stake => stake.slope_after(price))
}

fn total_offset(stakes: [Stake], price: SharePrice) -> i128 {
  claim never panics
  claim result == stakes.sum(stake => offset_of(stake, price))

  prove every n in 0..=stakes.size {
    0 - n * max_micros <= stakes[..n].sum(stake => offset_of(stake, price)) <= n * max_micros
  } by {
    sum_bounds(stakes[..n], stake => offset_of(stake, price), 0 - max_micros, max_micros)
  }

  stakes.sum(stake => stake.offset_after(price))
}

// From `price` to its next bend, a stake is worth its slope times the price, plus its offset.
fn Stake.slope_after(self, price: SharePrice) -> Int {
  claim never panics
  claim 0 <= result <= @shares
  claim result == slope_of(self, price)

  if price.is_below(@start()) or @is_full(price) { 0 } else { @shares }
}

fn Stake.offset_after(self, price: SharePrice) -> i128 {
  claim never panics
  claim 0 - max_micros <= result <= max_micros
  claim result == offset_of(self, price)

  if price.is_below(@start()) { return 0 }
  if @limit is some(limit) and @is_full(price) { limit } else { -@cost }
}

fn Stake.is_full(self, price: SharePrice) -> Bool {
  @limit is not none and not price.is_below(@last_bend())
}
