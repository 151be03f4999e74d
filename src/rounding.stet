// Turns exact payouts into whole cents without making or losing any.

// Rounds amounts that are counted in `per_cent` parts of a cent, and add up to `total` cents. Each
// is rounded down, and the spare cents go to those that lost the most, or to the earlier in a tie.
pub fn to_cents(exact: [i128], per_cent: Int, total: Int) -> List<Int> {
  proved require per_cent > 0 and every amount in exact { amount >= 0 }
  proved require exact.sum() == total * per_cent
  claim never panics
  claim result.size == exact.size and result.sum() == total
  claim every i in 0..exact.size { is_within_a_cent(result[i], exact[i], per_cent) }
  claim is_closest(result, exact, per_cent)

  cents = exact.map(amount => Int(amount / per_cent))
  lost = exact.map(amount => Int(amount % per_cent))
  spare = total - cents.sum()
  proof parts_add_up(exact, per_cent, cents, lost)
  prove lost.sum() == spare * per_cent
  if spare == 0 { return cents }

  proof enough_have_lost(lost, per_cent)
  prove 0 < spare <= lost.count(amount => amount > 0)
  extra = pick_largest(lost, spare)
  List.filled_by(exact.size, i => cents[i] + extra[i])
}

// Returns 1 for each of the `count` largest amounts, or for the earlier in a tie, and 0 for the
// rest. `decimal.split_by_weights` would pick the same ones, but doesn't claim which they are.
fn pick_largest(amounts: [Int], count: Int) -> List<Int> {
  proved require 0 < count <= amounts.count(amount => amount > 0)
  claim result.size == amounts.size and result.sum() == count
  claim every i in 0..amounts.size { result[i] == 0 or (result[i] == 1 and amounts[i] > 0) }
  claim every i in 0..amounts.size {
    every j in 0..amounts.size {
      if result[i] > result[j] {
        amounts[i] > amounts[j] or (amounts[i] == amounts[j] and i < j)
      }
    }
  }

  cutoff = nth_largest(amounts, count)
  prove cutoff > 0
  tied_places = count - amounts.count(amount => amount > cutoff)
  var picked = List<Int>(), tied = 0
  for at, amount in amounts {
    invariant picked.size == at and tied == amounts[..at].count(each => each == cutoff)
    invariant picked.sum() == amounts[..at].count(each => each > cutoff) + min(tied, tied_places)
    invariant every i in 0..at { picked[i] == 0 or picked[i] == 1 }
    invariant every i in 0..at {
      if picked[i] == 1 {
        amounts[i] >= cutoff
      } else {
        amounts[i] < cutoff or (amounts[i] == cutoff and tied >= tied_places)
      }
    }

    invariant every j in 0..at {
      every i in 0..j {
        if amounts[i] == amounts[j] { picked[i] >= picked[j] }
      }
    }

    picked.push(if amount > cutoff or (amount == cutoff and tied < tied_places) { 1 } else { 0 })
    if amount == cutoff { tied += 1 }
  }

  picked
}

fn nth_largest(amounts: [Int], n: Int) -> Int {
  proved require 0 < n <= amounts.size
  claim amounts.count(amount => amount > result) < n <= amounts.count(amount => amount >= result)

  rising = amounts.sorted()
  at = amounts.size - n
  rising[at]
}

// Moving a cent from one amount to another would bring the two no closer to their exact values. If
// it would leave them just as close, the earlier one has it.
pub spec fn is_closest(cents: [Int], exact: [Int], per_cent: Int) -> Bool {
  cents.size == exact.size and every i in 0..exact.size {
    every j in 0..exact.size {
      is_ahead_fairly(
        cents[i] * per_cent - exact[i],
        cents[j] * per_cent - exact[j],
        per_cent,
        i < j,
      )
    }
  }
}

pub spec fn is_ahead_fairly(
  extra: Int,
  others_extra: Int,
  per_cent: Int,
  is_earlier: Bool,
) -> Bool {
  extra - others_extra < per_cent or (extra - others_extra == per_cent and is_earlier)
}

// `cents` is less than a cent away from `exact / per_cent`.
pub spec fn is_within_a_cent(cents: Int, exact: Int, per_cent: Int) -> Bool {
  (cents - 1) * per_cent < exact < (cents + 1) * per_cent
}

// `cents` is less than a cent away from the part of `total` that `weight` is of `whole`.
pub spec fn is_pro_rata(cents: Int, total: Int, weight: Int, whole: Int) -> Bool {
  if whole == 0 { cents == 0 } else { is_within_a_cent(cents, total * weight, whole) }
}

proof fn enough_have_lost(lost: [Int], per_cent: Int) {
  require every amount in lost { 0 <= amount < per_cent }
  claim lost.sum() <= lost.count(amount => amount > 0) * per_cent
}

proof fn parts_add_up(exact: [i128], per_cent: Int, cents: [Int], lost: [Int]) {
  require cents.size == exact.size, lost.size == exact.size
  require every i in 0..exact.size { exact[i] == cents[i] * per_cent + lost[i] }
  claim exact.sum() == cents.sum() * per_cent + lost.sum()

  last = exact.size - 1
  if last >= 0 {
    parts_add_up(exact[..last], per_cent, cents[..last], lost[..last])
  }
}
