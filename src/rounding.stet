// Turns exact payouts into whole cents without making or losing any.
import decimal

// Rounds amounts that are counted in `per_cent` parts of a cent, and add up to `total` cents. Each
// is rounded down, and the spare cents go to those that lost the most, or to the earlier in a tie.
pub fn to_cents(exact: [i128], per_cent: Int, total: Int) -> List<Int> {
  proved require per_cent > 0 and every amount in exact { amount >= 0 }
  proved require exact.sum() == total * per_cent
  claim result.size == exact.size and result.sum() == total
  claim every i in 0..exact.size { is_within_a_cent(result[i], exact[i], per_cent) }

  cents = exact.map(amount => Int(amount / per_cent))
  lost = exact.map(amount => Int(amount % per_cent))
  spare = total - cents.sum()
  proof parts_add_up(exact, per_cent, cents, lost)
  prove lost.sum() == spare * per_cent
  if spare == 0 { return cents }

  extra = decimal.split_by_weights(spare, lost) else panic("a spare cent was lost by somebody")
  prove every i in 0..exact.size { extra[i] == 0 or (extra[i] == 1 and lost[i] > 0) }
  List.filled_by(exact.size, i => cents[i] + extra[i])
}

// `cents` is less than a cent away from `exact / per_cent`.
pub spec fn is_within_a_cent(cents: Int, exact: Int, per_cent: Int) -> Bool {
  (cents - 1) * per_cent < exact < (cents + 1) * per_cent
}

// `cents` is less than a cent away from the part of `total` that `weight` is of `whole`.
pub spec fn is_pro_rata(cents: Int, total: Int, weight: Int, whole: Int) -> Bool {
  if whole == 0 { cents == 0 } else { is_within_a_cent(cents, total * weight, whole) }
}

proof fn parts_add_up(exact: [i128], per_cent: Int, cents: [Int], lost: [Int]) {
  require cents.size == exact.size, lost.size == exact.size
  require every i in 0..exact.size { exact[i] == cents[i] * per_cent + lost[i] }
  claim exact.sum() == cents.sum() * per_cent + lost.sum()

  last = exact.size - 1
  if last >= 0 {
    parts_add_up(exact[..last], per_cent, cents[..last], lost[..last])
  }
}

test "spare cents go to those who lost the most, and then to the earlier" {
  expect to_cents([100, 100, 100], 3, 100) == [34, 33, 33]
  expect to_cents([12, 19, 20, 9], 10, 6) == [1, 2, 2, 1]
  expect to_cents([0, 70], 7, 10) == [0, 10]
}

test "what's lost may add up to more than an Int holds" {
  per_cent = 1_000_000_000_000_000_000
  expect to_cents(List.filled(20, i128(per_cent / 20 * 19)), per_cent, 19)
    == List.filled(19, 1) + [0]
}
