import decimal

test "spare cents go to those who lost the most, and then to the earlier" {
  expect to_cents([100, 100, 100], 3, 100) == [34, 33, 33]
  expect to_cents([12, 19, 20, 9], 10, 6) == [1, 2, 2, 1]
  expect to_cents([0, 70], 7, 10) == [0, 10]
}

test "what's lost may add up to more than an Int holds" {
  per_cent = 1_000_000_000_000_000_000
  expect to_cents(List.filled(20, i128(per_cent / 20 * 19)), per_cent, 19)
    == List.filled(19, 1) + [0]
}

test "it rounds as the standard library's largest remainder method does" (
  weights: [u8],
  total: u8,
) {
  shares = decimal.split_by_weights(total, weights.map(weight => Int(weight))) else return
  exact = weights.map(weight => i128(weight) * total)
  expect to_cents(exact, weights.sum(weight => Int(weight)), total) == shares
}
