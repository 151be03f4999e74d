// The first stage of the waterfall, which pays the preferences by rank.
import decimal
import ./cap_table { Rank }
import ./money { Cents, max_cents }
import ./rounding { is_pro_rata }

pub data Owed { rank: Rank, cents: Cents }

// Returns what's paid toward each preference. In the rank where the money runs out, it's shared in
// proportion to what's owed.
pub fn pay(owed: [Owed], available: Cents) -> List<Int> {
  proved require owed.sum(each => each.cents) <= max_cents
  claim never panics
  claim result.size == owed.size
  claim result.sum() == min(available, owed.sum(each => each.cents))
  claim every i in 0..owed.size { 0 <= result[i] <= owed[i].cents }

  // If any money is left over, every preference is paid in full.
  claim if result.sum() < available {
    every i in 0..owed.size { result[i] == owed[i].cents }
  }

  // Nobody gets a cent until every rank ahead of theirs is paid in full.
  claim every i in 0..owed.size {
    every j in 0..owed.size {
      if owed[i].rank < owed[j].rank and result[j] > 0 { result[i] == owed[i].cents }
    }
  }

  // What a rank is paid is shared in proportion to what's owed.
  claim every i in 0..owed.size { has_its_part(owed, result, i) }

  if owed.sum(each => each.cents) <= available {
    in_full = owed.map(each => Int(each.cents))
    prove every i in 0..owed.size { has_its_part(owed, in_full, i) } by {
      all_or_nothing(owed, in_full, i)
    }

    return in_full
  }

  short = first_short_rank(owed, available)
  left = available - owed_through(owed, short - 1)
  weights = owed.map(each => if each.rank == short { Int(each.cents) } else { 0 })
  parts = decimal.split_by_weights(left, weights) else panic("the short rank is owed something")
  prove 0 <= left < weights.sum()
  prove every i in 0..owed.size { 0 <= parts[i] <= weights[i] }
  paid =
    List.filled_by(owed.size, i => if owed[i].rank < short { Int(owed[i].cents) } else { parts[i] })
  prove paid_to_rank(owed, paid, short) == parts.sum()
  prove weights.sum() == due_to_rank(owed, short)
  prove every i in 0..owed.size { has_its_part(owed, paid, i) } by {
    if owed[i].rank != short { all_or_nothing(owed, paid, i) }
  }

  paid
}

pub spec fn has_its_part(owed: [Owed], paid: [Int], i: Int) -> Bool {
  require paid.size == owed.size, 0 <= i < owed.size

  rank = owed[i].rank
  is_pro_rata(paid[i], paid_to_rank(owed, paid, rank), owed[i].cents, due_to_rank(owed, rank))
}

pub spec fn due_to_rank(owed: [Owed], rank: Int) -> Int {
  owed.sum(each => if each.rank == rank { Int(each.cents) } else { 0 })
}

pub spec fn paid_to_rank(owed: [Owed], paid: [Int], rank: Int) -> Int {
  require paid.size == owed.size

  range_list(0, owed.size).sum(i => if owed[i].rank == rank { paid[i] } else { 0 })
}

// A rank that's paid in full, or isn't paid at all, is shared in proportion.
proof fn all_or_nothing(owed: [Owed], paid: [Int], i: Int) {
  require paid.size == owed.size, 0 <= i < owed.size

  spec rank = owed[i].rank
  spec is_paid = every j in 0..owed.size { owed[j].rank != rank or paid[j] == owed[j].cents }

  require is_paid or every j in 0..owed.size { owed[j].rank != rank or paid[j] == 0 }

  claim has_its_part(owed, paid, i)
}

spec fn due_through(owed: [Owed], rank: Int) -> Int {
  owed.sum(each => if each.rank <= rank { Int(each.cents) } else { 0 })
}

fn owed_through(owed: [Owed], rank: Int) -> Int {
  claim result == due_through(owed, rank)

  owed.sum(each => if each.rank <= rank { Int(each.cents) } else { 0 })
}

// Finds the first rank that can't be paid in full, by bisection.
fn first_short_rank(owed: [Owed], available: Cents) -> Int {
  proved require owed.sum(each => each.cents) > available
  claim due_through(owed, result - 1) <= available < due_through(owed, result)

  last = owed.max_by(each => each.rank) else panic("something is owed")
  var covered = 0, short = Int(last.rank)
  while short - covered > 1 {
    // The money runs out after rank `covered`, and no later than rank `short`.
    invariant due_through(owed, covered) <= available < due_through(owed, short)

    middle = covered + (short - covered) / 2
    if owed_through(owed, middle) <= available { covered = middle } else { short = middle }
  }

  short
}
