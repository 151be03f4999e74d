fn held(shares: Shares) -> List<Holding> { [Holding { holder: "Ann", shares }] }

test "a class counts as all of its holders' shares, unless it converts to another number" {
  holdings = held(3) + held(0) + held(4)
  terms = Preferred { preference: 10 }
  expect ShareClass.common("Common", holdings).common_shares == 7
  expect ShareClass.options("Options", holdings, 0.25).common_shares == 7
  expect ShareClass.preferred("Seed", holdings, terms).common_shares == 7
  expect ShareClass.preferred("Seed", holdings, terms, converts_to: 9).common_shares == 9
}

test "a class needs somebody to pay" {
  expect ShareClass.common("Common", []) fails :no_shares("Common")
  expect ShareClass.preferred(
    "Seed",
    held(0),
    Preferred { preference: 10 },
    converts_to: 9,
  ) fails :no_shares("Seed")
}

test "a cap includes the preference, so it can't be less" {
  terms = Preferred { preference: 10, participation: :capped(9.99) }
  expect ShareClass.preferred("Seed", held(1), terms) fails :cap_below_preference("Seed")
  expect ShareClass.preferred("Seed", held(1), Preferred { ..terms, preference: 9.99 }) succeeds
}

test "a table needs common shares, and a name for each class" {
  common = ShareClass.common("Common", held(1))
  expect CapTable([common]) succeeds
  expect CapTable([]) fails :no_common_shares
  expect CapTable([ShareClass.options("Options", held(1), 0)]) fails :no_common_shares
  expect CapTable([common, common]) fails :repeated_name("Common")
}

test "the limits on shares and money apply to the whole table" {
  common = ShareClass.common("Common", held(max_shares - 2))
  seed = ShareClass.preferred("Seed", held(1), Preferred { preference: max_dollars })
  expect CapTable([common, seed, ShareClass.options("Options", held(1), 0)]) succeeds
  expect CapTable([common, seed, ShareClass.options("Options", held(2), 0)]) fails :too_many_shares
  expect CapTable([
    common,
    seed,
    ShareClass.options("Options", held(1), 0.000001),
  ]) fails :too_much_money
  expect ShareClass.common("Common", held(max_shares) + held(1)) fails :too_many_shares
}
