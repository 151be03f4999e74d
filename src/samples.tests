// Short ways to write classes in tests. Each has one holder, with the name of the class.
import ./cap_table { CapTable, Holding, Participation, Preferred, Rank, ShareClass }
import ./money { Money, Shares, SomeShares, Strike }

pub fn common(shares: Shares, name: Str = "Common") -> ShareClass {
  ShareClass.common(name, [Holding { holder: name, shares }])
}

pub fn options(name: Str, shares: Shares, strike: Strike) -> ShareClass {
  ShareClass.options(name, [Holding { holder: name, shares }], strike)
}

pub fn preferred(
  name: Str,
  shares: Shares,
  preference: Money,
  participation: Participation = :non_participating,
  rank: Rank = 1,
  converts_to: SomeShares? = none,
) -> ShareClass {
  holdings: List<Holding> = [Holding { holder: name, shares }]
  ShareClass.preferred(name, holdings, Preferred { preference, rank, participation }, converts_to)
}
