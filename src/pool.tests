const dollar: Micros = 1_000_000

// Ten common shares, ten options at $2, and twenty shares that stop at $100, which is $5 each.
const stakes: List<Stake> = [
  Stake { shares: 20, limit: 100 * dollar },
  Stake { shares: 10 },
  Stake { shares: 10, cost: 20 * dollar },
]

fn price_for(dollars: Micros) -> Text { clearing_price(stakes, dollars * dollar).dollars() }

test price_for {
  0   => "0.000000"
  10  => "0.333333"
  60  => "2.000000"
  100 => "3.000000"
  180 => "5.000000"
  200 => "6.000000"
}

type Few = Int where 1 <= it <= 6
type Little = Int where 0 <= it <= 12

// The claim covers the answer. This also shows that the search ends, and doesn't panic.
test "there's always a price that uses up the pot" (others: [(Few, Little, Little?)], pot: u8) {
  var all: List<Stake> = [Stake { shares: 1 }]
  for (shares, cost, limit) in others {
    all.push(Stake { shares, cost, limit: limit.map(micros => Micros(micros)) })
  }

  price = clearing_price(all, pot)
  expect total_scaled_worth(all, price) == i128(pot) * price.shares
}
