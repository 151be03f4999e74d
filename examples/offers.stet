// Uses the library to compare three offers for a company with one founder and one investor.
import waterfall { CapTable, Holding, Preferred, Sale, ShareClass }

fn main() {
  founders: List<Holding> = [Holding { holder: "Ada", shares: 750_000 }]
  investors: List<Holding> = [Holding { holder: "Harbor", shares: 250_000 }]
  table = CapTable([
    ShareClass.common("Common", founders),
    ShareClass.preferred("Seed", investors, Preferred { preference: 1_000_000 }),
  ])

  offers = [
    Sale { price: 900_000 },
    Sale { price: 3_000_000 },
    Sale { price: 8_000_000, costs: 200_000 },
  ]

  for sale in offers {
    outcome = waterfall.settle(table, sale)
    payouts = outcome.holders.map(payout => "{payout.holder} gets {payout.amount}").join(", ")
    flag = if outcome.is_settled { "" } else { " (unsettled)" }
    Console.print("At {sale.price}: {payouts}{flag}")
  }
}
