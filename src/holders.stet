// The last stage of the waterfall, which passes each class's payout on to its holders.
import decimal
import ./cap_table { ShareClass }
import ./money { Cents, Money }

pub data HolderPayout { holder: Text, amount: Money }

// Shares each class's amount among its holders by their shares, and adds up what each holder gets
// from all the classes. Holders are listed in the order that they first appear.
pub fn pay(classes: [ShareClass], amounts: [Money]) -> List<HolderPayout> {
  require amounts.size == classes.size
  claim result.sum(payout => payout.amount.units) == amounts.sum(amount => amount.units)

  var totals = Map<Text, Cents>()
  for i, class in classes {
    invariant totals.values().sum() == amounts[..i].sum(amount => amount.units)

    weights = class.holdings.map(holding => Int(holding.shares))
    parts = decimal.split_by_weights(amounts[i].units, weights) else panic("a class has shares")
    for j, holding in class.holdings {
      invariant totals.values().sum() == amounts[..i].sum(amount => amount.units) + parts[..j].sum()

      totals.get_or_insert(holding.holder, 0) += parts[j]
    }
  }

  totals.entry_list()
    .map(entry => HolderPayout { holder: entry.key, amount: Money.units(entry.value) })
}
