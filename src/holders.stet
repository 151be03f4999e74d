// The last stage of the waterfall, which passes each class's payout on to its holders.
import decimal
import ./cap_table { Holding, ShareClass, shares_in }
import ./money { Cents, Money, max_cents }

pub data HolderPayout { holder: Text, amount: Money }

// Shares each class's amount among its holders by their shares, and adds up what each holder gets
// from all the classes. Holders are listed in the order that they first appear.
pub fn pay(classes: [ShareClass], amounts: [Money]) -> List<HolderPayout> {
  require amounts.size == classes.size
  claim result.sum(payout => payout.amount.units) == amounts.sum(amount => amount.units)
  proved require amounts.sum(amount => amount.units) <= max_cents
  claim never panics
  claim lists_each_holder(classes, result)
  claim follows_shares(classes, amounts, result)

  var totals = Map<Text, Cents>()
  for i, class in classes {
    invariant totals.values().sum() == amounts[..i].sum(amount => amount.units)
    invariant every name: Text { totals.has(name) == holds_any(classes[..i], name) }
    invariant every name: Text {
      due(classes, amounts, i, name, :down)
        <= (totals.get(name) else 0)
        <= due(classes, amounts, i, name, :up)
    }

    weights = class.holdings.map(holding => Int(holding.shares))
    parts = decimal.split_by_weights(amounts[i].units, weights) else panic("a class has shares")
    prove weights.sum() == shares_in(class.holdings)
    prove every j, holding in class.holdings {
      part_of(class, amounts[i], holding, :down)
        <= parts[j]
        <= part_of(class, amounts[i], holding, :up)
    }

    spec before = totals
    for j, holding in class.holdings {
      invariant totals.values().sum() == amounts[..i].sum(amount => amount.units) + parts[..j].sum()
      invariant every name: Text {
        totals.has(name)
          == (before.has(name) or class.holdings[..j].any(each => each.holder == name))
      }

      invariant every name: Text {
        due_from(class, amounts[i], j, name, :down)
          <= (totals.get(name) else 0) - (before.get(name) else 0)
          <= due_from(class, amounts[i], j, name, :up)
      }

      prove amounts[..i].sum(amount => amount.units) + parts[..j].sum() + parts[j] <= max_cents
      prove 0 <= (totals.get(holding.holder) else 0) + parts[j] <= max_cents
      totals.get_or_insert(holding.holder, 0) += parts[j]
    }
  }

  totals.entry_list()
    .map(entry => HolderPayout { holder: entry.key, amount: Money.units(entry.value) })
}

// Everyone who's named in a class is listed, just once, and nobody else is.
pub spec fn lists_each_holder(classes: [ShareClass], payouts: [HolderPayout]) -> Bool {
  (every name: Text {
    payouts.any(payout => payout.holder == name) == holds_any(classes, name)
  })
    and every j in 0..payouts.size {
      every i in 0..j { payouts[i].holder != payouts[j].holder }
    }
}

pub spec fn holds_any(classes: [ShareClass], name: Str) -> Bool {
  classes.any(class => class.holdings.any(holding => holding.holder == name))
}

// A holder gets their shares' part of each class's amount, rounded down or up to a cent.
pub spec fn follows_shares(
  classes: [ShareClass],
  amounts: [Money],
  payouts: [HolderPayout],
) -> Bool {
  amounts.size == classes.size and every payout in payouts {
    due(classes, amounts, classes.size, payout.holder, :down)
      <= payout.amount.units
      <= due(classes, amounts, classes.size, payout.holder, :up)
  }
}

pub spec type Rounded = down | up

// What a holder is due from the first `count` classes.
pub spec fn due(
  classes: [ShareClass],
  amounts: [Money],
  count: Int,
  name: Str,
  way: Rounded,
) -> Int {
  require 0 <= count <= classes.size, amounts.size == classes.size

  if count == 0 { return 0 }
  last = classes[count - 1]
  due(classes, amounts, count - 1, name, way)
    + due_from(last, amounts[count - 1], last.holdings.size, name, way)
}

// What a holder is due from the first `count` holdings of a class.
pub spec fn due_from(class: ShareClass, amount: Money, count: Int, name: Str, way: Rounded) -> Int {
  require 0 <= count <= class.holdings.size

  class.holdings[..count].sum(holding => if holding.holder == name {
    part_of(class, amount, holding, way)
  } else {
    0
  })
}

pub spec fn part_of(class: ShareClass, amount: Money, holding: Holding, way: Rounded) -> Int {
  whole = shares_in(class.holdings)
  match way {
    :down => amount.units * holding.shares / whole
    :up => (amount.units * holding.shares + whole - 1) / whole
  }
}
