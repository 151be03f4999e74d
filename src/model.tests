// Compares the library with a slow model that works as a spreadsheet would, in exact fractions. The
// model shares none of the library's code.
import ./cap_table { CapTable, Participation, ShareClass }
import ./money { Money, Strike }
import ./samples
import ./waterfall { Sale }

// Small numbers make for many ties, and for cents that matter.
type Count = Int where 1 <= it <= 9
type Pennies = Int where 0 <= it <= 30
type Tenths = Int where 0 <= it <= 60  // of a cent
type Net = Int where 0 <= it <= 400
type Tier = Int where 1 <= it <= 3

type Kind =
  | common
  | options(strike: Tenths)
  // room is the cap less the preference
  | preferred(preference: Pennies, rank: Tier, room: Pennies?, converts_to: Count?)

data Class { shares: Count, kind: Kind }
type Others = List<Class> where it.size <= 6

data Fraction { top: Int, bottom: Int }  // in cents

fn Fraction.is_above(self, other: Fraction) -> Bool { @top * other.bottom > other.top * @bottom }

fn Fraction.rounds_to(self, amount: Money) -> Bool {
  (amount.units * @bottom - @top).abs() < @bottom
}

fn real_class(name: Str, class: Class) -> ShareClass {
  match class.kind {
    :common => samples.common(class.shares, name)
    :options(strike) => samples.options(name, class.shares, Strike.units(strike * 1000))
    :preferred(preference, rank, room, converts_to) => {
      participation: Participation = match room {
        none => :uncapped
        some(0) => :non_participating
        some(cents) => :capped(Money.units(preference + cents))
      }

      samples.preferred(
        name,
        class.shares,
        Money.units(preference),
        participation,
        rank,
        converts_to,
      )
    }
  }
}

fn real_table(classes: [Class]) -> CapTable {
  CapTable(List.filled_by(classes.size, i => real_class("Class {i}", classes[i])))
}

// Every class counts as the shares that it would convert to, and one that does becomes common.
fn model_payouts(listed: [Class], converting: [Bool], net: Int) -> List<Fraction> {
  classes = List.filled_by(listed.size, i => {
    class = listed[i]
    shares = if class.kind is :preferred(_, _, _, some(count)) { count } else { class.shares }
    Class { shares, kind: if converting[i] { :common } else { class.kind } }
  })

  var paid = List.filled(classes.size, Fraction { top: 0, bottom: 1 }), left = net
  for tier in 1..=3 {
    owed = classes.map(class => match class.kind {
      :preferred(preference, rank, _, _) if rank == tier => Int(preference)
      else => 0
    })

    spent = min(left, owed.sum())
    for i, cents in owed {
      if cents > 0 {
        paid[i] = Fraction { top: cents * spent, bottom: owed.sum() }
      }
    }

    left -= spent
  }

  // Try every set of options until just the worthwhile ones are exercised.
  for exercised in 0..(1 << classes.size) {
    rest = share_rest(classes, exercised, left) else continue
    return List.filled_by(classes.size, i => Fraction {
      top: paid[i].top * rest[i].bottom + rest[i].top * paid[i].bottom,
      bottom: paid[i].bottom * rest[i].bottom,
    })
  }

  panic("some set of options is the right one")
}

// Adds the strikes to the pot and shares it out, again each time that a class reaches its cap.
fn share_rest(classes: [Class], exercised: Int, left: Int) -> List<Fraction>? {
  var pot = left * 10, is_sharing = List.filled(classes.size, true)  // The pot is in tenths.
  for i, class in classes {
    :options(strike) = class.kind else continue
    if ((exercised >> i) & 1) == 1 { pot += strike * class.shares } else { is_sharing[i] = false }
  }

  var shares = 0
  for i, class in classes {
    if is_sharing[i] { shares += class.shares }
  }

  for _ in classes {
    for i, class in classes {
      :preferred(_, _, some(room), _) = class.kind else continue
      if is_sharing[i] and pot * class.shares > room * 10 * shares {
        is_sharing[i] = false
        pot -= room * 10
        shares -= class.shares
      }
    }
  }

  var rest = List<Fraction>()
  for i, class in classes {
    var top = if is_sharing[i] { pot * class.shares } else { 0 }
    match class.kind {
      :options(strike) => {
        if is_sharing[i] != (pot > strike * shares) { return none }
        if is_sharing[i] { top -= strike * class.shares * shares }
      }
      :preferred(_, _, some(room), _) if not is_sharing[i] => top = room * 10 * shares
      else => {}
    }

    rest.push(Fraction { top, bottom: shares * 10 })
  }

  rest
}

// Checks one sale, and returns its outcome.
fn check_sale(classes: [Class], net: Int) -> waterfall.Outcome {
  outcome = waterfall.settle(real_table(classes), Sale { price: Money.units(net + 7), costs: 0.07 })
  converting = outcome.classes.map(class => class.payout.choice is :converts)
  exact = model_payouts(classes, converting, net)
  expect outcome.is_settled

  for i, class in outcome.classes {
    expect exact[i].rounds_to(class.payout.total())
    expect outcome.holders[i].amount == class.payout.total()
    if classes[i].kind is :options(_) {
      expect (class.payout.choice is :exercises) == (exact[i].top > 0)
    }

    if classes[i].kind is not :preferred(_, _, _, _) { continue }

    var changed = copy converting
    changed[i] = not changed[i]
    other = model_payouts(classes, changed, net)[i]
    expect class.alternative is some(amount) and other.rounds_to(amount)

    // It converts if that pays more, and keeps its preference in a tie.
    expect if converting[i] { exact[i].is_above(other) } else { not other.is_above(exact[i]) }
  }

  outcome
}

fn has_changed(class: waterfall.ClassOutcome) -> Bool {
  class.payout.choice is :converts | :exercises
}

test "a sale agrees with the model" (founders: Count, others: Others, net: Net) {
  _ = check_sale(others + [Class { shares: founders, kind: :common }], net)
}

test "each class changes its choice at its breakpoint" (founders: Count, others: Others) {
  classes = others + [Class { shares: founders, kind: :common }]
  for i, class in check_sale(classes, 0).classes {
    if class.breakpoint is some(price) {
      expect not has_changed(check_sale(classes, price.units - 7).classes[i])
      expect has_changed(check_sale(classes, price.units - 6).classes[i])
    } else {
      expect not has_changed(check_sale(classes, 1_000_000).classes[i])
    }
  }
}

test "every price agrees with the model, for a table with each kind of class" {
  classes = [
    Class { shares: 3, kind: :preferred(7, 2, 0, none) },
    Class { shares: 2, kind: :common },
    Class { shares: 5, kind: :preferred(11, 2, 9, none) },
    Class { shares: 1, kind: :preferred(1, 1, none, none) },
    Class { shares: 4, kind: :options(15) },
    Class { shares: 2, kind: :options(40) },
    Class { shares: 3, kind: :preferred(0, 3, 0, none) },
    Class { shares: 2, kind: :preferred(5, 1, 4, 7) },
  ]

  for net in 0..=160 { _ = check_sale(classes, net) }
}
