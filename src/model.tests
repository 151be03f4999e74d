// Compares the library with a slow model that works as a spreadsheet would, in exact fractions. The
// model shares none of the library's code.
import ./cap_table { CapTable, Holding, Participation, Preferred, ShareClass }
import ./money { Money, Strike }
import ../waterfall { Sale }

// Small numbers make for many ties, and for cents that matter.
type Count = Int where 1 <= it <= 9
type Held = Int where 0 <= it <= 4
type Pennies = Int where 0 <= it <= 30
type Tenths = Int where 0 <= it <= 60  // of a cent
type Net = Int where 0 <= it <= 400
type Tier = Int where 1 <= it <= 3

type Kind =
  | common
  | options(strike: Tenths)
  // room is the cap less the preference
  | preferred(preference: Pennies, rank: Tier, room: Pennies?, converts_to: Count?)

// With so few people, most of them hold several classes.
type Person = ann | bo | cy | di
type Partners = List<(Person, Held)> where it.size <= 3

// `holder` has `shares`, so that there are always some, and any partners are listed first.
data Class { shares: Count, kind: Kind, holder: Person = :ann, partners: Partners = [] }
type Others = List<Class> where it.size <= 6

fn Class.holdings(self) -> List<(Person, Int)> {
  @partners.map(((person, held)) => (person, Int(held))) + [(@holder, Int(@shares))]
}

fn Class.held(self) -> Int { @holdings().sum(((_, held)) => held) }

// A class as it takes part in a sale, with its shares counted as common.
data Party { shares: Int, kind: Kind }

data Fraction { top: Int, bottom: Int }  // in cents

fn Fraction.is_above(self, other: Fraction) -> Bool { @top * other.bottom > other.top * @bottom }

fn real_class(name: Str, class: Class) -> ShareClass {
  holdings = class.holdings().map(((person, shares)) => Holding { holder: person.name, shares })
  match class.kind {
    :common => ShareClass.common(name, holdings)
    :options(strike) => ShareClass.options(name, holdings, Strike.units(strike * 1000))
    :preferred(preference, rank, room, converts_to) => {
      participation: Participation = match room {
        none => :uncapped
        some(0) => :non_participating
        some(cents) => :capped(Money.units(preference + cents))
      }

      terms = Preferred { preference: Money.units(preference), rank, participation }
      ShareClass.preferred(name, holdings, terms, converts_to)
    }
  }
}

fn real_table(classes: [Class]) -> CapTable {
  CapTable(List.filled_by(classes.size, i => real_class("Class {i}", classes[i])))
}

// Every class counts as the shares that it would convert to, and one that does becomes common.
fn model_payouts(listed: [Class], converting: [Bool], net: Int) -> List<Fraction> {
  classes = List.filled_by(listed.size, i => {
    class = listed[i]
    shares = if class.kind is :preferred(_, _, _, some(count)) { count } else { class.held() }
    Party { shares, kind: if converting[i] { :common } else { class.kind } }
  })

  var paid = List.filled(classes.size, Fraction { top: 0, bottom: 1 }), left = net
  for tier in 1..=3 {
    owed = classes.map(class => match class.kind {
      :preferred(preference, rank, _, _) if rank == tier => Int(preference)
      else => 0
    })

    spent = min(left, owed.sum())
    for i, cents in owed {
      if cents > 0 {
        paid[i] = Fraction { top: cents * spent, bottom: owed.sum() }
      }
    }

    left -= spent
  }

  // Try every set of options until just the worthwhile ones are exercised.
  for exercised in 0..(1 << classes.size) {
    rest = share_rest(classes, exercised, left) else continue
    return List.filled_by(classes.size, i => Fraction {
      top: paid[i].top * rest[i].bottom + rest[i].top * paid[i].bottom,
      bottom: paid[i].bottom * rest[i].bottom,
    })
  }

  panic("some set of options is the right one")
}

// Adds the strikes to the pot and shares it out, again each time that a class reaches its cap.
fn share_rest(classes: [Party], exercised: Int, left: Int) -> List<Fraction>? {
  var pot = left * 10, is_sharing = List.filled(classes.size, true)  // The pot is in tenths.
  for i, class in classes {
    :options(strike) = class.kind else continue
    if ((exercised >> i) & 1) == 1 { pot += strike * class.shares } else { is_sharing[i] = false }
  }

  var shares = 0
  for i, class in classes {
    if is_sharing[i] { shares += class.shares }
  }

  for _ in classes {
    for i, class in classes {
      :preferred(_, _, some(room), _) = class.kind else continue
      if is_sharing[i] and pot * class.shares > room * 10 * shares {
        is_sharing[i] = false
        pot -= room * 10
        shares -= class.shares
      }
    }
  }

  var rest = List<Fraction>()
  for i, class in classes {
    var top = if is_sharing[i] { pot * class.shares } else { 0 }
    match class.kind {
      :options(strike) => {
        if is_sharing[i] != (pot > strike * shares) { return none }
        if is_sharing[i] { top -= strike * class.shares * shares }
      }
      :preferred(_, _, some(room), _) if not is_sharing[i] => top = room * 10 * shares
      else => {}
    }

    rest.push(Fraction { top, bottom: shares * 10 })
  }

  rest
}

// Rounds each amount down, and hands the spare cents out one at a time, each to the first of those
// who have lost the most.
fn model_cents(exact: [Fraction], total: Int) -> List<Int> {
  var cents = exact.map(amount => amount.top / amount.bottom)
  while cents.sum() < total {
    lost = List.filled_by(exact.size, i => {
      Fraction { top: exact[i].top - cents[i] * exact[i].bottom, bottom: exact[i].bottom }
    })

    first = lost.find_where(loss => not lost.any(other => other.is_above(loss)))
    cents[first else panic("somebody has lost the most")] += 1
  }

  cents
}

// Returns what each person gets from all the classes, in the order that they first appear.
fn model_holders(classes: [Class], class_cents: [Int]) -> List<(Text, Int)> {
  var paid = List<(Text, Int)>()
  for i, class in classes {
    holdings = class.holdings()
    exact = holdings.map(((_, held)) => {
      Fraction { top: class_cents[i] * held, bottom: class.held() }
    })

    for j, cents in model_cents(exact, class_cents[i]) {
      name = holdings[j].0.name
      if paid.find_where(entry => entry.0 == name) is some(at) {
        paid[at].1 += cents
      } else {
        paid.push((name, cents))
      }
    }
  }

  paid
}

// Checks one sale to the cent, and returns its outcome.
fn check_sale(classes: [Class], net: Int, imposed: List<Bool>? = none) -> waterfall.Outcome {
  sale = Sale { price: Money.units(net + 7), costs: 0.07 }
  outcome = waterfall.settle(real_table(classes), sale, imposed)
  converting = outcome.classes.map(class => class.payout.choice is :converts)
  exact = model_payouts(classes, converting, net)
  cents = model_cents(exact, net)
  expect outcome.classes.map(class => class.payout.total().units) == cents
  expect outcome.holders.map(payout => (payout.holder, payout.amount.units))
    == model_holders(classes, cents)

  var is_settled = true
  for i, class in outcome.classes {
    if classes[i].kind is :options(_) {
      expect (class.payout.choice is :exercises) == (exact[i].top > 0)
    }

    if classes[i].kind is not :preferred(_, _, _, _) {
      expect class.alternative is none and not converting[i]
      continue
    }

    var changed = copy converting
    changed[i] = not changed[i]
    others = model_payouts(classes, changed, net)
    other_cents = model_cents(others, net)[i]
    expect class.alternative == Money.units(other_cents)
    if other_cents > cents[i] { is_settled = false }

    // Left to choose, it converts if that pays more, and keeps its preference in a tie.
    expect if imposed is some(given) {
      converting[i] == given[i]
    } else if converting[i] {
      exact[i].is_above(others[i])
    } else {
      not others[i].is_above(exact[i])
    }
  }

  expect outcome.is_settled == is_settled
  if imposed is none { expect outcome.is_settled }
  outcome
}

fn has_changed(class: waterfall.ClassOutcome) -> Bool {
  class.payout.choice is :converts | :exercises
}

test "a sale agrees with the model" (founders: Count, others: Others, net: Net) {
  _ = check_sale(others + [Class { shares: founders, kind: :common }], net)
}

test "imposed choices agree with the model" (others: Others, choices: [Bool; 7], net: Net) {
  classes = others + [Class { shares: 3, kind: :common }]
  _ = check_sale(classes, net, imposed: copy choices[..classes.size])
}

test "each class changes its choice at its breakpoint" (founders: Count, others: Others) {
  classes = others + [Class { shares: founders, kind: :common }]
  for i, class in check_sale(classes, 0).classes {
    if class.breakpoint is some(price) {
      expect not has_changed(check_sale(classes, price.units - 7).classes[i])
      expect has_changed(check_sale(classes, price.units - 6).classes[i])
    } else {
      expect not has_changed(check_sale(classes, 1_000_000).classes[i])
    }
  }
}

test "every price agrees with the model, for a table with each kind of class" {
  classes = [
    Class { shares: 3, kind: :preferred(7, 2, 0, none) },
    Class { shares: 1, kind: :common, holder: :di, partners: [(:cy, 1)] },
    Class { shares: 3, kind: :preferred(11, 2, 9, none), partners: [(:bo, 2)] },
    Class { shares: 1, kind: :preferred(1, 1, none, none) },
    Class { shares: 1, kind: :options(15), holder: :cy, partners: [(:di, 3), (:bo, 0)] },
    Class { shares: 2, kind: :options(40) },
    Class { shares: 3, kind: :preferred(0, 3, 0, none) },
    Class { shares: 2, kind: :preferred(5, 1, 4, 7), holder: :bo, partners: [(:cy, 1)] },
  ]

  for net in 0..=160 { _ = check_sale(classes, net) }
}
