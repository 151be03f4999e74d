// Who owns a company, and on what terms. A CapTable is checked as it's built, so any sale can be
// divided among the classes of one.
import ./money {
  Money, Shares, SomeShares, Strike, max_dollars, max_micros, max_shares, micros_per_cent,
  to_micros,
}

pub type Name = Text where not it.is_blank(), "can't be blank"

pub data Holding { holder: Name, shares: Shares }

// What a class gets beyond its preference, if it doesn't convert.
pub type Participation =
  | non_participating
  | capped(Money)  // It shares in the rest until it has this much in all, with its preference.
  | uncapped

// The lowest rank is paid first.
pub type Rank = Int where it >= 1

pub data Preferred {
  preference: Money,  // for the whole class
  rank: Rank = 1,
  participation: Participation = :non_participating,
}

// Returns the most that the class can get without converting, or none if there's no limit.
pub fn Preferred.cap(self) -> Money? {
  match @participation {
    :non_participating => @preference
    :capped(cap) => cap
    :uncapped => none
  }
}

pub type Terms = common | preferred(Preferred) | options(Strike)

pub type Problem =
  | no_shares(Text)
  | cap_below_preference(Text)
  | repeated_name(Text)
  | no_common_shares
  | too_many_shares
  | too_much_money

pub Problem is Shown {
  fn text(self) -> Text {
    match self {
      :no_shares(name) => "nobody holds any shares of {name}"
      :cap_below_preference(name) => "the cap of {name} is less than its preference"
      :repeated_name(name) => "two classes are named {name}"
      :no_common_shares => "there has to be a class of common shares"
      :too_many_shares => "there are more than {max_shares.with_commas()} shares"
      :too_much_money =>
        "the preferences, caps and strikes add up to more than ${max_dollars.with_commas()}"
    }
  }
}

pub type ShareClass {
  pub readonly name: Name,
  pub readonly terms: Terms,
  pub readonly holdings: List<Holding>,
  pub readonly common_shares: SomeShares,  // what the whole class counts as, in common shares
}
  claim is_allowed_count(shares_in(@holdings))
  claim if @terms is :preferred(terms) and terms.cap() is some(cap) { terms.preference <= cap }

pub fn ShareClass.common(take name: Name, take holdings: List<Holding>) -> ShareClass
    fails Problem {
  claim never panics
  claim succeeds == is_allowed_count(shares_in(old holdings))
  claim if succeeds { result.name == old name and result.holdings == old holdings }
  claim if succeeds {
    result.terms is :common and result.common_shares == shares_in(old holdings)
  }

  common_shares = count_shares(name, holdings)
  ShareClass { name, terms: :common, holdings, common_shares }
}

// `converts_to` is how many common shares the whole class would get, if it isn't one for one.
pub fn ShareClass.preferred(
  take name: Name,
  take holdings: List<Holding>,
  terms: Preferred,
  converts_to: SomeShares? = none,
) -> ShareClass fails Problem {
  spec is_cap_too_low = terms.participation is :capped(most) and most < terms.preference

  claim never panics
  claim succeeds == (is_allowed_count(shares_in(old holdings)) and not is_cap_too_low)
  claim if succeeds { result.name == old name and result.holdings == old holdings }
  claim if succeeds { result.terms == :preferred(terms) }
  claim if succeeds {
    result.common_shares == if converts_to is some(count) { count } else { shares_in(old holdings) }
  }

  shares = count_shares(name, holdings)
  if terms.cap() is some(cap) and cap < terms.preference { fail Problem.cap_below_preference(name) }
  ShareClass { name, terms: :preferred(terms), holdings, common_shares: converts_to else shares }
}

// Each option buys one common share for `strike`.
pub fn ShareClass.options(
  take name: Name,
  take holdings: List<Holding>,
  strike: Strike,
) -> ShareClass fails Problem {
  claim never panics
  claim succeeds == is_allowed_count(shares_in(old holdings))
  claim if succeeds { result.name == old name and result.holdings == old holdings }
  claim if succeeds { result.terms == :options(strike) }
  claim if succeeds { result.common_shares == shares_in(old holdings) }

  common_shares = count_shares(name, holdings)
  ShareClass { name, terms: :options(strike), holdings, common_shares }
}

pub spec fn shares_in(holdings: [Holding]) -> Int { holdings.sum(holding => holding.shares) }

pub spec fn is_allowed_count(shares: Int) -> Bool { 1 <= shares <= max_shares }

fn count_shares(class_name: Str, holdings: [Holding]) -> SomeShares {
  claim succeeds == is_allowed_count(shares_in(holdings))
  claim if succeeds { result == shares_in(holdings) }

  total = holdings.sum(holding => i128(holding.shares))
  if total == 0 { fail Problem.no_shares(class_name) }
  SomeShares.of(total) else fail Problem.too_many_shares
}

// Returns the largest sum that the class's terms name, in millionths of a dollar.
fn ShareClass.micros_named(self) -> i128 {
  claim result == largest_sum(self)

  match @terms {
    :common => 0
    :preferred(terms) => to_micros(terms.cap() else terms.preference)
    :options(strike) => i128(strike.units) * @common_shares
  }
}

pub spec fn largest_sum(class: ShareClass) -> Int {
  match class.terms {
    :common => 0
    :options(strike) => strike.units * class.common_shares
    :preferred(terms) => match terms.participation {
      :capped(cap) => cap.units * micros_per_cent
      :non_participating | :uncapped => terms.preference.units * micros_per_cent
    }
  }
}

pub spec fn is_within_limits(classes: [ShareClass]) -> Bool {
  classes.sum(class => class.common_shares) <= max_shares
    and classes.sum(class => largest_sum(class)) <= max_dollars * 100 * micros_per_cent
}

spec fn has_distinct_names(classes: [ShareClass]) -> Bool {
  every j in 0..classes.size {
    every i in 0..j { classes[i].name != classes[j].name }
  }
}

pub type CapTable { pub readonly classes: List<ShareClass> }
  // Otherwise there might be nobody to take what's left after the preferences.
  claim any class in @classes { class.terms is :common }
  claim is_within_limits(@classes)

pub fn CapTable.new(take classes: List<ShareClass>) -> CapTable fails Problem {
  claim never panics
  claim if succeeds { identical(result.classes, old classes) }
  claim succeeds
    == (has_distinct_names(old classes)
      and is_within_limits(old classes)
      and any class in old classes { class.terms is :common })

  var names = Set<Text>()
  for at, class in classes {
    invariant has_distinct_names(classes[..at])
    invariant every name: Text {
      names.has(name) == any i in 0..at { classes[i].name == name }
    }

    if names.has(class.name) { fail Problem.repeated_name(class.name) }
    names.add(class.name)
  }

  if not classes.any(class => class.terms is :common) { fail Problem.no_common_shares }
  if classes.sum(class => i128(class.common_shares)) > max_shares { fail Problem.too_many_shares }

  // The shares are checked first, since their limit is what keeps this sum from overflowing.
  prove every n in 0..=classes.size {
    0 <= classes[..n].sum(class => largest_sum(class)) <= max_shares * max_micros
  } by {
    sums_follow_shares(classes[..n])
  }

  if classes.sum(class => class.micros_named()) > to_micros(max_dollars) {
    fail Problem.too_much_money
  }

  CapTable { classes }
}

proof fn sums_follow_shares(classes: [ShareClass]) {
  spec shares = classes.sum(class => class.common_shares)

  claim 0 <= classes.sum(class => largest_sum(class)) <= shares * max_micros
}
