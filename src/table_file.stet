// Reads a cap table from JSON. README.md describes the format.
import json { Json }
import ./cap_table {
  CapTable, Holding, Name, Participation, Preferred, Rank, ShareClass, shares_in,
}
import ./money { Money, Shares, SomeShares, Strike }

data File { classes: List<Entry> }
type Entry = common(CommonEntry) | preferred(PreferredEntry) | options(OptionsEntry)
type Holders = Map<Name, Shares>

data CommonEntry { name: Name, holders: Holders }
data OptionsEntry { name: Name, holders: Holders, strike: Strike }

data PreferredEntry {
  name: Name,
  holders: Holders,
  preference: Money,
  rank: Rank = 1,
  participates: Bool = false,
  cap: Money?,
  converts_to: SomeShares?,
} where participates or cap is none, "has a cap, so it needs \"participates\": true"

File is Json
Entry is Json { tag = :member("kind") }

// A field that isn't known is refused, since a misspelled "cap" would change everyone's payout.
pub fn parse(source: [u8]) -> CapTable {
  // Every class in the file is in the table, in the same order, and no other is.
  claim if succeeds {
    json.decode_strict<File>(source) returns written and has_classes(result, written)
  }

  file = json.decode_strict<File>(source)
  CapTable(file.classes.map(to_class))
}

fn to_class(entry: Entry) -> ShareClass {
  claim if succeeds { is_as_written(entry, result) }

  match entry {
    :common(class) => ShareClass.common(class.name, to_holdings(class.holders))
    :options(class) => ShareClass.options(class.name, to_holdings(class.holders), class.strike)
    :preferred(class) => {
      terms = Preferred {
        preference: class.preference,
        rank: class.rank,
        participation: class.participation(),
      }

      ShareClass.preferred(class.name, to_holdings(class.holders), terms, class.converts_to)
    }
  }
}

fn PreferredEntry.participation(self) -> Participation {
  if @cap is some(cap) {
    :capped(cap)
  } else if @participates {
    :uncapped
  } else {
    :non_participating
  }
}

fn to_holdings(holders: Holders) -> List<Holding> {
  holders.map((holder, shares) => Holding { holder, shares })
}

spec fn has_classes(table: CapTable, file: File) -> Bool {
  table.classes.size == file.classes.size
    and every i, entry in file.classes { is_as_written(entry, table.classes[i]) }
}

// The class has just what the file's entry says.
spec fn is_as_written(entry: Entry, class: ShareClass) -> Bool {
  match entry {
    :common(written) => class.name == written.name
      and has_holders(class, written.holders)
      and class.terms is :common
      and class.common_shares == shares_in(class.holdings)
    :options(written) => class.name == written.name
      and has_holders(class, written.holders)
      and class.terms == :options(written.strike)
      and class.common_shares == shares_in(class.holdings)
    :preferred(written) => class.name == written.name
      and has_holders(class, written.holders)
      and class.terms is :preferred(terms)
      and has_terms(terms, written)
      and class.common_shares
        == if written.converts_to is some(count) { count } else { shares_in(class.holdings) }
  }
}

spec fn has_holders(class: ShareClass, holders: Holders) -> Bool {
  entries = holders.entry_list()
  class.holdings.size == entries.size and every i, entry in entries {
    class.holdings[i].holder == entry.key and class.holdings[i].shares == entry.value
  }
}

spec fn has_terms(terms: Preferred, written: PreferredEntry) -> Bool {
  terms.preference == written.preference
    and terms.rank == written.rank
    and match terms.participation {
      :non_participating => not written.participates
      :uncapped => written.participates and written.cap is none
      :capped(cap) => written.participates and written.cap == cap
    }
}
