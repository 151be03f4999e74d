# Notes

## Open questions about the spec
- **What comes off the price?** The spec speaks of a net sale price and doesn't define it. Here it's
  the price less one fixed sum of costs, such as debt and fees. Costs above the price are refused,
  since no payouts could add up to a negative sum.
- **Do options pay their strike?** Here they do, and the money is shared with the rest of the sale.
  An option's payout is what's left after its strike, so the payouts add up to the net price.
- **Does a cap include the preference?** Here it does, as in most charters.
- **When is a result unsettled?** When a class would be paid a cent or more by changing its choice
  alone. Under the terms here there are always choices that no class would leave, so the flag only
  appears when a caller of the library imposes its own.
- **Are names that look alike one holder?** Here they aren't unless they're spelled exactly alike, so
  "Ann" with a space after it is paid on a second line that also reads "Ann". They could be merged or
  refused instead.
- **How many classes does a table need?** The time grows with the square of their number, which is
  fine for a class for each strike. A class for each of 100,000 grants would need a faster search.

## Rules that must always hold
1. The payouts add up to the net sale price, to the cent, and nobody's is negative.
2. No class could gain by changing its conversion choice alone, or the result is flagged as
   unsettled.
3. An option is never exercised when its strike exceeds the payout per share.
4. Nobody gets a cent until every preference ahead of them is paid in full.
5. A class that keeps its preference never gets more than its cap, and one that converts gets no
   preference.
6. Everyone who shares in the rest gets the same amount for each share, apart from strikes, caps
   and rounding.
7. A class changes its choice at exactly the sale price that's printed for it.
8. Left to choose, a sale is settled. That depends on who gets the classes' spare cents, since
   another way of rounding could pay a class a cent more for its worse choice.

## Other rules
- In a tie, a class keeps its preference and an option isn't exercised. Ties are judged on exact
  amounts, so just above a breakpoint the gain may be less than a cent.
- Equal ranks share a shortfall in proportion to their preferences, and a class's holders share its
  payout in proportion to their shares.
- Payouts are rounded down, first for classes and then for each class's holders. Spare cents go to
  whoever lost the most by that, or to the earlier in the table.
- The payout per share that strikes are compared with is exact. It's printed rounded down to six
  places.
- A class converts or exercises as a whole, and for its own payout, even if its holders own other
  classes too. Every option counts as vested.
- A participating class shares in the rest as the common shares that it would convert to.
- A breakpoint is a sale price before costs, and supposes that the other classes choose well at that
  price. "Never" means at no price up to the limit.
- Only a preferred class's choice can be imposed. The entries for other classes are ignored.
- A table is refused if it has an unknown field, two classes with one name, a holder twice in one
  class, a class with no shares, or a cap that's below its preference or lacks `participates`. The
  library's own constructors allow a holder twice in one class, and add up the two payouts.
- The command refuses `--costs` if it's given twice. Debt and fees go in as one sum.
