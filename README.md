# Company Sale Waterfall

Divides a company's sale price among preferred shares, common shares and options. It works out which
investors do better by giving up their preference, what each holder is paid, and the sale prices at
which a class would change its choice. It's a Stet library, with a small command that drives it.

## The command
Build it with `stet build src/waterfall/main.stet`, and give it a cap table and a price in dollars.
`--costs` is the debt and fees that come off the price first.

    $ tmp/waterfall examples/acme.json 40000000 --costs 1500000
    Sale price        $40,000,000.00
    Costs              $1,500,000.00
    Net price         $38,500,000.00
    Per common share       $2.984375

    Class          Choice                Preference          Payout   Other choice
    Series B       keeps preference  $10,000,000.00  $15,968,750.00  $8,050,000.00
    Series A       converts                           $5,968,750.00  $3,000,000.00
    Common         common                            $14,921,875.00
    Early options  exercises                          $1,640,625.00
    Late options   doesn't exercise                           $0.00

    Holder                    Payout
    Northgate Growth  $12,775,000.00
    Harbor Ventures    $9,162,500.00
    Ada                $8,953,125.00
    Ben                $5,968,750.00
    Cleo               $1,640,625.00
    Dev                        $0.00
    Total             $38,500,000.00

    Class          Change     Above a sale price of
    Early options  exercises         $16,250,000.00
    Series A       converts          $25,750,000.00
    Late options   exercises         $49,750,000.00
    Series B       converts          $99,750,000.00

    Settled: no class would gain by changing its choice alone.

"Other choice" is what a class would get if it alone chose the other way. The exit code is 1 if the
table or the sale is refused, 2 for a wrong command line or an unreadable file, and 3 if output is
lost.

## The cap table
It's a JSON file with a list of `classes`, such as [examples/acme.json](examples/acme.json). At least
one has to be common. Each has a `name`, a `kind`, and `holders`, which gives each holder's shares.

| Kind | Field | Meaning |
|-|-|-|
| `common` | | It has no other fields. |
| `options` | `strike` | Dollars for each share, to six places. Use a class for each strike. |
| `preferred` | `preference` | Dollars for the whole class, with any multiple and unpaid dividends. |
| | `rank` | The lowest is paid first, and equal ranks are paid together. It's 1 by default. |
| | `participates` | `true` if it also shares in the rest while keeping its preference. |
| | `cap` | The most that a participating class gets in all, with its preference, unless it converts. |
| | `converts_to` | How many common shares the whole class becomes, if it isn't one for one. |

A price can be up to $10^15, as can a table's preferences, caps and strikes together, and a table can
have 10^14 shares. One share's strike can be up to about $9.2 trillion. A table with 100 preferred
classes, 2,000 strikes and 100,000 holders takes about 0.2 s. The time grows with the square of the
number of classes, so 40,000 strikes take about 10 s. [NOTES.md](NOTES.md) has the rules for ties and
rounding.

## The library
Add it to your project with `stet add DIR acme/waterfall`, under any scope that you like, and write
`import acme/waterfall`. [waterfall.stet](waterfall.stet) has all that you can use.

Build a `CapTable`, or read one with `parse_table`, and pass it to `settle` with a `Sale`. The
`Outcome` has all that the command prints, and `write_report` turns it into that text.
[examples/offers.stet](examples/offers.stet) is a whole program that compares three offers. To see
what other conversion choices would pay, and whether they'd be settled, pass them as `imposed`.

## What's proved
**The table.** A class has just the name, holders and terms that its constructor was given, or that
its entry in the file has once it's decoded. It counts as its holders' shares, or as `converts_to`.
A table that's read has just the file's classes, in their order. A constructor never panics, and
refuses just these: a class with no shares, a cap below its preference, two classes with one name, a
table with no common class, and anything over the limits.

**Every sale.** `settle` always ends, and never panics or overflows, as long as there's the memory
and any `imposed` list has an entry for each class. It only refuses costs that are above the price.
- The classes' payouts add up to the net price to the cent, and so do the holders'. None is negative.
- An option is exercised only when its strike is below the payout per share, and always then.
- While any preference that's kept isn't paid in full, later ranks get nothing, and nothing is shared.
  Each class of a rank is less than a cent from its preference's part of what that rank is paid.
- A class that keeps its preference never gets more than its cap. One that converts gets no
  preference.
- The payout per share uses up exactly what the preferences leave. Each class's part of that is less
  than a cent from its shares' worth, after its strike or cap, and the spare cents go to those that
  lost the most by rounding down, or to the earlier in a tie.
- Each holder is listed once, and nobody else is. They get their shares' part of each class's payout,
  rounded down or up to a cent.
- A preferred class's other choice is what it would be paid if it alone chose that way. The result
  is flagged as unsettled just when that's more than some class's payout.
- Each breakpoint, an option's too, is the cent that the table's terms and the costs give, whatever
  the price. It's "never" just when there's none up to the limit.

**A sale that's left to choose,** as the command's always is:
- It's always settled. No class would gain even a cent of rounding by changing its choice alone.
- A class converts or exercises just when the price is above its breakpoint.
- A class converts just when its shares, at the payout per share, are worth more than it could get by
  keeping its preference.

The claims are on `settle`, the constructors and the table's reader, and the reasoning is in
src/proofs/. They stop at the decoded file that goes in and the `Outcome` that comes out.

## What's only tested
- Who gets a spare cent among equal ranks and among a class's holders, and the order of the holders.
  Generated sales are compared, cent for cent, with a slow model in exact fractions.
- Decoding the JSON, with its defaults and refusals, and that a good file is accepted.
- The command line, the exit codes and all that's printed, including the rounded payout per share.
- That a large table gets through the built command. Its speed was only measured by hand.
- That another project can add the library and use it.

## What's checked at run time
An `imposed` list of the wrong length is the caller's mistake, and panics. So does totaling or
reporting payouts of your own making that come to more than $10^15.
