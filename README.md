# Company Sale Waterfall

Divides a company's sale price among preferred shares, common shares and options. It works out which
investors do better by giving up their preference, what each holder is paid, and the sale prices at
which a class would change its choice. It's a Stet library, with a small command that drives it.

## The command
Build it with `stet build`, and give it a cap table and a price in dollars. `--costs` is the debt and
fees that come off the price first.

    $ tmp/main examples/acme.json 40000000 --costs 1500000
    Sale price        $40,000,000.00
    Costs              $1,500,000.00
    Net price         $38,500,000.00
    Per common share       $2.984375

    Class          Choice                Preference          Payout   Other choice
    Series B       keeps preference  $10,000,000.00  $15,968,750.00  $8,050,000.00
    Series A       converts                           $5,968,750.00  $3,000,000.00
    Common         common                            $14,921,875.00
    Early options  exercises                          $1,640,625.00
    Late options   doesn't exercise                           $0.00

    Holder                    Payout
    Northgate Growth  $12,775,000.00
    Harbor Ventures    $9,162,500.00
    Ada                $8,953,125.00
    Ben                $5,968,750.00
    Cleo               $1,640,625.00
    Dev                        $0.00
    Total             $38,500,000.00

    Class          Change     Above a sale price of
    Early options  exercises         $16,250,000.00
    Series A       converts          $25,750,000.00
    Late options   exercises         $49,750,000.00
    Series B       converts          $99,750,000.00

    Settled: no class would gain by changing its choice alone.

"Other choice" is what a class would get if it alone chose the other way. The exit code is 1 if the
table or the sale is refused, 2 for a wrong command line or an unreadable file, and 3 if output is
lost.

## The cap table
It's a JSON file with a list of `classes`, such as [examples/acme.json](examples/acme.json). At least
one has to be common. Each has a `name`, a `kind`, and `holders`, which gives each holder's shares.

| Kind | Field | Meaning |
|-|-|-|
| `common` | | It has no other fields. |
| `options` | `strike` | Dollars for each share, to six places. Use a class for each strike. |
| `preferred` | `preference` | Dollars for the whole class, with any multiple and unpaid dividends. |
| | `rank` | The lowest is paid first, and equal ranks are paid together. It's 1 by default. |
| | `participates` | `true` if it also shares in the rest while keeping its preference. |
| | `cap` | The most that a participating class gets in all, with its preference, unless it converts. |
| | `converts_to` | How many common shares the whole class becomes, if it isn't one for one. |

A price can be up to $10^15, as can a table's preferences, caps and strikes together, and a table can
have 10^14 shares. One with 100 preferred classes, 2,000 strikes and 100,000 holders takes about
0.2 s. [NOTES.md](NOTES.md) has the rules for ties and rounding.

## The library
Build a `CapTable` (src/cap_table.stet), or read one with `table_file.parse`, and pass it to
`waterfall.settle` with a `Sale`. The `Outcome` has all that the command prints.
[examples/offers.stet](examples/offers.stet) is a whole program that compares three offers. To see
what other conversion choices would pay, and whether they'd be settled, pass them as `imposed`.

## What's proved
These hold for every outcome that `settle` returns. It only refuses costs that are above the price.
- The classes' payouts add up to the net price to the cent, and so do the holders'.
- An option is exercised only when its strike is below the payout per share, and always then.
- While any preference that's kept isn't paid in full, later ranks get nothing, and nothing is shared.
- A class that keeps its preference never gets more than its cap. One that converts gets no
  preference.
- Each class's part of the rest is less than a cent from its shares times the one payout per share,
  after its strike or cap.
- The result is flagged as unsettled just when a class would be paid more by changing its choice
  alone. That's checked on every call, by dividing the price again for each preferred class.
- Left to choose, a preferred class converts just when the price is above its reported breakpoint.

No payout can be negative, which its type checks at run time.

## What's only tested
- That the choices it makes are always settled, and that each breakpoint, including an option's, is
  at the right cent. Generated sales are compared with a slow model in exact fractions.
- How equal ranks share a shortfall, and how a class's payout is shared among its holders.
- That `settle` always ends and never overflows, up to the limits.
- Reading the file and printing the report.
