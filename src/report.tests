import ./cap_table { CapTable, ShareClass }
import ./samples { common, options, preferred }

test "an unsettled result says who would gain, and how much" {
  table = CapTable([
    preferred("Lead", 10, 100, :uncapped),
    preferred("Seed", 25, 100),
    common(65),
    options("Staff", 5, 20),
  ])
  sale = Sale { price: 1150, costs: 50 }
  expect write(sale, waterfall.settle(table, sale, imposed: [false, false, false, false])) == """
    Sale price         $1,150.00
    Costs                 $50.00
    Net price          $1,100.00
    Per common share  $12.000000

    Class   Choice            Preference   Payout  Other choice
    Lead    keeps preference     $100.00  $220.00       $133.33
    Seed    keeps preference     $100.00  $100.00       $250.00
    Common  common                        $780.00
    Staff   doesn't exercise                $0.00

    Holder     Payout
    Lead      $220.00
    Seed      $100.00
    Common    $780.00
    Staff       $0.00
    Total   $1,100.00

    Class  Change     Above a sale price of
    Seed   converts                 $550.00
    Staff  exercises              $2,150.00
    Lead   converts                   never

    UNSETTLED: a class would gain by changing its choice alone.
    Class  Would gain
    Seed      $150.00

    """
}

test "in a shortfall, the preferences are what's paid, and amounts of nothing are printed too" {
  table = CapTable([
    preferred("A", 10, 100),
    preferred("B", 10, 200),
    preferred("C", 10, 50, rank: 2),
    common(70),
  ])

  sale = Sale { price: 100 }
  expect write(sale, waterfall.settle(table, sale)).contains("""
    Class   Choice            Preference  Payout  Other choice
    A       keeps preference      $33.33  $33.33         $0.00
    B       keeps preference      $66.67  $66.67         $0.00
    C       keeps preference       $0.00   $0.00         $0.00
    Common  common                         $0.00

    """)
}

test "the payout per share is rounded down to six places" {
  sale = Sale { price: 5000 }
  text = write(sale, waterfall.settle(CapTable([common(3)]), sale))
  expect text.contains("Per common share  $1,666.666666\n")
}

test "with only common shares there are no breakpoints, and a name can't control the terminal" {
  sale = Sale { price: 1 }
  text = write(sale, waterfall.settle(CapTable([common(3, "a\u{1b}[2J\nb")]), sale))
  expect not text.contains("Above") and not text.contains("\u{1b}") and not text.contains("\nb")
  expect text.ends_with("$1.00\n\nSettled: no class would gain by changing its choice alone.\n")
}

// Reads a printed table back, without its heading or its empty cells.
fn printed_rows(section: Str) -> List<List<Text>> {
  section.lines()[1..].map(line => {
    var cells = List<Text>()
    for cell in line.split_text("  ") {
      if not cell.is_blank() { cells.push(cell.trim()) }
    }

    cells
  })
}

fn printed_amount(cell: Str) -> Money? {
  if cell == "never" { return none }
  Money(
    money.Dollars.read(cell.trim_prefix("$").replace(",", "")) else panic("the cell is an amount")
  )
}

// The preferences have from 1 to 16 digits of cents, so breakpoints fall on both sides of the
// limit.
type Digit = Int where 1 <= it <= 9
type Zeros = Int where 0 <= it <= 15
type Investors = List<(Digit, Digit, Zeros)> where 1 <= it.size <= 8

test "the printed tables read back as the outcome" (investors: Investors, price: Money) {
  var classes: List<ShareClass> = [common(100)]
  for i, (shares, digit, zeros) in investors {
    classes.push(preferred("Series {i}", shares, Money.units(digit * Int(10).pow(zeros))))
  }

  sale = Sale { price }
  outcome = waterfall.settle(CapTable(classes), sale)
  text = write(sale, outcome)
  tables = text.split_text("\n\n").map(printed_rows)

  expect tables[1][1..].map(row => (row[0], row.last_items(2).map(cell => printed_amount(cell))))
    == outcome.classes[1..].map(class => {
      amounts: List<Money?> = [class.payout.total(), class.alternative]
      (class.name, amounts)
    })

  expect tables[2].map(row => (row[0], printed_amount(row[1])))
    == outcome.holders.map(payout => (payout.holder, some(payout.amount)))
      + [("Total", some(price))]

  points = tables[3].map(row => (row[0], printed_amount(row[2])))
  expect points.sorted_by(point => point.0[..])
    == outcome.classes[1..].map(class => (class.name, class.breakpoint))
  expect points.map(((_, point)) => (point is none, point else 0)).is_sorted()
}
