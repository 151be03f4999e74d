import ./cap_table { CapTable }
import ./samples { common, options, preferred }

test "an unsettled result says who would gain, and how much" {
  table = CapTable([
    preferred("Lead", 10, 100, :uncapped),
    preferred("Seed", 25, 100),
    common(65),
    options("Staff", 5, 20),
  ])
  sale = Sale { price: 1150, costs: 50 }
  expect write(sale, waterfall.settle(table, sale, imposed: [false, false, false, false])) == """
    Sale price         $1,150.00
    Costs                 $50.00
    Net price          $1,100.00
    Per common share  $12.000000

    Class   Choice            Preference   Payout  Other choice
    Lead    keeps preference     $100.00  $220.00       $133.33
    Seed    keeps preference     $100.00  $100.00       $250.00
    Common  common                        $780.00
    Staff   doesn't exercise                $0.00

    Holder     Payout
    Lead      $220.00
    Seed      $100.00
    Common    $780.00
    Staff       $0.00
    Total   $1,100.00

    Class  Change     Above a sale price of
    Seed   converts                 $550.00
    Staff  exercises              $2,150.00
    Lead   converts                   never

    UNSETTLED: a class would gain by changing its choice alone.
    Class  Would gain
    Seed      $150.00

    """
}

test "in a shortfall, the preferences are what's paid, and amounts of nothing are printed too" {
  table = CapTable([
    preferred("A", 10, 100),
    preferred("B", 10, 200),
    preferred("C", 10, 50, rank: 2),
    common(70),
  ])

  sale = Sale { price: 100 }
  expect write(sale, waterfall.settle(table, sale)).contains("""
    Class   Choice            Preference  Payout  Other choice
    A       keeps preference      $33.33  $33.33         $0.00
    B       keeps preference      $66.67  $66.67         $0.00
    C       keeps preference       $0.00   $0.00         $0.00
    Common  common                         $0.00

    """)
}

test "the payout per share is rounded down to six places" {
  sale = Sale { price: 5000 }
  text = write(sale, waterfall.settle(CapTable([common(3)]), sale))
  expect text.contains("Per common share  $1,666.666666\n")
}

test "with only common shares there are no breakpoints, and a name can't control the terminal" {
  sale = Sale { price: 1 }
  text = write(sale, waterfall.settle(CapTable([common(3, "a\u{1b}[2J\nb")]), sale))
  expect not text.contains("Above") and not text.contains("\u{1b}") and not text.contains("\nb")
  expect text.ends_with("$1.00\n\nSettled: no class would gain by changing its choice alone.\n")
}
