import ./money { max_dollars }
import ./samples { common, options, preferred }

test "a class converts once its part as common is more than its cap" {
  expect find(CapTable([common(75), preferred("Seed", 25, 100)])) == [none, 400]
  expect find(CapTable([common(75), preferred("Seed", 25, 100, :capped(200))])) == [none, 800]
  expect find(CapTable([common(75), preferred("Seed", 25, 100, :uncapped)])) == [none, none]
}

test "each breakpoint allows for the choices that others have made by then" {
  // At $1 a share A converts, at $2 the options are exercised, and at $5 B converts.
  table = CapTable([
    preferred("B", 20, 100),
    options("Options", 10, 2),
    common(50),
    preferred("A", 30, 30, rank: 2),
  ])

  expect find(table) == [530, 260, none, 180]
}

test "classes with the same preference per share convert together" {
  table = CapTable([common(10), preferred("A", 10, 20), preferred("B", 30, 60)])
  expect find(table) == [none, 100, 100]
}

test "a breakpoint between two cents is the lower one" {
  expect find(CapTable([common(2), preferred("Seed", 3, 1)])) == [none, 1.66]
}

test "there's none beyond the largest price" {
  expect find(CapTable([common(1), preferred("Seed", 1, 500_000_000_000_000)]))[1] == max_dollars
  expect find(CapTable([common(1), preferred("Seed", 1, 500_000_000_000_000.01)]))[1] is none
}
