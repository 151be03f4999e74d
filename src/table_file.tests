const acme: [u8] = embed "../examples/acme.json"

// Parses a table with common shares, and a second class that has these fields.
fn with_class(fields: Str) -> CapTable {
  parse(`{"classes": [{"name": "C", "kind": "common", "holders": {"Ann": 1}}, {` + fields + "}]}")
}

fn refusal(fields: Str) -> Text {
  _ = with_class(fields) catch e {
    return match e {
      json.Error(error) => "{error.path}: {error.reason}"
      cap_table.Problem(problem) => "{problem}"
    }
  }

  "accepted"
}

const seed = `"name": "Seed", "kind": "preferred", "holders": {"Bo": 5}, `

test "the example has each kind of class" {
  classes = parse(acme).classes
  expect classes.map(class => class.terms) == [
    :preferred(Preferred { preference: 10_000_000, participation: :capped(20_000_000) }),
    :preferred(Preferred { preference: 3_000_000, rank: 2 }),
    :common,
    :options(0.25),
    :options(4),
  ]

  expect classes[2].holdings
    == [Holding { holder: "Ada", shares: 3_000_000 }, Holding { holder: "Ben", shares: 2_000_000 }]
}

test "a class can participate without a cap, and convert to another number of shares" {
  class = with_class(seed + `"preference": 9.5, "participates": true, "converts_to": 8`).classes[1]
  expect class.terms == :preferred(Preferred { preference: 9.5, participation: :uncapped })
  expect class.common_shares == 8
}

test "a mistake in a preferred class is refused" {
  expect refusal(seed + `"rank": 1`) == "classes[1].preference: is needed"
  expect refusal(seed + `"preference": 1, "cap": 2`)
    == `classes[1]: has a cap, so it needs "participates": true`
  expect refusal(seed + `"preference": 1, "participates": true, "kap": 2`)
    == "classes[1].kap: line 1: the name at column 169 isn't allowed here"
  expect refusal(seed + `"preference": 3, "participates": true, "cap": 2`)
    == "the cap of Seed is less than its preference"
  expect refusal(seed + `"preference": -1`)
    == "classes[1].preference: must be 0 to 1000000000000000"
  expect refusal(seed + `"preference": 1.001`)
    == "classes[1].preference: must have at most 2 digits after the point"
  expect refusal(seed + `"preference": 1, "rank": 0`) == "classes[1].rank: must be at least 1"
}

test "a mistake in another class, or in its holders, is refused" {
  options = `"name": "O", "kind": "options", "holders": {"Bo": 5}`
  expect refusal(options) == "classes[1].strike: is needed"
  expect refusal(options + `, "strike": -1`) == "classes[1].strike: must be at least 0"
  expect refusal(`"kind": "warrants"`) == "classes[1].kind: must be common, preferred or options"

  holders = `"name": "D", "kind": "common", "holders": `
  expect refusal(holders + `{"Bo": 5, "Bo": 6}`) == "classes[1].holders.Bo: appears twice"
  expect refusal(holders + `{"Bo": 0.5}`) == "classes[1].holders.Bo: must be a whole number"
  expect refusal(holders + `{" ": 5}`).ends_with("its name can't be blank")
}
