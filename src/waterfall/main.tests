// These tests run the real main on a simulated machine.
import server/scenarios { CommandResult, run_command, write_file }

const acme: Str = embed "../../examples/acme.json"
const acme_report: Str = embed "../../test/golden/acme.txt"  // Its figures were checked by hand.

fn with_tool(scene: fn()) {
  scenarios.run(main, autostart: false, files: [], () => {
    write_file("acme.json", acme)
    scene()
  })
}

fn failed(exit_code: u8, message: Str) -> CommandResult {
  CommandResult { exit_code, stderr: "waterfall: {message}\n" }
}

test "the example, from a file or from standard input" with scenarios {
  with_tool(() => {
    expected = CommandResult { stdout: acme_report }
    expect run_command("acme.json 40000000 --costs 1500000") == expected
    expect run_command("--costs 1.5e6 - 40e6", input: acme) == expected
  })
}

test "a class that converts to more shares pays its holders by those they hold" with scenarios {
  table = """
    \{"classes": [
      \{"name": "Common", "kind": "common", "holders": \{"Ann": 75}},
      \{"name": "Seed", "kind": "preferred", "preference": 100, "converts_to": 50,
        "holders": \{"Bo": 20, "Ann": 5}}
    ]}
    """

  with_tool(() => {
    expect run_command("- 300", input: table).stdout.contains("""
      Class   Choice    Preference   Payout  Other choice
      Common  common                $180.00
      Seed    converts              $120.00       $100.00

      Holder   Payout
      Ann     $204.00
      Bo       $96.00
      Total   $300.00

      Class  Change    Above a sale price of
      Seed   converts                $250.00

      """)
  })
}

test "a table or a sale that's refused exits with 1" with scenarios {
  with_tool(() => {
    expect run_command("- 5", input: `{`)
      == failed(1, "the cap table must be JSON, but ends too soon")
    expect run_command("- 5", input: `{"classes": []}`)
      == failed(1, "there has to be a class of common shares")
    expect run_command("- 5", input: acme.replace("3000000, \"Ben\"", "-3, \"Ben\""))
      == failed(1, "classes[2].holders.Ada: must be 0 to 100000000000000")
    expect run_command("acme.json 5 --costs 6")
      == failed(1, "the costs are more than the price, so there's nothing to divide")
  })
}

test "a wrong command line or a missing file exits with 2" with scenarios {
  with_tool(() => {
    expect run_command("x 5") == failed(2, `"x": no such file or folder`)
    expect run_command("acme.json -5")
      == failed(2, "PRICE must be 0 to 1000000000000000 (see --help)")
    expect run_command("acme.json 1.001")
      == failed(2, "PRICE has to be a number with at most 2 decimal places (see --help)")
  })
}

test "costs that are given twice are refused, so that neither sum is lost" with scenarios {
  with_tool(() => {
    expect run_command("acme.json 40e6 --costs 5e6 --costs 1.5e6")
      == failed(2, "--costs was given twice (see --help)")
  })
}
