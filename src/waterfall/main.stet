// waterfall FILE PRICE [--costs AMOUNT]
//
// Reads a cap table, and prints who gets what if the company is sold for PRICE.
import cli
import io
import json
import system
import waterfall { CapTable, Money, Sale }

// Divides a company's sale price among its shareholders and option holders.
data Options {
  file: cli.FileOrDash,  // the cap table, in JSON, or - for standard input
  price: Money,          // the sale price in dollars, such as 40000000 or 40e6
  costs: Money = 0,      // debt and fees that come off the price first
}

Options is cli.Cli { file as "FILE", price as "PRICE", costs as "--costs AMOUNT" }

// The ways that a run can fail. Each one holds the message for the user.
type Failure = refused(Text) | read_failed(Text) | write_failed(Text)

fn read_table(file: cli.FileOrDash) -> CapTable {
  source = io.reader_or_stdin(file.path()).read_all() catch e { fail Failure.read_failed("{e}") }
  waterfall.parse_table(source) catch e {
    fail Failure.refused(match e {
      // The error's own text is meant for logs, and would hide which holder it's about.
      json.Error(error) => if error.path.is_empty() {
        "the cap table {error}"
      } else {
        "{error.path}: {error.reason}"
      }
      waterfall.Problem(problem) => "{problem}"
    })
  }
}

fn run(options: Options) {
  table = read_table(options.file)
  sale = Sale { price: options.price, costs: options.costs }
  outcome = waterfall.settle(table, sale) catch e { fail Failure.refused("{e}") }
  io.with_stdout(print => print(waterfall.write_report(sale, outcome))) catch e {
    fail Failure.write_failed("the output is incomplete: {e}")
  }
}

fn report_error(exit_code: u8, message: Str) -> u8 {
  io.report(exit_code, "waterfall: {system.unquoted_line(message)}")
}

fn main() -> u8 {
  // A second --costs would otherwise replace the first, and overstate the payouts.
  options = cli.read<Options>("waterfall", reject_repeats: true) catch e { return cli.report(e) }
  run(options) catch failure {
    return match failure {
      :refused(message) => report_error(1, message)
      :read_failed(message) => report_error(2, message)
      :write_failed(message) => report_error(3, message)
    }
  }

  0
}
