// Writes the outcome of a sale as text for people to read.
import unicode
import ./division { Choice }
import ./money { Money }
import ../waterfall { ClassOutcome, Outcome, Sale }

pub fn write(sale: Sale, outcome: Outcome) -> Text {
  [
    summary(sale, outcome),
    class_table(outcome),
    holder_table(outcome),
    breakpoint_table(outcome),
    verdict(outcome),
  ]
    .filter(section => not section.is_empty())
    .join("\n")
}

fn dollars(amount: Money) -> Text { "${amount.text().with_commas()}" }

table describe(choice: Choice) -> Str {
  :holds_common     => "common"
  :keeps_preference => "keeps preference"
  :converts         => "converts"
  :exercises        => "exercises"
  :lapses           => "doesn't exercise"
}

fn summary(sale: Sale, outcome: Outcome) -> Text {
  rows: List<List<Text>> = [
    ["Sale price", dollars(sale.price)],
    ["Costs", dollars(sale.costs)],
    ["Net price", dollars(outcome.net)],
    ["Per common share", "${outcome.per_share.dollars().with_commas()}"],
  ]

  unicode.format_table(rows, [:left, :right])
}

fn class_table(outcome: Outcome) -> Text {
  var rows: List<List<Text>> = [["Class", "Choice", "Preference", "Payout", "Other choice"]]
  for class in outcome.classes {
    payout = class.payout
    preference = if payout.choice is :keeps_preference { dollars(payout.preference) } else { "" }
    var row: List<Text> = [class.name, describe(payout.choice), preference, dollars(payout.total())]
    if class.alternative is some(amount) { row.push(dollars(amount)) }
    rows.push(row)
  }

  unicode.format_table(rows, [:left, :left, :right, :right, :right])
}

fn holder_table(outcome: Outcome) -> Text {
  var rows: List<List<Text>> = [["Holder", "Payout"]]
  for payout in outcome.holders { rows.push([payout.holder, dollars(payout.amount)]) }
  rows.push(["Total", dollars(outcome.holders.sum(payout => payout.amount))])
  unicode.format_table(rows, [:left, :right])
}

// Lists the classes that have a choice, in the order that a rising price would change it.
fn breakpoint_table(outcome: Outcome) -> Text {
  choosers = outcome.classes.filter(class => class.payout.choice is not :holds_common)
  if choosers.is_empty() { return "" }

  var rows: List<List<Text>> = [["Class", "Change", "Above a sale price of"]]
  for class in choosers.sorted_by(class => class.breakpoint?.units else Int.max_value()) {
    change: Choice = if class.payout.choice is :exercises | :lapses {
      :exercises
    } else {
      :converts
    }

    rows.push([class.name, describe(change), class.breakpoint.map(dollars) else "never"])
  }

  unicode.format_table(rows, [:left, :left, :right])
}

fn verdict(outcome: Outcome) -> Text {
  if outcome.is_settled {
    return "Settled: no class would gain by changing its choice alone.\n"
  }

  var rows: List<List<Text>> = [["Class", "Would gain"]]
  for class in outcome.classes {
    if class.gain() is some(amount) { rows.push([class.name, dollars(amount)]) }
  }

  "UNSETTLED: a class would gain by changing its choice alone.\n"
    + unicode.format_table(rows, [:left, :right])
}
