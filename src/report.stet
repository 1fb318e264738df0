// Lays out a journal's results as tables, for people.
import unicode { Align }
import ./journal { Entry, Results }
import ./trueup/account { Amounts }
import ./trueup/statement { Statement }
import ./trueup/units { Price }

type Row = List<Text>

pub fn text(results: Results) -> Text {
  sections = [
    money(results.entries),
    replacements(results.entries),
    price_changes(results.entries),
    accounts(results.statement),
    molds(results.statement),
    parts(results.statement),
  ]
  sections.filter(section => not section.is_empty()).join("\n")
}

fn money(entries: [Entry]) -> Text {
  var rows = List<Row>()
  for entry in entries {
    for posting in entry.outcome.postings {
      for (item, yen) in items(posting.amounts) {
        if yen != 0 {
          rows.push(["{entry.line}", posting.customer, posting.mold, item, yen.with_commas()])
        }
      }
    }
  }

  section(
    "To bill (+) or pay back (-)",
    ["line", "customer", "mold", "item", "yen"],
    [:right, :left, :left, :left, :right],
    rows,
  )
}

// The signed items that add up to what the customer pays.
fn items(amounts: Amounts) -> [(Str, Int); 7] {
  [
    ("surcharge", amounts.surcharge),
    ("credit for rejects", -amounts.reject_credit),
    ("of which already refunded", amounts.already_refunded),
    ("payment", amounts.payment),
    ("refund", -amounts.refund),
    ("true-up", amounts.true_up),
    ("lump sum", amounts.lump_sum),
  ]
}

fn replacements(entries: [Entry]) -> Text {
  var rows = List<Row>()
  for entry in entries {
    new = entry.outcome.replacement else continue
    var payers = new.customers_pay.map((customer, yen) => "{customer} {yen.with_commas()}")
    payers.push("the maker {new.maker_pays.with_commas()}")
    rows.push(["{entry.line}", new.mold, new.reason.explanation, payers.join("; ")])
  }

  section("Replacements", ["line", "mold", "why", "who pays"], [:right], rows)
}

fn price_changes(entries: [Entry]) -> Text {
  var rows = List<Row>()
  for entry in entries {
    for change in entry.outcome.prices {
      rows.push(["{entry.line}", change.part, shown(change.was, "new"), shown(change.now)])
    }
  }

  section("Unit prices", ["line", "part", "was", "now"], [:right, :left, :right, :right], rows)
}

fn accounts(closing: Statement) -> Text {
  // An office that agrees no caps or payments is spared their columns.
  is_wide = closing.accounts.any(line => line.cap is not none or line.payments + line.true_ups > 0)

  var headings: Row = ["customer", "mold", "status", "cost", "surcharges", "lump sums"]
  if is_wide { headings += ["payments", "true-ups"] }
  headings += ["refunds", "owed", "per piece"]
  if is_wide { headings += ["cap", "expected true-up"] }

  var rows = List<Row>()
  for line in closing.accounts {
    var amounts: List<Int> = [line.cost, line.surcharges, line.lump_sums]
    if is_wide { amounts += [line.payments, line.true_ups] }
    amounts += [line.refunds, line.owed]

    var row: Row = [line.customer, line.mold, line.status.label]
    row += amounts.map(yen => yen.with_commas()) + [shown(line.surcharge_each)]
    if is_wide {
      row += [shown(line.cap, "none"), line.expected_true_up.with_commas()]
    }

    rows.push(row)
  }

  alignments = List.filled_by(headings.size, at => if at < 3 { Align.left } else { Align.right })
  section("Accounts", headings, alignments, rows)
}

fn molds(closing: Statement) -> Text {
  var rows = List<Row>()
  for line in closing.molds {
    rows.push([
      line.mold,
      line.pressed.with_commas(),
      line.rated_life.with_commas(),
      line.maker_paid.with_commas(),
    ])
  }

  section(
    "Molds",
    ["mold", "pressed", "rated life", "maker paid"],
    [:left, :right, :right, :right],
    rows,
  )
}

fn parts(closing: Statement) -> Text {
  var rows = List<Row>()
  for line in closing.parts {
    price = shown(line.unit_price, "discontinued")
    rows.push([
      line.customer,
      line.part,
      line.good.with_commas(),
      line.forecast.with_commas(),
      price,
    ])
  }

  section(
    "Parts",
    ["customer", "part", "good", "forecast", "unit price"],
    [:left, :left, :right, :right, :right],
    rows,
  )
}

fn shown(price: Price?, missing: Str = "") -> Text {
  if price is some(amount) { amount.text().with_commas() } else { missing }
}

// A table with no rows is left out.
fn section(title: Str, take headings: Row, alignments: [Align], take rows: List<Row>) -> Text {
  if rows.is_empty() { return "" }
  rows.insert(0, headings)
  "{title}\n{unicode.format_table(rows, alignments)}"
}
