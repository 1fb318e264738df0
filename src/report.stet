// Lays out a journal's results as tables, for people.
import unicode { Align }
import ./journal { Entry, Results }
import ./trueup/account { Amounts }
import ./trueup/statement { Statement }
import ./trueup/units { Price }

type Row = List<Text>

pub fn text(results: Results) -> Text {
  sections = [
    money(results.entries),
    replacements(results.entries),
    price_changes(results.entries),
    accounts(results.statement),
    molds(results.statement),
    parts(results.statement),
  ]
  sections.filter(section => not section.is_empty()).join("\n")
}

fn money(entries: [Entry]) -> Text {
  var rows = List<Row>()
  for entry in entries {
    for posting in entry.outcome.postings {
      for (item, yen) in items(posting.amounts) {
        if yen != 0 {
          rows.push(["{entry.line}", posting.customer, posting.mold, item, yen.with_commas()])
        }
      }
    }
  }

  section(
    "To bill (+) or pay back (-)",
    ["line", "customer", "mold", "item", "yen"],
    [:right, :left, :left, :left, :right],
    rows,
  )
}

// The signed items that add up to what the customer pays.
fn items(amounts: Amounts) -> [(Str, Int); 7] {
  [
    ("surcharge", amounts.surcharge),
    ("credit for rejects", -amounts.reject_credit),
    ("of which already refunded", amounts.already_refunded),
    ("payment", amounts.payment),
    ("refund", -amounts.refund),
    ("true-up", amounts.true_up),
    ("lump sum", amounts.lump_sum),
  ]
}

fn replacements(entries: [Entry]) -> Text {
  var rows = List<Row>()
  for entry in entries {
    new = entry.outcome.replacement else continue
    var payers = new.customers_pay.map((customer, yen) => "{customer} {yen.with_commas()}")
    payers.push("the maker {new.maker_pays.with_commas()}")
    rows.push(["{entry.line}", new.mold, new.reason.explanation, payers.join("; ")])
  }

  section("Replacements", ["line", "mold", "why", "who pays"], [:right], rows)
}

fn price_changes(entries: [Entry]) -> Text {
  var rows = List<Row>()
  for entry in entries {
    for change in entry.outcome.prices {
      rows.push(["{entry.line}", change.part, shown(change.was, "new"), shown(change.now)])
    }
  }

  section("Unit prices", ["line", "part", "was", "now"], [:right, :left, :right, :right], rows)
}

fn accounts(closing: Statement) -> Text {
  var rows = List<Row>()
  for line in closing.accounts {
    amounts = [line.cost, line.surcharges, line.lump_sums, line.refunds, line.owed]
    names: Row = [line.customer, line.mold, line.status.label]
    rows.push(names + amounts.map(yen => yen.with_commas()) + [shown(line.surcharge_each)])
  }

  section(
    "Accounts",
    [
      "customer", "mold", "status", "cost", "surcharges", "lump sums", "refunds", "owed",
      "per piece",
    ],
    [:left, :left, :left, :right, :right, :right, :right, :right, :right],
    rows,
  )
}

fn molds(closing: Statement) -> Text {
  var rows = List<Row>()
  for line in closing.molds {
    rows.push([
      line.mold,
      line.pressed.with_commas(),
      line.rated_life.with_commas(),
      line.maker_paid.with_commas(),
    ])
  }

  section(
    "Molds",
    ["mold", "pressed", "rated life", "maker paid"],
    [:left, :right, :right, :right],
    rows,
  )
}

fn parts(closing: Statement) -> Text {
  var rows = List<Row>()
  for line in closing.parts {
    price = shown(line.unit_price, "discontinued")
    rows.push([
      line.customer,
      line.part,
      line.good.with_commas(),
      line.forecast.with_commas(),
      price,
    ])
  }

  section(
    "Parts",
    ["customer", "part", "good", "forecast", "unit price"],
    [:left, :left, :right, :right, :right],
    rows,
  )
}

fn shown(price: Price?, missing: Str = "") -> Text {
  if price is some(amount) { amount.text().with_commas() } else { missing }
}

// A table with no rows is left out.
fn section(title: Str, take headings: Row, alignments: [Align], take rows: List<Row>) -> Text {
  if rows.is_empty() { return "" }
  rows.insert(0, headings)
  "{title}\n{unicode.format_table(rows, alignments)}"
}
