// Molds that a customer stops using.
import ../account { Amounts }
import ../events { Outcome }
import ../helpers { cost, discontinue, ledger_of, mold, part, posting, redesign, repriced, ship }

test "a shared mold brings a lump sum only when the last of its parts is discontinued" {
  var books =
    ledger_of([mold("M", 1000), part("A", 100, ["M"]), part("B", 100, ["M"]), ship("S", "A", 40)])
  expect books.record(discontinue("A")) == Outcome { prices: [repriced("B", 105, 108)] }
  expect books.unit_price("A") is none
  expect books.record(discontinue("B"))
    == Outcome { postings: [posting("M", Amounts { lump_sum: 800 })] }
}

test "an active part puts off the lump sum even with nothing forecast" {
  var books = ledger_of([mold("M", 1000), part("A", 100, ["M"]), part("B", 0, ["M"])])
  expect books.record(discontinue("A")) == Outcome {}
}

test "another customer's part neither puts off a lump sum nor carries it" {
  var books = ledger_of([
    mold("M", 1000),
    cost("M", "Kita", 500),
    part("A", 100, ["M"]),
    part("K", 100, ["M"], "Kita"),
  ])
  expect books.record(discontinue("A"))
    == Outcome { postings: [posting("M", Amounts { lump_sum: 1000 })] }
  expect books.unit_price("K") == 105
}

test "a design change settles the mold that it drops, and carries on with the one that it keeps" {
  var books = ledger_of([
    mold("Old", 1000),
    mold("Kept", 200),
    mold("New", 300),
    part("A", 100, ["Old", "Kept"]),
    ship("S", "A", 40),
  ])
  expect books.record(redesign("A", ["Kept", "New"], 90)) == Outcome {
    postings: [posting("Old", Amounts { lump_sum: 600 })],
    prices: [repriced("A", 112, 97)],
  }

  // The old mold has been paid for, so going back to it is free.
  expect books.record(redesign("A", ["Kept", "New", "Old"])) == Outcome {}
}
