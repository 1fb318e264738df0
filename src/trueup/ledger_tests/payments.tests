// Payments outside the price.
import ../account { Amounts }
import ../events { Outcome, Refusal }
import ../helpers {
  discontinue, forecast, ledger_of, million_yen_mold, mold, part, payment, posting, reject,
  repriced, ship,
}

test "a down payment lowers the first price, and the lump sum is only for what's left" {
  var books = ledger_of([mold("M", 1_000_000, 100_000)])
  expect books.record(payment("P1", "M", 300_000))
    == Outcome { postings: [posting("M", Amounts { payment: 300_000 })] }
  expect books.record(part("A", 100_000, ["M"])) == Outcome { prices: [repriced("A", none, 107)] }
  expect books.record(payment("P1", each("M", "X"), 300_000)) fails Refusal.duplicate(
    :payment,
    "P1",
  )
  expect books.record(discontinue("A"))
    == Outcome { postings: [posting("M", Amounts { lump_sum: 700_000 })] }
}

test "a payment needs a share of a known mold, and a refused one keeps its id free" {
  var books = million_yen_mold(life: 100_000, pieces: 100_000)
  expect books.record(payment("P", "X", 1)) fails Refusal.unknown(:mold, "X")
  expect books.record(payment("P", "M", 1, "Kita")) fails Refusal.no_share("M", "Kita")
  expect books.record(payment("P", "M", 500_000)).prices == [repriced("A", 110, 105)]
}

test "a payment with no amount is for all that's owed, which may be nothing" {
  var books = million_yen_mold(life: 100_000, pieces: 100_000, [
    ship("S", "A", 20_000),
    forecast("A", 20_000),
  ])
  expect books.record(payment("P1", "M", none)) == Outcome {
    postings: [posting("M", Amounts { payment: 800_000 })],
    prices: [repriced("A", 110, 100)],
  }

  expect books.record(payment("P2", "M", none)) == Outcome {}
  expect books.record(payment("P2", "M", none)) fails Refusal.duplicate(:payment, "P2")
}

test "a payment's excess is refunded, and a reject's credit is set against that refund" {
  var books = million_yen_mold(life: 100_000, pieces: 100_000, [ship("S1", "A", 20_000)])
  expect books.record(payment("P", "M", 900_000)) == Outcome {
    postings: [posting("M", Amounts { payment: 900_000, refund: 100_000 })],
    prices: [repriced("A", 110, 100)],
  }

  expect books.record(reject("S1", 1000)) == Outcome {
    postings: [posting("M", Amounts { reject_credit: 10_000, already_refunded: 10_000 })],
  }
}
