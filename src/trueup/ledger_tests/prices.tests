// Unit prices, and the surcharges in them.
import ../account { Amounts }
import ../events { Outcome, Refusal }
import ../helpers {
  cost, forecast, ledger_of, million_yen_mold, mold, part, payment, posting, repriced, ship,
}
import ../statement

// -- With some forecast left --

test "a price has a surcharge for each mold, spread over all the parts that share it" {
  var books = ledger_of([mold("M", 1000), mold("N", 50)])
  expect books.record(part("A", 100, ["M", "N"]))
    == Outcome { prices: [repriced("A", none, 110.5)] }
  expect books.record(part("B", 300, ["M"]))
    == Outcome { prices: [repriced("B", none, 102.5), repriced("A", 110.5, 103)] }
  expect books.unit_price("A") == 103
  expect books.unit_price("C") is none
}

test "one part can pay off a shared mold, which lowers the price of both" {
  var books = ledger_of([mold("M", 1000), part("A", 100, ["M"]), part("B", 100, ["M"])])
  expect books.record(ship("S1", "A", 150))
    == Outcome { postings: [posting("M", Amounts { surcharge: 750 })] }
  expect books.record(ship("S2", "A", 51)) == Outcome {
    postings: [posting("M", Amounts { surcharge: 255, refund: 5 })],
    prices: [repriced("A", 105, 100), repriced("B", 105, 100)],
  }

  expect books.record(ship("S3", "B", 100)) == Outcome {}
}

test "when orders fall, the remainder is respread over what's left" {
  var books = ledger_of([mold("M", 1000), part("A", 100, ["M"]), ship("S", "A", 40)])
  expect books.record(forecast("A", 70)) == Outcome { prices: [repriced("A", 110, 120)] }
  expect books.record(forecast("A", each(0, 40))) == Outcome {}
}

test "a revised cost is respread, and bills nothing before any part uses the mold" {
  var books = ledger_of([mold("M", 1000)])
  expect books.record(cost("M", "Aoba", 2000)) == Outcome {}
  _ = books.record(part("A", 100, ["M"]))
  expect books.record(cost("M", "Aoba", 500)) == Outcome { prices: [repriced("A", 120, 105)] }
  expect books.record(cost("X", "Aoba", 500)) fails Refusal.unknown(:mold, "X")
}

// -- With no forecast left --

test "a forecast that's cut to what has shipped moves no money and no price" {
  var books = million_yen_mold(life: 100_000, pieces: 100_000, [ship("S", "A", 20_000)])
  expect books.record(forecast("A", 20_000)) == Outcome {}
  expect books.unit_price("A") == 110
  line = statement.of(books).accounts[0]
  expect line.status is :needs_forecast and line.owed == 800_000
}

test "orders carry no surcharge if there never was a rate" {
  var books = million_yen_mold(life: 100_000, pieces: 0, [cost("M", "Aoba", 1_000_010)])
  expect books.record(ship("S", "A", 10)) == Outcome {}
  expect statement.of(books).accounts[0].status == :needs_forecast
}

test "a higher cost with no forecast left puts no more on a piece than is owed" {
  var books = million_yen_mold(life: 100_000, pieces: 10, [ship("S", "A", 10)])
  expect books.record(cost("M", "Aoba", 1_000_010)) == Outcome { prices: [repriced("A", 100, 110)] }
  expect books.record(ship("T", "A", 1000)) == Outcome {
    postings: [posting("M", Amounts { surcharge: 10_000, refund: 9990 })],
    prices: [repriced("A", 110, 100)],
  }
}

test "a mold that was paid in full goes back to its last rate when the cost rises" {
  var books = million_yen_mold(life: 200_000, pieces: 150_000)
  expect books.record(payment("P", "M", none)) == Outcome {
    postings: [posting("M", Amounts { payment: 1_000_000 })],
    prices: [repriced("A", 106.67, 100)],
  }

  expect books.record(ship("S", "A", 150_000)) == Outcome {}
  expect books.record(cost("M", "Aoba", 1_100_000))
    == Outcome { prices: [repriced("A", 100, 106.67)] }
  line = statement.of(books).accounts[0]
  expect line.status is :needs_forecast and line.owed == 100_000
}
