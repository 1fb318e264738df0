// Rejects and scrap.
import ../account { Amounts }
import ../events { Event, Outcome, Refusal }
import ../helpers {
  cap, cost, discontinue, forecast, ledger_of, million_yen_mold, mold, part, posting, redesign,
  reject, repriced, rounding, scrap, ship, worn_out,
}
import ../ledger { Ledger }
import ../records { AccountId }
import ../statement
import ../units { Price, Quantity }

fn forecast_and_status(books: Ledger) -> (Quantity, statement.Status) {
  (books.parts["A"].forecast, statement.of(books).accounts[0].status)
}

// A small reject has left M's last rate at one sen, and further orders have paid it off.
fn paid_off_at_one_sen(later: [Event] = []) -> Ledger {
  history = [ship("S1", "A", 150_000), reject("S1", 75), ship("S2", "A", 2000)]
  million_yen_mold(life: 200_000, pieces: 150_000, history + later)
}

// -- The credit --

test "a piece can be rejected only once" {
  var books =
    ledger_of([mold("M", 1000), part("A", 100, ["M"]), ship("S", "A", 10), reject("S", 7)])
  expect books.record(reject("S", 4)) fails Refusal.too_many_rejects("S", 3)
  expect books.record(reject("T", 1)) fails Refusal.unknown(:shipment, "T")
}

test "scrap and rejects wear the mold, and recover nothing" {
  var books =
    ledger_of([mold("M", 1000), part("A", 100, ["M"]), ship("S", "A", 10), reject("S", 10)])
  expect books.record(scrap("A", 25)) == Outcome {}
  expect books.molds["M"].pressed == 35
  expect books.accounts[AccountId { mold: "M", customer: "Aoba" }].recovered() == 0
}

test "a reject after a design change is credited to the mold that it was billed for" {
  var books = ledger_of([
    mold("Old", 1000),
    mold("New", 600),
    part("A", 100, ["Old"]),
    ship("S", "A", 40),
    redesign("A", ["New"]),
  ])
  expect books.record(reject("S", 10))
    == Outcome { postings: [posting("Old", Amounts { reject_credit: 100, lump_sum: 100 })] }
}

test "pieces whose surcharge was refunded aren't paid back again after the cost rises" {
  var books = ledger_of([
    mold("M", 10_000),
    part("A", 1000, ["M"]),
    ship("S", "A", 1020),  // This brings a refund of 200.
    forecast("A", 2000),
    each(worn_out("M", 10_000), cost("M", "Aoba", 10_001)),
  ])
  expect books.record(reject("S", 30)).postings
    == [posting("M", Amounts { reject_credit: 300, already_refunded: 200 })]
}

test "a mold that the good pieces paid for stays paid for, though its cost was corrected" {
  var books = ledger_of([
    mold("M", 1000),
    part("A", 100, ["M"]),
    ship("S", "A", 120),
    cost("M", "Aoba", 1001),
    cost("M", "Aoba", 1000),
  ])
  expect books.record(reject("S", 20))
    == Outcome { postings: [posting("M", Amounts { reject_credit: 200, already_refunded: 200 })] }
  expect books.record(discontinue("A")) == Outcome {}
}

test "a reject of a discontinued part uses up the refund first, and leaves the forecast" {
  var books = million_yen_mold(life: 200_000, pieces: 150_000)
  expect books.record(ship("S", "A", 160_000)).postings
    == [posting("M", Amounts { surcharge: 1_067_200, refund: 67_200 })]
  expect books.record(discontinue("A")) == Outcome {}
  amounts = Amounts { reject_credit: 133_400, already_refunded: 67_200, lump_sum: 66_200 }
  expect books.record(reject("S", 20_000)) == Outcome { postings: [posting("M", amounts)] }
  line = statement.of(books).parts[0]
  expect (line.good, line.forecast) == (140_000, 150_000)
}

// -- The forecast --

test "rejects go back into a forecast that was just met, with nothing owed" {
  var books = million_yen_mold(life: 200_000, pieces: 150_000, [ship("S1", "A", 150_000)])
  expect books.record(reject("S1", 1000)).prices == [repriced("A", 100, 106.17)]
  expect forecast_and_status(books) == (150_000, :recovering)
}

test "rejects go back into the forecast while another part has some left for the mold" {
  var books = million_yen_mold(life: 200_000, pieces: 150_000, [
    part("B", 50_000, ["M"]),
    ship("S1", "A", 160_000),
  ])
  expect books.record(reject("S1", 20_000))
    == Outcome { postings: [posting("M", Amounts { reject_credit: 100_000 })] }
  expect forecast_and_status(books) == (150_000, :recovering)
  expect books.unit_price(each("A", "B")) == 105
}

test "rejects don't bring back a forecast that was cut while money is owed" {
  var books = million_yen_mold(life: 200_000, pieces: 150_000, [
    ship("S1", "A", 30_000),
    forecast("A", 30_000),
  ])
  for total in [29_999, 29_998] {
    expect books.record(reject("S1", 1))
      == Outcome { postings: [posting("M", Amounts { reject_credit: 7 })] }
    expect books.unit_price("A") == 106.67
    expect books.parts["A"].forecast == total
  }

  expect books.record(ship("S2", "A", 1000))
    == Outcome { postings: [posting("M", Amounts { surcharge: 6670 })] }
  line = statement.of(books).accounts[0]
  expect line.status is :needs_forecast and line.owed == 793_244
}

test "rejects don't bring back a forecast that the orders have passed" {
  var books = million_yen_mold(life: 200_000, pieces: 150_000, [
    ship("S1", "A", 150_000),
    ship("S2", "A", 2000),
  ])
  expect books.record(reject("S1", 2001)) == Outcome {
    postings: [posting("M", Amounts { reject_credit: 13_347, already_refunded: 500 })],
    prices: [repriced("A", 100, 106.67)],
  }

  expect forecast_and_status(books) == (149_999, :needs_forecast)
  expect books.record(ship("S3", "A", 2001)) == Outcome {
    postings: [posting("M", Amounts { surcharge: 13_347, refund: 500 })],
    prices: [repriced("A", 106.67, 100)],
  }
}

test "a late reject can leave a balance after the whole forecast has shipped" {
  var books = ledger_of([
    mold("M", 1000),
    part("A", 100, ["M"]),
    ship("S", "A", 100),
    ship("T", "A", 50),  // These carry no surcharge, so they don't make up for the rejects.
    reject("S", 20),
  ])
  expect books.unit_price("A") == 110
  expect books.record(discontinue("A"))
    == Outcome { postings: [posting("M", Amounts { lump_sum: 200 })] }
}

test "a reject can send a price far up on a part's other mold, until the pieces are forecast" {
  var books = million_yen_mold(life: 200_000, pieces: 150_000, [
    mold("N", 1_000_000, 200_000),
    redesign("A", ["M", "N"]),
    part("B", 10, ["N"]),
    ship("S", "A", 150_001),
  ])
  credit = Amounts { reject_credit: 6670, already_refunded: 506 }
  expect books.record(reject("S", 1000)) == Outcome {
    postings: [posting("M", credit), posting("N", credit)],
    prices: [repriced("A", 100, 723.01), repriced("B", 100, 716.34)],
  }

  expect books.record(forecast("A", 150_001))
    == Outcome { prices: [repriced("A", 723.01, 112.28), repriced("B", 716.34, 106.11)] }
}

// -- A surcharge that starts again --

test "a reject that undoes the payoff starts the surcharge again" {
  var books = ledger_of([mold("M", 1000), part("A", 100, ["M"]), ship("S", "A", 100)])
  expect books.record(reject("S", 10)) == Outcome {
    postings: [posting("M", Amounts { reject_credit: 100 })],
    prices: [repriced("A", 100, 110)],
  }
}

test "a surcharge that starts again is spread over today's forecast" {
  var books =
    ledger_of([mold("M", 1000), part("A", 100, ["M"]), ship("S", "A", 100), forecast("A", 1099)])
  expect books.record(reject("S", 1)).prices == [repriced("A", 100, 100.01)]
}

test "a reject of a discontinued part doesn't put its rate on a later part" {
  var books = ledger_of([
    mold("M", 1_000_000),
    part("Trial", 10, ["M"]),
    ship("S", "Trial", 5),
    discontinue("Trial"),
    part("B", 1_000_000, ["M"]),
  ])
  expect books.record(reject("S", 1)).prices == [repriced("B", 100, 100.1)]
}

test "a reject with no forecast left starts the surcharge again at no more than is owed" {
  var books = million_yen_mold(life: 100_000, pieces: 10, [ship("S", "A", 10)])
  expect books.record(cost("M", "Aoba", 900_010))
    == Outcome { postings: [posting("M", Amounts { refund: 99_990 })] }
  expect books.record(forecast("A", 5)) == Outcome {}
  expect books.record(reject("S", 1)) == Outcome {
    postings: [posting("M", Amounts { reject_credit: 100_000, already_refunded: 99_990 })],
    prices: [repriced("A", 100, 110)],
  }
}

test "a surcharge starts again at the rejected pieces' rate, if the last rate is lower" {
  var books = paid_off_at_one_sen()
  expect books.record(reject("S1", 1000)) == Outcome {
    postings: [posting("M", Amounts { reject_credit: 6670, already_refunded: 19 })],
    prices: [repriced("A", 100, 106.67)],
  }

  expect books.record(ship("S3", "A", 1000)) == Outcome {
    postings: [posting("M", Amounts { surcharge: 6670, refund: 19 })],
    prices: [repriced("A", 106.67, 100)],
  }
}

test "a surcharge starts again at the last rate, if the rejected pieces' rate is lower" {
  var books = million_yen_mold(life: 100_000, pieces: 100_000, [
    ship("S1", "A", 50_000),
    forecast("A", 75_000),
    ship("S2", "A", 25_000),
  ])
  _ = books.record(ship("S3", "A", 1))
  expect books.record(reject("S1", 1000)).prices == [repriced("A", 100, 120)]
}

test "the rejected pieces' rate is capped and rounded like any other" {
  (terms, now) = each((cap("M", 5), Price.units(10_500)), (rounding(:yen), Price.units(10_700)))
  var books = paid_off_at_one_sen([terms])
  expect books.record(reject("S1", 1000)).prices == [repriced("A", 100, now)]
}

test "the rejected pieces' rate puts no more on one piece than is owed" {
  var books = paid_off_at_one_sen()
  expect books.record(reject("S1", 3)).prices == [repriced("A", 100, 100.26)]
  expect statement.of(books).accounts[0].owed == 1
}

test "a reject with no forecast left doesn't raise a surcharge that's still running" {
  var books = million_yen_mold(life: 100_000, pieces: 100_000, [
    ship("S", "A", 20_000),
    forecast("A", 820_000),
    forecast("A", 0),
  ])
  expect books.record(reject("S", 1000)).prices.is_empty()
  expect books.unit_price("A") == 101
}
