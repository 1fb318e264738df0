// Customers who are quoted in whole yen.
import ../account { Amounts }
import ../events { Outcome, Refusal }
import ../helpers {
  cap, cost, expected_true_up, forecast, ledger_of, million_yen_mold, mold, part, payment, posting,
  redesign, reject, repriced, rounding, ship,
}
import ../statement
import ../units { Unit }

test "a surcharge in whole yen is rounded up, and the excess is refunded" {
  var books = ledger_of([mold("M", 1_000_000, 200_000)])
  expect books.record(rounding(:yen)) == Outcome {}
  expect books.record(part("A", 150_000, ["M"])) == Outcome { prices: [repriced("A", none, 107)] }
  expect books.record(ship("S", "A", 150_000)) == Outcome {
    postings: [posting("M", Amounts { surcharge: 1_050_000, refund: 50_000 })],
    prices: [repriced("A", 107, 100)],
  }

  expect books.record(cost("M", "Aoba", 1_000_003)) == Outcome { prices: [repriced("A", 100, 103)] }
}

test "a surcharge of billions is rounded up to the yen, and the excess is refunded" {
  var books = ledger_of([mold("M", 10_000_000_000, 200_000), part("A", 3, ["M"])])
  expect books.record(rounding(:yen))
    == Outcome { prices: [repriced("A", 3_333_333_433.34, 3_333_333_434)] }
  expect books.record(ship("S", "A", 3)) == Outcome {
    postings: [posting("M", Amounts { surcharge: 10_000_000_002, refund: 2 })],
    prices: [repriced("A", 3_333_333_434, 100)],
  }
}

test "pieces that shipped before a rounding are credited at the rate that they carried" {
  var books = million_yen_mold(life: 200_000, pieces: 150_000)
  expect books.record(ship("S1", "A", 1001)).postings == [posting("M", Amounts { surcharge: 6676 })]
  expect books.record(rounding(:yen)) == Outcome { prices: [repriced("A", 106.67, 107)] }
  expect books.record(reject("S1", 100))
    == Outcome { postings: [posting("M", Amounts { reject_credit: 667 })] }
  expect books.record(rounding(:sen)) == Outcome { prices: [repriced("A", 107, 106.67)] }
}

test "rounding covers a later mold, rounds each by itself, and leaves other customers alone" {
  var books = million_yen_mold(life: 200_000, pieces: 150_000, [
    cost("M", "Kita", 1_000_000),
    part("K", 150_000, ["M"], "Kita"),
  ])
  expect books.record(rounding(:yen)) == Outcome { prices: [repriced("A", 106.67, 107)] }
  expect books.record(forecast("K", 150_000)) == Outcome {}
  expect books.unit_price("K") == 106.67
  _ = books.record(mold("N", 30_000))
  expect books.record(redesign("A", ["M", "N"])) == Outcome { prices: [repriced("A", 107, 108)] }
}

test "a rate that's whole already stays, and later respreads are rounded" {
  var books = million_yen_mold(life: 200_000, pieces: 100_000)
  expect books.record(rounding(:yen)) == Outcome {}
  _ = books.record(ship("S", "A", 20_000))
  expect books.record(forecast("A", 50_000)) == Outcome { prices: [repriced("A", 110, 127)] }
  expect books.record(payment("P", "M", 300_000)).prices == [repriced("A", 127, 117)]
}

test "a rounded rate becomes the last rate, so going back to sen with no forecast left keeps it" {
  var books = million_yen_mold(life: 200_000, pieces: 150_000, [
    ship("S", "A", 30_000),
    forecast("A", 30_000),
  ])
  expect statement.of(books).accounts[0].owed == 799_900
  expect books.record(rounding(:yen)) == Outcome { prices: [repriced("A", 106.67, 107)] }
  expect books.record(rounding(:sen)) == Outcome {}
  expect books.unit_price("A") == 107
}

test "rounding leaves a base price as it was entered" {
  var books = million_yen_mold(life: 200_000, pieces: 150_000, [redesign("A", ["M"], 100.5)])
  expect books.record(rounding(:yen)) == Outcome { prices: [repriced("A", 107.17, 107.5)] }
}

test "rounding needs a share of some mold, which may be 0" {
  var books = million_yen_mold(life: 200_000, pieces: 150_000)
  event = rounding(each(Unit.all), "Ume")
  expect books.record(event) fails Refusal.no_shares("Ume")
  _ = books.record(cost("M", "Ume", 0))
  expect books.record(event) == Outcome {}
}

test "a rounding that repeats the choice still respreads" {
  var books =
    million_yen_mold(life: 200_000, pieces: 150_000, [rounding(:yen), ship("S", "A", 100_000)])
  expect books.record(rounding(:yen)) == Outcome { prices: [repriced("A", 107, 106)] }
}

test "a rounding that's chosen while the mold is paid off covers a surcharge that starts again" {
  var books =
    million_yen_mold(life: 200_000, pieces: 150_000, [ship("S", "A", 150_000), forecast("A", 0)])
  expect books.record(rounding(:yen)) == Outcome {}
  expect books.record(each(reject("S", 1000), cost("M", "Aoba", 2_000_000))).prices
    == [repriced("A", 100, 107)]
}

test "rounding stops at the whole yen below a cap, and the true-up collects the rest" {
  (first, second) = each((cap("M", 6.8), rounding(:yen)), (rounding(:yen), cap("M", 6.8)))
  var books = million_yen_mold(life: 200_000, pieces: 150_000, [first, second])
  expect statement.of(books).accounts[0].cap == 6.8
  expect expected_true_up(books) == 100_000
  expect books.record(ship("S", "A", 150_000)) == Outcome {
    postings: [posting("M", Amounts { surcharge: 900_000, true_up: 100_000 })],
    prices: [repriced("A", 106, 100)],
  }
}

test "rounding brings no true-up of a balance that's waiting" {
  var books = million_yen_mold(life: 200_000, pieces: 150_000, [
    ship("S", "A", 30_000),
    forecast("A", 0),
    cap("M", 15),
  ])
  expect books.record(rounding(:yen)) == Outcome { prices: [repriced("A", 106.67, 107)] }
}
