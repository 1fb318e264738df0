// Molds that wear out.
import ../account { Amounts }
import ../events { Outcome, Refusal }
import ../helpers {
  cost, discontinue, forecast, ledger_of, million_yen_mold, mold, part, posting, replaced, repriced,
  scrap, ship, worn_out,
}
import ../replacement { Reason }
import ../statement
import ../units { Quantity, Yen }

// What each customer pays when a mold has given its life. Their shares of it were recorded in the
// order Aoba, Sora, Kita, which is neither the order of their names nor that of their parts.
fn split(amount: Yen, aoba: Quantity, sora: Quantity, kita: Quantity) -> List<Int> {
  var books = ledger_of([
    mold("M", 0),
    cost("M", "Sora", 0),
    cost("M", "Kita", 0),
    cost("M", "Aoba", 5),  // A revision doesn't change the order.
    part("K", kita, ["M"], "Kita"),
    part("S", sora, ["M"], "Sora"),
    part("A", aoba, ["M"]),
    scrap("A", 1000),
  ])
  decided = books.record(worn_out("M", amount)).replacement else panic("it's always reported")
  ["Aoba", "Sora", "Kita"].map(customer => Int(decided.customers_pay.get(customer) else 0))
}

// -- The maker's share --

test "after early wear, the customer's share is respread with what was still owed" {
  var books = ledger_of([mold("M", 2000), part("A", 2000, ["M"]), ship("S", "A", 600)])
  expect books.record(worn_out("M", 3500)) == Outcome {
    replacement: replaced(:early_wear, 1400, [("Aoba", 2100)]),
    prices: [repriced("A", 101, 102.5)],
  }
}

test "a customer who needs one piece beyond the rated life pays for just that piece" {
  var books =
    million_yen_mold(life: 100_000, pieces: 100_000, [ship("S", "A", 90_000), scrap("A", 1)])
  expect books.record(worn_out("M", 1_000_000)) == Outcome {
    replacement: replaced(:early_wear, 999_900, [("Aoba", 100)]),
    prices: [repriced("A", 110, 110.01)],
  }
}

test "with no piece beyond the rated life the maker pays it all, whatever is forecast later" {
  var books = million_yen_mold(life: 100_000, pieces: 100_000, [ship("S", "A", 90_000)])
  expect books.record(worn_out("M", 1_000_000))
    == Outcome { replacement: replaced(:should_have_lasted, 1_000_000, []) }
  expect books.record(forecast("A", 190_000)) == Outcome { prices: [repriced("A", 110, 101)] }
  expect books.molds["M"].maker_paid == 1_000_000
}

test "the maker replaces a mold that should have outlasted the forecast" {
  var books = ledger_of([mold("M", 2000), part("A", each(901, 1000), ["M"]), ship("S", "A", 900)])
  expect books.record(worn_out("M", 2000))
    == Outcome { replacement: replaced(:should_have_lasted, 2000, []) }
  expect books.molds["M"].maker_paid == 2000
}

test "the work left after early wear counts every customer's forecast" {
  var books = million_yen_mold(life: 100_000, pieces: 100_000, [
    cost("M", "Kita", 0),
    part("B", 20_000, ["M"], "Kita"),
    ship("S", "A", 60_000),
  ])
  expect books.record(worn_out("M", 1_000_000)) == Outcome {
    replacement: replaced(:early_wear, 666_667, [("Aoba", 222_222), ("Kita", 111_111)]),
    prices: [repriced("A", 110, 115.56), repriced("B", 100, 105.56)],
  }
}

test "the work left is at most the old mold's rated life, whatever the new one's is" {
  var books = million_yen_mold(life: 100_000, pieces: 300_000, [ship("S", "A", 60_000)])
  expect books.record(worn_out("M", 1_500_000, 200_000)) == Outcome {
    replacement: replaced(:early_wear, 600_000, [("Aoba", 900_000)]),
    prices: [repriced("A", 103.34, 107.09)],
  }
}

test "a replacement is judged by its own life" {
  var books = ledger_of([
    mold("M", 0),
    part("A", 9000, ["M"]),
    ship("S", "A", 1000),
    worn_out("M", 800, 4000),
    ship("T", "A", 1000),
  ])
  expect books.record(worn_out("M", 800)).replacement == replaced(:early_wear, 600, [("Aoba", 200)])
}

test "a short-lived replacement doesn't lower the customer's share of it, or of the next" {
  var books = million_yen_mold(life: 200_000, pieces: 400_000, [ship("S1", "A", 190_000)])
  expect books.record(worn_out("M", 900_000, 10_000)).replacement
    == replaced(:early_wear, 45_000, [("Aoba", 855_000)])
  expect books.record(ship("S2", "A", 10_000))
    == Outcome { postings: [posting("M", Amounts { surcharge: 65_800 })] }
  expect books.record(worn_out("M", 900_000, 200_000)) == Outcome {
    replacement: replaced(:full_life, 0, [("Aoba", 900_000)]),
    prices: [repriced("A", 106.58, 111.08)],
  }
}

// -- Each customer's share --

test "customers split a replacement by what they still forecast" {
  var books = ledger_of([
    mold("M", 0),
    cost("M", "Kita", 0),
    cost("M", "Gone", 0),
    part("A", 100, ["M"]),
    part("K", 200, ["M"], "Kita"),
    part("G", 5000, ["M"], "Gone"),
    ship("S", "G", 1000),
    discontinue("G"),
  ])
  expect books.record(worn_out("M", 1000)).replacement
    == replaced(:full_life, 0, [("Aoba", 333), ("Kita", 667)])
}

test "a replacement's odd yen go to the customers with the largest fractions" {
  expect split(10, 400, 100, 200) == [6, 1, 3]
  expect split(10, 300, 300, 100) == [4, 4, 2]
}

test "in a tie, the odd yen goes to the customer whose share was recorded first" {
  expect split(100, 50, 50, 50) == [34, 33, 33]
  expect split(101, 50, 50, 50) == [34, 34, 33]
  expect split(1, 0, 50, 50) == [0, 1, 0]
}

test "a cost after a replacement revises the first mold's share, and not the replacement's" {
  var books = million_yen_mold(life: 200_000, pieces: 400_000, [ship("S", "A", 200_000)])
  expect books.record(worn_out("M", 900_000)).prices == [repriced("A", 102.5, 107)]
  expect books.record(cost("M", "Aoba", 950_000))
    == Outcome { prices: [repriced("A", 107, 106.75)] }
  line = statement.of(books).accounts[0]
  expect (line.cost, line.owed) == (1_850_000, 1_350_000)
}

// -- A replacement needs a forecast --

test "customers aren't charged for a replacement that no forecast needs" {
  var books = ledger_of([mold("M", 2000), part("A", 1000, ["M"]), ship("S", "A", 1000)])
  expect books.record(worn_out("M", 2000)) fails Refusal.no_forecast("M")
  expect books.record(worn_out("X", 2000)) fails Refusal.unknown(:mold, "X")
}

test "a replacement waits for a forecast, though the old mold fell short" {
  var books = million_yen_mold(life: 200_000, pieces: 150_000, [ship("S", "A", 199_999)])
  replacement = worn_out("M", 900_000, id: "R1")
  expect books.record(replacement) fails Refusal.no_forecast("M")
  _ = books.record(forecast("A", 400_000))
  expect books.record(replacement) == Outcome {
    replacement: replaced(:early_wear, 5, [("Aoba", 899_995)]),
    prices: [repriced("A", 100, 104.5)],
  }
}

test "a replacement that costs nothing needs no forecast" {
  (pieces, reason) = each((199_999, Reason.should_have_lasted), (200_000, Reason.full_life))
  var books = million_yen_mold(life: 200_000, pieces: 150_000, [ship("S", "A", pieces)])
  expect books.record(worn_out("M", 0)) == Outcome { replacement: replaced(reason, 0, []) }
}

test "the maker replaces a mold that pressed nothing, with no forecast" {
  var books = ledger_of([mold("M", 1_000_000, 200_000)])
  expect books.record(worn_out("M", 900_000))
    == Outcome { replacement: replaced(:should_have_lasted, 900_000, []) }
}

// -- The life that the new mold needs --

test "a replacement has to last for the forecast that the old mold should have made" {
  var books = million_yen_mold(life: 200_000, pieces: 150_000, [ship("S1", "A", 100_000)])
  expect books.record(
    worn_out("M", each(0, 900_000), each(20_000, 49_999))
  ) fails Refusal.too_short_lived("M", 50_000)

  at_makers_cost = Outcome { replacement: replaced(:should_have_lasted, 900_000, []) }
  expect books.record(worn_out("M", 900_000, 50_000)) == at_makers_cost
  _ = books.record(ship("S2", "A", 20_000))
  expect books.record(worn_out("M", 900_000)) == at_makers_cost
  expect books.unit_price("A") == 106.67
}

test "a replacement has to make up the old mold's shortfall, if more than that is forecast" {
  var books = million_yen_mold(life: 200_000, pieces: 400_000, [ship("S", "A", 190_000)])
  expect books.record(worn_out("M", 900_000, 9999)) fails Refusal.too_short_lived("M", 10_000)
  expect books.record(worn_out("M", 900_000, 10_000)) == Outcome {
    replacement: replaced(:early_wear, 45_000, [("Aoba", 855_000)]),
    prices: [repriced("A", 102.5, 106.58)],
  }
}

test "the work that the maker owes counts the forecast of a customer whose share is 0" {
  var books = million_yen_mold(life: 200_000, pieces: 150_000, [
    cost("M", "Kita", 0),
    part("K", 20_000, ["M"], "Kita"),
    ship("S", "A", 100_000),
  ])
  expect books.record(worn_out("M", 900_000, 69_999)) fails Refusal.too_short_lived("M", 70_000)
  expect books.record(worn_out("M", 900_000, 70_000))
    == Outcome { replacement: replaced(:should_have_lasted, 900_000, []) }
}

test "after a full life, a replacement may have any rated life" {
  var books = million_yen_mold(life: 200_000, pieces: 400_000, [ship("S", "A", 200_000)])
  expect books.record(worn_out("M", 900_000, 1)).replacement
    == replaced(:full_life, 0, [("Aoba", 900_000)])
}
