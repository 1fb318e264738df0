import ./helpers {
  cap, cost, discontinue, expected_true_up, forecast, ledger_of, million_yen_mold, mold, part,
  payment, posting, redesign, reject, replaced, repriced, rounding, scrap, ship, worn_out,
}
import ./statement
import ./units { Quantity, Yen }

test "a price has a surcharge for each mold, spread over all the parts that share it" {
  var books = ledger_of([mold("M", 1000), mold("N", 50)])
  expect books.record(part("A", 100, ["M", "N"]))
    == Outcome { prices: [repriced("A", none, 110.5)] }
  expect books.record(part("B", 300, ["M"]))
    == Outcome { prices: [repriced("B", none, 102.5), repriced("A", 110.5, 103)] }
  expect books.unit_price("A") == 103
  expect books.unit_price("C") is none
}

test "one part can pay off a shared mold, which lowers the price of both" {
  var books = ledger_of([mold("M", 1000), part("A", 100, ["M"]), part("B", 100, ["M"])])
  expect books.record(ship("S1", "A", 150))
    == Outcome { postings: [posting("M", Amounts { surcharge: 750 })] }
  expect books.record(ship("S2", "A", 51)) == Outcome {
    postings: [posting("M", Amounts { surcharge: 255, refund: 5 })],
    prices: [repriced("A", 105, 100), repriced("B", 105, 100)],
  }

  expect books.record(ship("S3", "B", 100)) == Outcome {}
}

test "ids are used once, and must be known" {
  var books = ledger_of([mold("M", 1000), part("A", 100, ["M"]), ship("S", "A", 1)])
  expect books.record(mold("M", 5)) fails Refusal.duplicate(:mold, "M")
  expect books.record(part("A", 5, [])) fails Refusal.duplicate(:part, "A")
  expect books.record(ship("S", "A", 1)) fails Refusal.duplicate(:shipment, "S")
  expect books.record(part("B", 5, ["X"])) fails Refusal.unknown(:mold, "X")
  expect books.record(part("B", 5, ["M"], "Kita")) fails Refusal.no_share("M", "Kita")
  expect books.record(ship("T", "B", 1)) fails Refusal.unknown(:part, "B")
}

test "a price that's too large to hold is refused" {
  var books = ledger_of([mold("M", 9_999_999_999_999)])
  expect books.record(part("A", 1, ["M"])) fails Refusal.too_large
  expect books.parts.is_empty()
}

test "when orders fall, the remainder is respread over what's left" {
  var books = ledger_of([mold("M", 1000), part("A", 100, ["M"]), ship("S", "A", 40)])
  expect books.record(forecast("A", 70)) == Outcome { prices: [repriced("A", 110, 120)] }
  expect books.record(forecast("A", each(0, 40))) == Outcome {}
}

test "a shared mold brings a lump sum only when the last of its parts is discontinued" {
  var books =
    ledger_of([mold("M", 1000), part("A", 100, ["M"]), part("B", 100, ["M"]), ship("S", "A", 40)])
  expect books.record(discontinue("A")) == Outcome { prices: [repriced("B", 105, 108)] }
  expect books.unit_price("A") is none
  expect books.record(discontinue("B"))
    == Outcome { postings: [posting("M", Amounts { lump_sum: 800 })] }
}

test "an active part puts off the lump sum even with nothing forecast" {
  var books = ledger_of([mold("M", 1000), part("A", 100, ["M"]), part("B", 0, ["M"])])
  expect books.record(discontinue("A")) == Outcome {}
}

test "another customer's part neither puts off a lump sum nor carries it" {
  var books = ledger_of([
    mold("M", 1000),
    cost("M", "Kita", 500),
    part("A", 100, ["M"]),
    part("K", 100, ["M"], "Kita"),
  ])
  expect books.record(discontinue("A"))
    == Outcome { postings: [posting("M", Amounts { lump_sum: 1000 })] }
  expect books.unit_price("K") == 105
}

test "a design change settles the mold that it drops, and carries on with the one that it keeps" {
  var books = ledger_of([
    mold("Old", 1000),
    mold("Kept", 200),
    mold("New", 300),
    part("A", 100, ["Old", "Kept"]),
    ship("S", "A", 40),
  ])
  expect books.record(redesign("A", ["Kept", "New"], 90)) == Outcome {
    postings: [posting("Old", Amounts { lump_sum: 600 })],
    prices: [repriced("A", 112, 97)],
  }

  // The old mold has been paid for, so going back to it is free.
  expect books.record(redesign("A", ["Kept", "New", "Old"])) == Outcome {}
}

test "a revised cost is respread, and bills nothing before any part uses the mold" {
  var books = ledger_of([mold("M", 1000)])
  expect books.record(cost("M", "Aoba", 2000)) == Outcome {}
  _ = books.record(part("A", 100, ["M"]))
  expect books.record(cost("M", "Aoba", 500)) == Outcome { prices: [repriced("A", 120, 105)] }
  expect books.record(cost("X", "Aoba", 500)) fails Refusal.unknown(:mold, "X")
}

test "a discontinued part can't be shipped or revised" {
  var books = ledger_of([mold("M", 1000), part("A", 100, ["M"]), discontinue("A")])
  event = each(ship("S", "A", 1), forecast("A", 5), redesign("A", []), discontinue("A"))
  expect books.record(event) fails Refusal.discontinued("A")
}

test "a higher cost with no forecast left puts no more on a piece than is owed" {
  var books = million_yen_mold(life: 100_000, pieces: 10, [ship("S", "A", 10)])
  expect books.record(cost("M", "Aoba", 1_000_010)) == Outcome { prices: [repriced("A", 100, 110)] }
  expect books.record(ship("T", "A", 1000)) == Outcome {
    postings: [posting("M", Amounts { surcharge: 10_000, refund: 9990 })],
    prices: [repriced("A", 110, 100)],
  }
}

test "a forecast that's cut to what has shipped moves no money and no price" {
  var books = million_yen_mold(life: 100_000, pieces: 100_000, [ship("S", "A", 20_000)])
  expect books.record(forecast("A", 20_000)) == Outcome {}
  expect books.unit_price("A") == 110
  line = statement.of(books).accounts[0]
  expect line.status is :needs_forecast and line.owed == 800_000
}

test "orders carry no surcharge if there never was a rate" {
  var books = million_yen_mold(life: 100_000, pieces: 0, [cost("M", "Aoba", 1_000_010)])
  expect books.record(ship("S", "A", 10)) == Outcome {}
  expect statement.of(books).accounts[0].status == :needs_forecast
}

test "a refused reject keeps its id free, and a repeated one is a duplicate and not too many" {
  var books = million_yen_mold(life: 100_000, pieces: 100_000, [ship("S1", "A", 1000)])
  expect books.record(reject("S1", 1001, id: "S1")) fails Refusal.too_many_rejects("S1", 1000)
  expect books.record(reject("S1", 1000, id: "S1"))
    == Outcome { postings: [posting("M", Amounts { reject_credit: 10_000 })] }
  expect books.record(reject("S1", 1000, id: "S1")) fails Refusal.duplicate(:reject, "S1")
}

test "scrap and replacements count once for each id, and every time with none" {
  var books = million_yen_mold(life: 100_000, pieces: 100_000, [scrap("A", 5, id: "X")])
  expect books.record(scrap("A", 6, id: "X")) fails Refusal.duplicate(:scrap, "X")
  for _ in 0..2 { _ = books.record(scrap("A", 5)) }
  expect books.molds["M"].pressed == 15
  expect books.record(worn_out("M", 1_000_000, id: "X")).replacement
    == replaced(:early_wear, 999_850, [("Aoba", 150)])
  expect books.record(worn_out("M", 1_000_000, id: "X")) fails Refusal.duplicate(:replace, "X")
}

test "each type has its own ids, and a duplicate comes ahead of any other reason" {
  id: Text = each("X", "")
  var books = ledger_of([
    mold("M", 1000),
    part("A", 100, ["M"]),
    ship("S", "A", 10),
    reject("S", 1, id: id),
    scrap("A", 1, id: id),
    worn_out("M", 1000, id: id),
    payment(id, "M", 0),
    mold(id, 1000),
    part(id, 1000, [id]),
    ship(id, id, 1000),
    discontinue("A"),
  ])
  expect books.record(reject("Unknown", 1, id: id)) fails Refusal.duplicate(:reject, id)
  for name in ["Unknown", "A", id] {
    expect books.record(scrap(name, max_quantity, id: id)) fails Refusal.duplicate(:scrap, id)
    expect books.record(worn_out(name, 1000, id: id)) fails Refusal.duplicate(:replace, id)
    expect books.record(payment(id, name, 1, "Kita")) fails Refusal.duplicate(:payment, id)
  }
}

test "a down payment lowers the first price, and the lump sum is only for what's left" {
  var books = ledger_of([mold("M", 1_000_000, 100_000)])
  expect books.record(payment("P1", "M", 300_000))
    == Outcome { postings: [posting("M", Amounts { payment: 300_000 })] }
  expect books.record(part("A", 100_000, ["M"])) == Outcome { prices: [repriced("A", none, 107)] }
  expect books.record(payment("P1", each("M", "X"), 300_000)) fails Refusal.duplicate(
    :payment,
    "P1",
  )
  expect books.record(discontinue("A"))
    == Outcome { postings: [posting("M", Amounts { lump_sum: 700_000 })] }
}

test "a payment needs a share of a known mold, and a refused one keeps its id free" {
  var books = million_yen_mold(life: 100_000, pieces: 100_000)
  expect books.record(payment("P", "X", 1)) fails Refusal.unknown(:mold, "X")
  expect books.record(payment("P", "M", 1, "Kita")) fails Refusal.no_share("M", "Kita")
  expect books.record(payment("P", "M", 500_000)).prices == [repriced("A", 110, 105)]
}

test "a payment with no amount is for all that's owed, which may be nothing" {
  var books = million_yen_mold(life: 100_000, pieces: 100_000, [
    ship("S", "A", 20_000),
    forecast("A", 20_000),
  ])
  expect books.record(payment("P1", "M", none)) == Outcome {
    postings: [posting("M", Amounts { payment: 800_000 })],
    prices: [repriced("A", 110, 100)],
  }

  expect books.record(payment("P2", "M", none)) == Outcome {}
  expect books.record(payment("P2", "M", none)) fails Refusal.duplicate(:payment, "P2")
}

test "a payment's excess is refunded, and a reject's credit is set against that refund" {
  var books = million_yen_mold(life: 100_000, pieces: 100_000, [ship("S1", "A", 20_000)])
  expect books.record(payment("P", "M", 900_000)) == Outcome {
    postings: [posting("M", Amounts { payment: 900_000, refund: 100_000 })],
    prices: [repriced("A", 110, 100)],
  }

  expect books.record(reject("S1", 1000)) == Outcome {
    postings: [posting("M", Amounts { reject_credit: 10_000, already_refunded: 10_000 })],
  }
}

test "a cap needs a share of a known mold, and leaves other molds and customers alone" {
  var books = ledger_of([
    mold("M", 1000),
    mold("N", 500),
    cost("M", "Kita", 1000),
    part("A", 100, ["M", "N"]),
    part("K", 100, ["M"], "Kita"),
  ])
  expect books.record(cap("X", 1)) fails Refusal.unknown(:mold, "X")
  expect books.record(cap("N", 1, "Kita")) fails Refusal.no_share("N", "Kita")
  expect books.record(cap("M", 2.5)) == Outcome { prices: [repriced("A", 115, 107.5)] }
}

test "a cap holds the price down when the forecast is cut" {
  (total, true_up) = each((50_000, 350_000), (20_010, 799_850))
  var books =
    million_yen_mold(life: 100_000, pieces: 100_000, [cap("M", 15), ship("S", "A", 20_000)])
  expect books.record(forecast("A", total)) == Outcome { prices: [repriced("A", 110, 115)] }
  expect expected_true_up(books) == true_up
}

// Under a cap of 15 yen, 800,000 yen is owed on the 30,000 pieces that are still forecast.
fn cut_under_cap(later: [Event] = []) -> Ledger {
  history = [cap("M", 15), ship("S", "A", 20_000), forecast("A", 50_000)]
  million_yen_mold(life: 100_000, pieces: 100_000, history + later)
}

test "lifting or changing a cap respreads the account, and moves no money" {
  (event, now, true_up) = each(
    (cap("M", none), Price.units(12_667), 0),
    (cap("M", 0), Price.units(10_000), 800_000),
    (forecast("A", 120_000), Price.units(10_800), 0),
  )
  var books = cut_under_cap()
  expect books.record(event) == Outcome { prices: [repriced("A", 115, now)] }
  expect expected_true_up(books) == true_up
}

test "a capped rate becomes the last rate, so lifting the cap with no forecast left keeps it" {
  var books = million_yen_mold(life: 100_000, pieces: 100_000, [
    ship("S", "A", 20_000),
    forecast("A", 20_000),
    cap("M", 4),
  ])
  expect books.record(cap("M", none)) == Outcome {}
  expect books.unit_price("A") == 104
}

test "a cap that's agreed while the mold is paid off limits a surcharge that starts again" {
  var books = million_yen_mold(life: 100_000, pieces: 100_000, [ship("S", "A", 100_000)])
  expect books.record(cap("M", 4)) == Outcome {}
  expect books.record(each(reject("S", 100), cost("M", "Aoba", 2_000_000))).prices
    == [repriced("A", 100, 104)]
}

test "the shipment that ends a capped forecast is surcharged whole, and then trued up" {
  (pieces, surcharge, true_up) = each((30_000, 450_000, 350_000), (40_000, 600_000, 200_000))
  var books = cut_under_cap()
  expect books.record(ship("T", "A", pieces)) == Outcome {
    postings: [posting("M", Amounts { surcharge, true_up })],
    prices: [repriced("A", 115, 100)],
  }
}

test "after a true-up, a reject is credited just its surcharge, and a lower cost is refunded" {
  var books = cut_under_cap([ship("T", "A", 30_000)])
  expect books.record(reject("T", 100)) == Outcome {
    postings: [posting("M", Amounts { reject_credit: 1500 })],
    prices: [repriced("A", 100, 115)],
  }

  expect books.record(ship("U", "A", 100)).postings == [posting("M", Amounts { surcharge: 1500 })]
  expect books.record(cost("M", "Aoba", 900_000))
    == Outcome { postings: [posting("M", Amounts { refund: 100_000 })] }
}

test "a capped forecast that's cut to what has shipped brings a true-up, and a rise leaves it" {
  var books =
    million_yen_mold(life: 100_000, pieces: 100_000, [cap("M", 15), ship("S", "A", 20_000)])
  expect books.record(forecast("A", 20_000)) == Outcome {
    postings: [posting("M", Amounts { true_up: 800_000 })],
    prices: [repriced("A", 110, 100)],
  }

  expect books.record(forecast("A", 100_000)) == Outcome {}
}

test "dropping one of two parts brings no true-up, but the other's next shipment does" {
  var books = million_yen_mold(life: 100_000, pieces: 100_000, [
    cap("M", 15),
    part("B", 25_000, ["M"]),
    ship("S", "B", 25_000),
  ])
  expect books.record(discontinue("A")) == Outcome {}
  expect books.unit_price("B") == 108
  expect statement.of(books).accounts[0].owed == 800_000
  expect books.record(ship("T", "B", 10)).postings
    == [posting("M", Amounts { surcharge: 80, true_up: 799_920 })]
}

test "a waiting balance is trued up by any shipment or forecast, and by nothing else" {
  var books = million_yen_mold(life: 100_000, pieces: 100_000, [
    ship("S", "A", 20_000),
    forecast("A", 10_000),
  ])
  others = [
    cap("M", 15),
    reject("S", 1),
    payment("P", "M", 10),
    scrap("A", 1),
    cost("M", "Aoba", 1_000_000),
    worn_out("M", 0),
    part("B", 0, ["M"]),
    redesign("B", []),
    ship("T", "B", 1),
    forecast("B", 0),
  ]
  for event in others {
    expect books.record(event).postings.all(posted => posted.amounts.true_up == 0)
  }

  expect books.record(each(ship("U", "A", 0), forecast("A", 10_000))).postings
    == [posting("M", Amounts { true_up: 800_000 })]
}

test "a cap lasts through a replacement, and doesn't change who pays for it" {
  var books = million_yen_mold(life: 100_000, pieces: 150_000, [cap("M", 12.35)])
  expect books.record(ship("S", "A", 100_001))
    == Outcome { postings: [posting("M", Amounts { surcharge: 667_006 })] }
  expect books.record(worn_out("M", 1_000_000)) == Outcome {
    replacement: replaced(:full_life, 0, [("Aoba", 1_000_000)]),
    prices: [repriced("A", 106.67, 112.35)],
  }

  expect expected_true_up(books) == 715_506
  expect books.record(ship("T", "A", 49_999)).postings
    == [posting("M", Amounts { surcharge: 617_488, true_up: 715_506 })]
}

test "a surcharge in whole yen is rounded up, and the excess is refunded" {
  var books = ledger_of([mold("M", 1_000_000, 200_000)])
  expect books.record(rounding(:yen)) == Outcome {}
  expect books.record(part("A", 150_000, ["M"])) == Outcome { prices: [repriced("A", none, 107)] }
  expect books.record(ship("S", "A", 150_000)) == Outcome {
    postings: [posting("M", Amounts { surcharge: 1_050_000, refund: 50_000 })],
    prices: [repriced("A", 107, 100)],
  }

  expect books.record(cost("M", "Aoba", 1_000_003)) == Outcome { prices: [repriced("A", 100, 103)] }
}

test "pieces that shipped before a rounding are credited at the rate that they carried" {
  var books = million_yen_mold(life: 200_000, pieces: 150_000)
  expect books.record(ship("S1", "A", 1001)).postings == [posting("M", Amounts { surcharge: 6676 })]
  expect books.record(rounding(:yen)) == Outcome { prices: [repriced("A", 106.67, 107)] }
  expect books.record(reject("S1", 100))
    == Outcome { postings: [posting("M", Amounts { reject_credit: 667 })] }
  expect books.record(rounding(:sen)) == Outcome { prices: [repriced("A", 107, 106.67)] }
}

test "rounding covers a later mold, rounds each by itself, and leaves other customers alone" {
  var books = million_yen_mold(life: 200_000, pieces: 150_000, [
    cost("M", "Kita", 1_000_000),
    part("K", 150_000, ["M"], "Kita"),
  ])
  expect books.record(rounding(:yen)) == Outcome { prices: [repriced("A", 106.67, 107)] }
  expect books.record(forecast("K", 150_000)) == Outcome {}
  expect books.unit_price("K") == 106.67
  _ = books.record(mold("N", 30_000))
  expect books.record(redesign("A", ["M", "N"])) == Outcome { prices: [repriced("A", 107, 108)] }
}

test "a rate that's whole already stays, and later respreads are rounded" {
  var books = million_yen_mold(life: 200_000, pieces: 100_000)
  expect books.record(rounding(:yen)) == Outcome {}
  _ = books.record(ship("S", "A", 20_000))
  expect books.record(forecast("A", 50_000)) == Outcome { prices: [repriced("A", 110, 127)] }
  expect books.record(payment("P", "M", 300_000)).prices == [repriced("A", 127, 117)]
}

test "a rounded rate becomes the last rate, so going back to sen with no forecast left keeps it" {
  var books = million_yen_mold(life: 200_000, pieces: 150_000, [
    ship("S", "A", 30_000),
    forecast("A", 30_000),
  ])
  expect statement.of(books).accounts[0].owed == 799_900
  expect books.record(rounding(:yen)) == Outcome { prices: [repriced("A", 106.67, 107)] }
  expect books.record(rounding(:sen)) == Outcome {}
  expect books.unit_price("A") == 107
}

test "rounding leaves a base price as it was entered" {
  var books = million_yen_mold(life: 200_000, pieces: 150_000, [redesign("A", ["M"], 100.5)])
  expect books.record(rounding(:yen)) == Outcome { prices: [repriced("A", 107.17, 107.5)] }
}

test "rounding needs a share of some mold, which may be 0" {
  var books = million_yen_mold(life: 200_000, pieces: 150_000)
  event = rounding(each(Unit.all), "Ume")
  expect books.record(event) fails Refusal.no_shares("Ume")
  _ = books.record(cost("M", "Ume", 0))
  expect books.record(event) == Outcome {}
}

test "a rounding that repeats the choice still respreads" {
  var books =
    million_yen_mold(life: 200_000, pieces: 150_000, [rounding(:yen), ship("S", "A", 100_000)])
  expect books.record(rounding(:yen)) == Outcome { prices: [repriced("A", 107, 106)] }
}

test "a rounding that's chosen while the mold is paid off covers a surcharge that starts again" {
  var books =
    million_yen_mold(life: 200_000, pieces: 150_000, [ship("S", "A", 150_000), forecast("A", 0)])
  expect books.record(rounding(:yen)) == Outcome {}
  expect books.record(each(reject("S", 1000), cost("M", "Aoba", 2_000_000))).prices
    == [repriced("A", 100, 107)]
}

test "rounding stops at the whole yen below a cap, and the true-up collects the rest" {
  (first, second) = each((cap("M", 6.8), rounding(:yen)), (rounding(:yen), cap("M", 6.8)))
  var books = million_yen_mold(life: 200_000, pieces: 150_000, [first, second])
  expect statement.of(books).accounts[0].cap == 6.8
  expect expected_true_up(books) == 100_000
  expect books.record(ship("S", "A", 150_000)) == Outcome {
    postings: [posting("M", Amounts { surcharge: 900_000, true_up: 100_000 })],
    prices: [repriced("A", 106, 100)],
  }
}

test "rounding brings no true-up of a balance that's waiting" {
  var books = million_yen_mold(life: 200_000, pieces: 150_000, [
    ship("S", "A", 30_000),
    forecast("A", 0),
    cap("M", 15),
  ])
  expect books.record(rounding(:yen)) == Outcome { prices: [repriced("A", 106.67, 107)] }
}

test "a mold that was paid in full goes back to its last rate when the cost rises" {
  var books = million_yen_mold(life: 200_000, pieces: 150_000)
  expect books.record(payment("P", "M", none)) == Outcome {
    postings: [posting("M", Amounts { payment: 1_000_000 })],
    prices: [repriced("A", 106.67, 100)],
  }

  expect books.record(ship("S", "A", 150_000)) == Outcome {}
  expect books.record(cost("M", "Aoba", 1_100_000))
    == Outcome { prices: [repriced("A", 100, 106.67)] }
  line = statement.of(books).accounts[0]
  expect line.status is :needs_forecast and line.owed == 100_000
}

test "a surcharge of billions is rounded up to the yen, and the excess is refunded" {
  var books = ledger_of([mold("M", 10_000_000_000, 200_000), part("A", 3, ["M"])])
  expect books.record(rounding(:yen))
    == Outcome { prices: [repriced("A", 3_333_333_433.34, 3_333_333_434)] }
  expect books.record(ship("S", "A", 3)) == Outcome {
    postings: [posting("M", Amounts { surcharge: 10_000_000_002, refund: 2 })],
    prices: [repriced("A", 3_333_333_434, 100)],
  }
}
