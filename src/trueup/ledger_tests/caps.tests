// Caps, and the true-ups that they bring.
import ../account { Amounts }
import ../events { Event, Outcome, Refusal }
import ../helpers {
  cap, cost, discontinue, expected_true_up, forecast, ledger_of, million_yen_mold, mold, part,
  payment, posting, redesign, reject, replaced, repriced, scrap, ship, worn_out,
}
import ../ledger { Ledger }
import ../statement
import ../units { Price }

// Under a cap of 15 yen, 800,000 yen is owed on the 30,000 pieces that are still forecast.
fn cut_under_cap(later: [Event] = []) -> Ledger {
  history = [cap("M", 15), ship("S", "A", 20_000), forecast("A", 50_000)]
  million_yen_mold(life: 100_000, pieces: 100_000, history + later)
}

// -- Caps --

test "a cap needs a share of a known mold, and leaves other molds and customers alone" {
  var books = ledger_of([
    mold("M", 1000),
    mold("N", 500),
    cost("M", "Kita", 1000),
    part("A", 100, ["M", "N"]),
    part("K", 100, ["M"], "Kita"),
  ])
  expect books.record(cap("X", 1)) fails Refusal.unknown(:mold, "X")
  expect books.record(cap("N", 1, "Kita")) fails Refusal.no_share("N", "Kita")
  expect books.record(cap("M", 2.5)) == Outcome { prices: [repriced("A", 115, 107.5)] }
}

test "a cap holds the price down when the forecast is cut" {
  (total, true_up) = each((50_000, 350_000), (20_010, 799_850))
  var books =
    million_yen_mold(life: 100_000, pieces: 100_000, [cap("M", 15), ship("S", "A", 20_000)])
  expect books.record(forecast("A", total)) == Outcome { prices: [repriced("A", 110, 115)] }
  expect expected_true_up(books) == true_up
}

test "lifting or changing a cap respreads the account, and moves no money" {
  (event, now, true_up) = each(
    (cap("M", none), Price.units(12_667), 0),
    (cap("M", 0), Price.units(10_000), 800_000),
    (forecast("A", 120_000), Price.units(10_800), 0),
  )
  var books = cut_under_cap()
  expect books.record(event) == Outcome { prices: [repriced("A", 115, now)] }
  expect expected_true_up(books) == true_up
}

test "a capped rate becomes the last rate, so lifting the cap with no forecast left keeps it" {
  var books = million_yen_mold(life: 100_000, pieces: 100_000, [
    ship("S", "A", 20_000),
    forecast("A", 20_000),
    cap("M", 4),
  ])
  expect books.record(cap("M", none)) == Outcome {}
  expect books.unit_price("A") == 104
}

test "a cap that's agreed while the mold is paid off limits a surcharge that starts again" {
  var books = million_yen_mold(life: 100_000, pieces: 100_000, [ship("S", "A", 100_000)])
  expect books.record(cap("M", 4)) == Outcome {}
  expect books.record(each(reject("S", 100), cost("M", "Aoba", 2_000_000))).prices
    == [repriced("A", 100, 104)]
}

test "a cap lasts through a replacement, and doesn't change who pays for it" {
  var books = million_yen_mold(life: 100_000, pieces: 150_000, [cap("M", 12.35)])
  expect books.record(ship("S", "A", 100_001))
    == Outcome { postings: [posting("M", Amounts { surcharge: 667_006 })] }
  expect books.record(worn_out("M", 1_000_000)) == Outcome {
    replacement: replaced(:full_life, 0, [("Aoba", 1_000_000)]),
    prices: [repriced("A", 106.67, 112.35)],
  }

  expect expected_true_up(books) == 715_506
  expect books.record(ship("T", "A", 49_999)).postings
    == [posting("M", Amounts { surcharge: 617_488, true_up: 715_506 })]
}

// -- True-ups --

test "the shipment that ends a capped forecast is surcharged whole, and then trued up" {
  (pieces, surcharge, true_up) = each((30_000, 450_000, 350_000), (40_000, 600_000, 200_000))
  var books = cut_under_cap()
  expect books.record(ship("T", "A", pieces)) == Outcome {
    postings: [posting("M", Amounts { surcharge, true_up })],
    prices: [repriced("A", 115, 100)],
  }
}

test "after a true-up, a reject is credited just its surcharge, and a lower cost is refunded" {
  var books = cut_under_cap([ship("T", "A", 30_000)])
  expect books.record(reject("T", 100)) == Outcome {
    postings: [posting("M", Amounts { reject_credit: 1500 })],
    prices: [repriced("A", 100, 115)],
  }

  expect books.record(ship("U", "A", 100)).postings == [posting("M", Amounts { surcharge: 1500 })]
  expect books.record(cost("M", "Aoba", 900_000))
    == Outcome { postings: [posting("M", Amounts { refund: 100_000 })] }
}

test "a capped forecast that's cut to what has shipped brings a true-up, and a rise leaves it" {
  var books =
    million_yen_mold(life: 100_000, pieces: 100_000, [cap("M", 15), ship("S", "A", 20_000)])
  expect books.record(forecast("A", 20_000)) == Outcome {
    postings: [posting("M", Amounts { true_up: 800_000 })],
    prices: [repriced("A", 110, 100)],
  }

  expect books.record(forecast("A", 100_000)) == Outcome {}
}

test "dropping one of two parts brings no true-up, but the other's next shipment does" {
  var books = million_yen_mold(life: 100_000, pieces: 100_000, [
    cap("M", 15),
    part("B", 25_000, ["M"]),
    ship("S", "B", 25_000),
  ])
  expect books.record(discontinue("A")) == Outcome {}
  expect books.unit_price("B") == 108
  expect statement.of(books).accounts[0].owed == 800_000
  expect books.record(ship("T", "B", 10)).postings
    == [posting("M", Amounts { surcharge: 80, true_up: 799_920 })]
}

test "a waiting balance is trued up by any shipment or forecast, and by nothing else" {
  var books = million_yen_mold(life: 100_000, pieces: 100_000, [
    ship("S", "A", 20_000),
    forecast("A", 10_000),
  ])
  others = [
    cap("M", 15),
    reject("S", 1),
    payment("P", "M", 10),
    scrap("A", 1),
    cost("M", "Aoba", 1_000_000),
    worn_out("M", 0),
    part("B", 0, ["M"]),
    redesign("B", []),
    ship("T", "B", 1),
    forecast("B", 0),
  ]
  for event in others {
    expect books.record(event).postings.all(posted => posted.amounts.true_up == 0)
  }

  expect books.record(each(ship("U", "A", 0), forecast("A", 10_000))).postings
    == [posting("M", Amounts { true_up: 800_000 })]
}
