// Events that are refused, and the ids that they use up.
import ../account { Amounts }
import ../events { Outcome, Refusal }
import ../helpers {
  discontinue, forecast, ledger_of, million_yen_mold, mold, part, payment, posting, redesign,
  reject, replaced, scrap, ship, worn_out,
}
import ../units { max_quantity }

test "ids are used once, and must be known" {
  var books = ledger_of([mold("M", 1000), part("A", 100, ["M"]), ship("S", "A", 1)])
  expect books.record(mold("M", 5)) fails Refusal.duplicate(:mold, "M")
  expect books.record(part("A", 5, [])) fails Refusal.duplicate(:part, "A")
  expect books.record(ship("S", "A", 1)) fails Refusal.duplicate(:shipment, "S")
  expect books.record(part("B", 5, ["X"])) fails Refusal.unknown(:mold, "X")
  expect books.record(part("B", 5, ["M"], "Kita")) fails Refusal.no_share("M", "Kita")
  expect books.record(ship("T", "B", 1)) fails Refusal.unknown(:part, "B")
}

test "a discontinued part can't be shipped or revised" {
  var books = ledger_of([mold("M", 1000), part("A", 100, ["M"]), discontinue("A")])
  event = each(ship("S", "A", 1), forecast("A", 5), redesign("A", []), discontinue("A"))
  expect books.record(event) fails Refusal.discontinued("A")
}

test "a price that's too large to hold is refused" {
  var books = ledger_of([mold("M", 9_999_999_999_999)])
  expect books.record(part("A", 1, ["M"])) fails Refusal.too_large
  expect books.parts.is_empty()
}

test "a refused reject keeps its id free, and a repeated one is a duplicate and not too many" {
  var books = million_yen_mold(life: 100_000, pieces: 100_000, [ship("S1", "A", 1000)])
  expect books.record(reject("S1", 1001, id: "S1")) fails Refusal.too_many_rejects("S1", 1000)
  expect books.record(reject("S1", 1000, id: "S1"))
    == Outcome { postings: [posting("M", Amounts { reject_credit: 10_000 })] }
  expect books.record(reject("S1", 1000, id: "S1")) fails Refusal.duplicate(:reject, "S1")
}

test "scrap and replacements count once for each id, and every time with none" {
  var books = million_yen_mold(life: 100_000, pieces: 100_000, [scrap("A", 5, id: "X")])
  expect books.record(scrap("A", 6, id: "X")) fails Refusal.duplicate(:scrap, "X")
  for _ in 0..2 { _ = books.record(scrap("A", 5)) }
  expect books.molds["M"].pressed == 15
  expect books.record(worn_out("M", 1_000_000, id: "X")).replacement
    == replaced(:early_wear, 999_850, [("Aoba", 150)])
  expect books.record(worn_out("M", 1_000_000, id: "X")) fails Refusal.duplicate(:replace, "X")
}

test "each type has its own ids, and a duplicate comes ahead of any other reason" {
  id: Text = each("X", "")
  var books = ledger_of([
    mold("M", 1000),
    part("A", 100, ["M"]),
    ship("S", "A", 10),
    reject("S", 1, id: id),
    scrap("A", 1, id: id),
    worn_out("M", 1000, id: id),
    payment(id, "M", 0),
    mold(id, 1000),
    part(id, 1000, [id]),
    ship(id, id, 1000),
    discontinue("A"),
  ])
  expect books.record(reject("Unknown", 1, id: id)) fails Refusal.duplicate(:reject, id)
  for name in ["Unknown", "A", id] {
    expect books.record(scrap(name, max_quantity, id: id)) fails Refusal.duplicate(:scrap, id)
    expect books.record(worn_out(name, 1000, id: id)) fails Refusal.duplicate(:replace, id)
    expect books.record(payment(id, name, 1, "Kita")) fails Refusal.duplicate(:payment, id)
  }
}
