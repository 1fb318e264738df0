import ./helpers { cap, discontinue, forecast, ledger_of, mold, part, reject, ship }

test "an account's line adds up to its cost" {
  books = ledger_of([mold("M", 1000), part("A", 100, ["M"]), ship("S", "A", 120), reject("S", 5)])
  expect of(books) == Statement {
    accounts: [
      AccountLine {
        mold: "M",
        customer: "Aoba",
        status: :recovered,
        cost: 1000,
        surcharges: 1150,
        lump_sums: 0,
        payments: 0,
        true_ups: 0,
        refunds: 150,
        owed: 0,
        surcharge_each: 0,
        cap: none,
        expected_true_up: 0,
      },
    ],
    molds: [MoldLine { mold: "M", rated_life: 1000, pressed: 120, maker_paid: 0 }],
    parts: [PartLine { part: "A", customer: "Aoba", forecast: 100, good: 115, unit_price: 100 }],
  }
}

test "a balance that no forecast will recover is pointed out" {
  books = ledger_of([
    mold("Busy", 1000),
    mold("Unused", 1000),
    mold("Idle", 1000),
    mold("Dropped", 1000),
    part("A", 100, ["Busy"]),
    part("B", 100, ["Idle"]),
    part("C", 100, ["Dropped"]),
    forecast("B", 0),
    discontinue("C"),
  ])
  expect of(books).accounts.map(line => line.status)
    == [:recovering, :needs_forecast, :needs_forecast, :recovered]
}

test "a true-up is expected only on a capped account that an active part uses" {
  books = ledger_of([
    mold("Busy", 1000),
    mold("Idle", 1000),
    mold("Uncapped", 1000),
    mold("Unused", 1000),
    mold("Dropped", 1000),
    part("A", 100, ["Busy"]),
    part("B", 0, ["Idle", "Uncapped"]),
    part("C", 100, ["Dropped"]),
    cap("Busy", 4),
    cap("Idle", 4),
    cap("Unused", 4),
    cap("Dropped", 4),
    discontinue("C"),
  ])
  expect of(books).accounts.map(line => line.expected_true_up) == [600, 1000, 0, 0, 0]
}
