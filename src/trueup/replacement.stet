// Decides who pays when a mold has to be replaced.
import ./units { Quantity, RatedLife, Yen }

pub table Reason     | explanation: Str {
  full_life          | "it gave its rated life"
  early_wear         | "it wore out early"
  should_have_lasted | "it wore out early, and was rated to outlast the forecast"
}

pub data Decision { reason: Reason, maker_pays: Yen, customers_pay: Yen }

// How many more pieces the old mold was rated to make.
fn shortfall_of(rated_life: RatedLife, pressed: Quantity) -> Quantity {
  max(rated_life - pressed, 0)
}

// How many of the `remaining` pieces the old mold should have made, and so the maker still owes.
pub fn work_owed(rated_life: RatedLife, pressed: Quantity, remaining: Quantity) -> Quantity {
  min(shortfall_of(rated_life, pressed), remaining)
}

expect work_owed(100, 60, 25) == 25
expect work_owed(100, 60, each(40, 5000)) == 40
expect work_owed(100, each(100, 130), 50) == 0

// `cost` is the new mold's. The old one made `pressed` pieces, and `remaining` more are forecast.
pub fn decide(
  cost: Yen,
  rated_life: RatedLife,
  pressed: Quantity,
  remaining: Quantity,
) -> Decision {
  claim result.maker_pays + result.customers_pay == cost

  // Customers pay for no life that they didn't get, or for a mold that they shouldn't have needed.
  claim result.customers_pay * rated_life <= cost * pressed
  claim if pressed < rated_life and pressed + remaining <= rated_life { result.customers_pay == 0 }

  // Otherwise the maker pays for the shortfall's part of the work left, rounded up to the yen.
  claim if pressed >= rated_life { result.maker_pays == 0 }
  claim if pressed < rated_life < pressed + remaining {
    work = min(remaining, rated_life)
    (result.maker_pays - 1) * work < cost * (rated_life - pressed) <= result.maker_pays * work
  }

  claim (result.reason is :full_life) == (pressed >= rated_life)
  claim (result.reason is :early_wear) == (pressed < rated_life < pressed + remaining)

  shortfall = shortfall_of(rated_life, pressed)
  if shortfall == 0 {
    return Decision { reason: :full_life, maker_pays: 0, customers_pay: cost }
  }

  if remaining <= shortfall {
    return Decision { reason: :should_have_lasted, maker_pays: cost, customers_pay: 0 }
  }

  work_left = min(remaining, rated_life)
  customers_pay = cost.mul_div(work_left - shortfall, work_left, :floor) else never
  Decision { reason: :early_wear, maker_pays: cost - customers_pay, customers_pay }
}

expect decide(900, 100, each(100, 130), each(0, 50))
  == Decision { reason: :full_life, maker_pays: 0, customers_pay: 900 }

expect decide(900, 100, 60, 40)
  == Decision { reason: :should_have_lasted, maker_pays: 900, customers_pay: 0 }

expect decide(900, 100, 60, 41)
  == Decision { reason: :early_wear, maker_pays: 879, customers_pay: 21 }

expect decide(900, 100, 0, 101)
  == Decision { reason: :early_wear, maker_pays: 900, customers_pay: 0 }

expect decide(900, 100, 60, each(100, 101, 5000))
  == Decision { reason: :early_wear, maker_pays: 360, customers_pay: 540 }

expect decide(1000, 3, 2, 9)
  == Decision { reason: :early_wear, maker_pays: 334, customers_pay: 666 }
