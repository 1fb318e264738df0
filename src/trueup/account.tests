// Takes the action in place, and returns the money that moved.
fn Account.act(edit self, action: Action, demand: Demand, unit: Unit = :sen) -> ignorable Amounts {
  step = @after(action, demand, unit)
  self = step.account
  step.amounts
}

fn opened(cost: Yen, forecast: Quantity, unit: Unit = :sen) -> Account {
  Account {}.after(:set_cost(cost), :ongoing(forecast), unit).account
}

// How `opened(1000, 100)` bills its first shipment.
const at_first = Billing { rate: 1000, refunds_before: 0 }

test "the cost is spread over the forecast, rounded up to the sen" {
  expect opened(1000, 100).surcharge() == 1000
  expect opened(1000, 300).surcharge() == 334
  expect opened(1, 1_000_000).surcharge() == 1
  expect opened(0, 100).surcharge() == 0
}

test "the shipment that passes the cost is refunded the excess, and the surcharge stops" {
  var account = opened(1000, 100)
  expect account.act(:ship(60), :ongoing(40)) == Amounts { surcharge: 600 }
  expect account.act(:ship(60), :ongoing(0)) == Amounts { surcharge: 600, refund: 200 }
  expect account.surcharge() == 0
  expect account.act(:ship(60), :ongoing(0)) == Amounts {}
  expect account.recovered() == 1000
}

test "fractions of a yen carry over to the next shipment" {
  var account = opened(40, 100)
  expect account.act(:ship(2), :ongoing(98)) == Amounts {}
  expect account.act(:ship(1), :ongoing(97)) == Amounts { surcharge: 1 }

  // The 20 sen that are waiting count as paid, so the same forecast gives the same rate.
  account.act(:respread, :ongoing(97))
  expect account.surcharge() == 40
  expect account.act(:ship(97), :ongoing(0)) == Amounts { surcharge: 39 }
}

test "a lower forecast raises the rate, and an empty one leaves it" {
  var account = opened(1000, 100)
  account.act(:ship(50), :ongoing(50))
  expect account.act(:respread, :ongoing(20)) == Amounts {}
  expect account.surcharge() == 2500
  expect account.act(:respread, :ongoing(0)) == Amounts {}
  expect account.surcharge() == 2500
}

test "with no forecast left, a rate that was lowered to what's owed becomes the last rate" {
  var account = opened(1000, 10)
  account.act(:ship(10), :ongoing(0))
  account.act(:set_cost(1003), :ongoing(0))
  expect account.surcharge() == 300
  account.act(:set_cost(2000), :ongoing(0))
  expect account.surcharge() == 300
}

test "with no forecast left, the sen that are waiting count as paid" {
  var account = opened(1000, 3)
  account.act(:ship(1), :ongoing(2))
  account.act(:set_cost(335), :ongoing(0))
  expect account.surcharge() == 33_500 - 33_334
}

test "with no forecast left, only a respread lowers a running surcharge" {
  var account = opened(1000, 100)
  account.act(:ship(50), :ongoing(50))
  account.act(:respread, :ongoing(1))
  account.act(:set_cost(1001), :ongoing(0))
  account.act(:ship(1), :ongoing(0))
  expect (account.owed(), account.surcharge()) == (1, 50_000)
  account.act(:reject(1, at_first), :ongoing(0))
  expect (account.owed(), account.surcharge()) == (11, 50_000)
  account.act(:respread, :ongoing(0))
  expect account.surcharge() == 1100
}

test "the rest is billed once when the mold is no longer used" {
  var account = opened(1000, 100)
  account.act(:ship(30), :ongoing(70))
  expect account.act(:respread, :no_longer_used) == Amounts { lump_sum: 700 }
  expect account.act(:respread, :no_longer_used) == Amounts {}
}

test "a cost that's lowered below what was collected brings a refund" {
  var account = opened(1000, 100)
  account.act(:ship(90), :ongoing(10))
  expect account.act(:set_cost(850), :ongoing(10)) == Amounts { refund: 50 }
}

test "a surcharge that's too large to hold is refused" {
  expect opened(9_999_999_999_999, 1)
    .after(:ship(each(2, 999_999_999_999_999)), :ongoing(0), :sen) fails TooLarge {}
}

test "rejects are credited at the rate that they were billed" {
  var account = opened(1000, 100)
  account.act(:ship(50), :ongoing(50))
  account.act(:respread, :ongoing(10))
  expect account.act(:reject(10, at_first), :ongoing(20)) == Amounts { reject_credit: 100 }
  expect account.owed() == 600
  expect account.surcharge() == 5000
}

test "a reject raises the rate if the forecast would otherwise fall short" {
  var account = opened(1000, 100)
  account.act(:ship(50), :ongoing(50))
  account.act(:respread, :ongoing(500))
  account.act(:reject(50, at_first), :ongoing(550))
  expect account.surcharge() == 182
}

test "rejects come out of a refunded excess before the surcharge starts again" {
  var account = opened(1000, 100)
  account.act(:ship(120), :ongoing(0))
  expect account.act(:reject(15, at_first), :ongoing(0))
    == Amounts { reject_credit: 150, already_refunded: 150 }
  expect account.surcharge() == 0
  expect account.act(:reject(15, at_first), :ongoing(10))
    == Amounts { reject_credit: 150, already_refunded: 50 }
  expect account.owed() == 100
  expect account.surcharge() == 1000
}

test "an old refund doesn't swallow the credit for a later shipment's rejects" {
  var account = opened(1000, 100)
  account.act(:ship(120), :ongoing(0))
  account.act(:set_cost(2000), :ongoing(100))
  billing = account.billing()
  account.act(:ship(100), :ongoing(0))
  expect account.act(:reject(5, billing), :ongoing(5)) == Amounts { reject_credit: 50 }
}

test "a customer never gets back more than they paid" {
  var account = opened(1000, 100)
  account.act(:ship(120), :ongoing(0))
  account.act(:set_cost(2000), :ongoing(100))
  expect account.act(:reject(120, at_first), :ongoing(220)).net() == -1000
}

test "a reject uses the oldest refund that it can, and leaves a later shipment its own" {
  var account = opened(1000, 100)
  account.act(:ship(120), :ongoing(0))
  account.act(:set_cost(2000), :ongoing(100))
  billing = account.billing()
  account.act(:ship(120), :ongoing(0))
  expect account.act(:reject(20, at_first), :ongoing(0)).net() == 0
  expect account.act(:reject(21, billing), :ongoing(1)).net() == -10
}

test "a yen that was refunded isn't credited to a later shipment that only added a fraction" {
  var account = opened(1, 2)
  first = account.billing()
  account.act(:ship(2), :ongoing(0))
  account.act(:set_cost(0), :ongoing(0))
  account.act(:set_cost(1), :ongoing(2))
  second = account.billing()
  expect account.act(:ship(1), :ongoing(1)) == Amounts {}
  expect account.act(:reject(1, first), :ongoing(2)) == Amounts {}
  expect account.act(:reject(1, second), :ongoing(3))
    == Amounts { reject_credit: 1, already_refunded: 1 }
}

test "a reject after the lump sum moves its credit to another lump sum" {
  var account = opened(1000, 100)
  account.act(:ship(30), :ongoing(70))
  account.act(:respread, :no_longer_used)
  expect account.act(:reject(10, at_first), :no_longer_used)
    == Amounts { reject_credit: 100, lump_sum: 100 }
}

test "in whole yen, a rate is rounded up, unless it's whole already" {
  expect opened(1000, 300, :yen).surcharge() == 400
  expect opened(1000, 100, :yen).surcharge() == 1000
  expect opened(1, 1_000_000, :yen).surcharge() == 100
  expect opened(1000, 0, :yen).surcharge() == 0
  expect opened(max_yen, 1, :yen).surcharge() == max_yen * 100
}

test "in whole yen, a reject raises the rate to a whole yen" {
  var account = opened(1000, 100, :yen)
  account.act(:ship(50), :ongoing(50), :yen)
  account.act(:respread, :ongoing(500), :yen)
  account.act(:reject(50, at_first), :ongoing(550), :yen)
  expect account.surcharge() == 200
}

test "in whole yen, one piece carries no more than is owed, even with sen waiting" {
  var account = opened(1000, 3)
  account.act(:ship(1), :ongoing(2))
  account.act(:set_cost(335), :ongoing(each(0, 1)), :yen)
  expect (account.owed(), account.surcharge()) == (2, 200)
}

test "in whole yen, a rate is rounded down if rounding up would pass the cap" {
  (most, rate) = each((450, 400), (400, 400), (399, 300), (334, 300), (250, 200), (99, 0))
  var account = opened(1000, 300, :yen)
  account.act(:set_cap(most), :ongoing(300), :yen)
  expect account.surcharge() == rate
}
