// 10% overhead, with equipment exempt and alcohol forbidden.
fn account_of(award: Amount) -> Account {
  Account(Grant {
    name: "Sloan",
    award,
    terms: Terms { rate: 100_000 },
    exempt: ["equipment"],
    forbidden: ["alcohol"],
  })
}

test "a payment takes its overhead from the balance too" {
  var account = account_of(1100)
  expect account.pay("salary", 400) == Payment { amount: 400, overhead: 40 }
  expect account.balance() == 660 and account.largest_expense() == 600
}

test "an exempt category bears no overhead, and can use the whole balance" {
  var account = account_of(1100)
  expect account.pay("equipment", 2000) == Payment { amount: 1100, overhead: 0 }
  expect account.balance() == 0
}

test "a grant pays only the part that leaves room for its overhead" {
  var account = account_of(1100)
  expect account.pay("salary", 1050) == Payment { amount: 1000, overhead: 100 }
  expect account.pay("salary", 0.01) == Payment { amount: 0, overhead: 0 }
}

test "a forbidden category is refused, even if it's also exempt" {
  var account = Account(Grant { ..account_of(1100).grant, exempt: ["alcohol"] })
  expect account.pay("alcohol", 5) == Payment { amount: 0, overhead: 0 }
  expect account.balance() == 1100
}

test "many small payments bear the same overhead as one large one" {
  var account = account_of(1100)
  for _ in 0..100 { _ = account.pay("salary", 0.04) }
  expect account.overhead == 0.40
}

test "the largest exempt expense is paid in full, and one cent more isn't" {
  var account = account_of(1100)
  _ = account.pay("salary", 400)
  expect account.largest_exempt_expense() == 660
  expect account.pay("equipment", each(Amount(660), 660.01)).amount == 660
  expect account.largest_exempt_expense() == 0
}

test "there's no largest exempt expense if every exempt category is forbidden" {
  grant = account_of(1100).grant
  expect Account(Grant { ..grant, exempt: [] }).largest_exempt_expense() is none
  expect Account(Grant { ..grant, exempt: ["alcohol"] }).largest_exempt_expense() is none
  expect Account(Grant { ..grant, exempt: ["alcohol", "books"] }).largest_exempt_expense() == 1100
}
