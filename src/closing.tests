import ./grants { Grant }
import ./money { Usd }

fn grant_of(award: Amount) -> Grant { Grant { name: "", award, terms: Terms { rate: 100_000 } } }

test "one expense usually closes a grant" {
  var account = Account(grant_of(100))
  expect plan(account) == :exact(90.91, 9.09)
  _ = account.pay("salary", 90.91)
  expect plan(account) == :closed
}

// At 10%, spending 100.04 costs 110.04, and spending 100.05 costs 110.06.
test "a cent that rounding skips goes to an exempt category that isn't forbidden" {
  grant = Grant { ..grant_of(110.05), exempt: ["alcohol", "equipment"], forbidden: ["alcohol"] }
  expect plan(Account(grant)) == :with_exempt(100.04, 10, "equipment", 0.01)
}

test "that cent goes to the first of several exempt categories" {
  grant = Grant { ..grant_of(110.05), exempt: ["equipment", "books", "tuition"] }
  expect plan(Account(grant)) == :with_exempt(100.04, 10, "equipment", 0.01)
}

test "with no exempt category, the sponsor has to waive that cent" {
  expect plan(Account(grant_of(110.05))) == :with_lower_cap(100.05, 10, 0.01)
  expect plan(Account(Grant { ..grant_of(110.05), terms: Terms { rate: 100_000, cap: 10 } }))
    == :exact(100.05, 10)
}

test "the largest award can be closed" {
  award: Amount = Usd.units(Int.max_value())
  terms = Terms { rate: 999_999, basis: :total }
  expect plan(Account(Grant { name: "", award, terms }))
    == :with_lower_cap(92_233_720_368.55, 92_233_628_134_827_389.52, 2_241.93)
}

test "following the plan leaves nothing" (grant: Grant, category: Category, spent: Amount) {
  var account = Account(grant)
  _ = account.pay(category, spent)

  // This name is longer than any that the grant lists, so it bears overhead.
  ordinary = Category((grant.exempt + grant.forbidden).map(name => Text(name)).join("") + "!")
  match plan(account) {
    :closed => {}
    :exact(expense, _) => expect account.pay(ordinary, expense).amount == expense
    :with_exempt(expense, _, exempt, rest) => {
      expect account.pay(ordinary, expense).amount == expense
      expect account.pay(exempt, rest).amount == rest
    }
    :with_lower_cap(expense, cap, _) => {
      paid = account.spent()
      account = Account(Grant { ..grant, terms: Terms { ..grant.terms, cap } })
      _ = account.pay(category, paid)
      expect account.pay(ordinary, expense).amount == expense
    }
  }

  expect account.balance() == 0
}
