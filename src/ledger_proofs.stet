// The lemmas behind the ledger's claims, and the terms that only its proofs use.
part of ledger

// Given an amount for each of the split's first shares, this adds up those that are for one grant.
spec fn part_for(id: Int, expense: Expense, amounts: [Amount]) -> Int {
  last = amounts.last() else return 0
  at = amounts.size - 1
  is_for_grant = at < expense.split.size and expense.split[at].grant == id
  part_for(id, expense, amounts[..at]) + if is_for_grant { last.units } else { 0 }
}

// How much of a grant's share is in pieces, once the first `count` excesses have been dealt with.
spec fn settled(
  id: Int,
  expense: Expense,
  amounts: [Amount],
  excesses: [Amount],
  count: Int,
) -> Int {
  part_for(id, expense, amounts)
    - part_for(id, expense, excesses)
    + part_for(id, expense, excesses.first_items(max(count, 0)))
}

proof fn shares_are_fair(expense: Expense, amounts: [Amount], pieces: [Piece]) {
  require amounts.size == expense.split.size
  require every at, share in expense.split {
    rounded_down(expense, share) <= amounts[at].units <= rounded_up(expense, share)
  }

  require every id: GrantId { share_of(id, pieces) == part_for(id, expense, amounts) }
  claim are_shared_as_agreed(expense, pieces)

  prove every id: GrantId {
    least_share(id, expense, expense.split)
      <= part_for(id, expense, amounts)
      <= greatest_share(id, expense, expense.split)
  } by {
    part_is_fair(id, expense, amounts)
  }
}

proof fn part_is_fair(id: Int, expense: Expense, amounts: [Amount]) {
  require amounts.size <= expense.split.size
  require every at, amount in amounts {
    rounded_down(expense, expense.split[at])
      <= amount.units
      <= rounded_up(expense, expense.split[at])
  }

  spec shares = expense.split[..amounts.size]
  claim least_share(id, expense, shares)
    <= part_for(id, expense, amounts)
    <= greatest_share(id, expense, shares)

  if amounts.size > 0 { part_is_fair(id, expense, amounts[..amounts.size - 1]) }
}
