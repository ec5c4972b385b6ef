// The lemmas behind the ledger's claims, and the terms that only its proofs use.
part of ledger

// Given an amount for each of the split's first shares, this adds up those that are for one grant.
spec fn part_for(id: Int, expense: Expense, amounts: [Amount]) -> Int {
  last = amounts.last() else return 0
  at = amounts.size - 1
  is_for_grant = at < expense.split.size and expense.split[at].grant == id
  part_for(id, expense, amounts[..at]) + if is_for_grant { last.units } else { 0 }
}

// How much of a grant's share is in pieces, once the first `count` excesses have been dealt with.
spec fn settled(
  id: Int,
  expense: Expense,
  amounts: [Amount],
  excesses: [Amount],
  count: Int,
) -> Int {
  part_for(id, expense, amounts)
    - part_for(id, expense, excesses)
    + part_for(id, expense, excesses.first_items(max(count, 0)))
}

proof fn shares_are_fair(expense: Expense, amounts: [Amount], pieces: [Piece]) {
  require amounts.size == expense.split.size
  require every at, share in expense.split {
    rounded_down(expense, share) <= amounts[at].units <= rounded_up(expense, share)
  }

  require every id: GrantId { share_of(id, pieces) == part_for(id, expense, amounts) }
  claim are_shared_as_agreed(expense, pieces)
}

// A grant whose own share has an excess has taken no other's.
spec fn none_crowded_out(expense: Expense, excesses: [Amount], pieces: [Piece]) -> Bool {
  excesses.size <= expense.split.size and every at, excess in excesses {
    excess == 0 or takes_no_excess(expense.split[at].grant, pieces)
  }
}

// Once a share's grant and its first `tried` backups can't pay, the next piece may go to the next
// backup. If there's none, it may go to the fallback, or be unfunded once that can't pay either.
proof fn next_in_turn(
  funding: Funding,
  earlier: [Entry],
  before: [Account],
  accounts: [Account],
  expense: Expense,
  pieces: [Piece],
  agreed: GrantId,
  tried: Int,
) {
  require are_accounts_of(before, funding.grants) and books_agree(before, earlier)
  require are_accounts_of(accounts, funding.grants)
    and are_posted(before, accounts, expense, pieces)
  require cannot_pay(accounts, agreed, expense) and takes_no_excess(agreed, pieces)
  require 0 <= tried <= funding.grants[agreed].backups.size
  require every id in funding.grants[agreed].backups[..tried] { cannot_pay(accounts, id, expense) }
  require are_in_turn(funding, earlier, expense, pieces)
  claim every piece: Piece {
    is_next = if funding.grants[agreed].backups.get(tried) is some(backup) {
      piece.payer == backup
    } else {
      piece.payer == funding.fallback
        or (piece.payer is none
          and funding.fallback is some(id)
          and cannot_pay(accounts, id, expense))
    }

    if piece.agreed == agreed and is_next {
      are_in_turn(funding, earlier, expense, pieces + [piece])
    }
  }

  prove every id: GrantId {
    if cannot_pay(accounts, id, expense) {
      has_run_out(funding.grants, earlier, expense, pieces, id)
    }
  }
}

proof fn one_more_entry(funding: Funding, entries: [Entry], entry: Entry) {
  require were_charged_in_turn(funding, entries)
  require are_in_turn(funding, entries, entry.expense, entry.pieces)
  claim were_charged_in_turn(funding, entries + [entry])
}

proof fn own_shares_are_in_turn(
  funding: Funding,
  earlier: [Entry],
  expense: Expense,
  pieces: [Piece],
) {
  require every piece in pieces { piece.payer == piece.agreed }
  claim are_in_turn(funding, earlier, expense, pieces)
}

// Charging another expense can't make room for a piece that was left unfunded, or to the fallback.
proof fn last_resorts_stay_so(
  funding: Funding,
  before: [Account],
  after: [Account],
  entries: [Entry],
  expense: Expense,
  pieces: [Piece],
) {
  require are_accounts_of(before, funding.grants) and are_accounts_of(after, funding.grants)
  require are_posted(before, after, expense, pieces)
  require every entry in entries {
    unfunded_is_last_resort(before, funding.fallback, entry.expense, entry.pieces)
  }

  require every entry in entries {
    fallback_takes_only_the_rest(before, entry.expense, entry.pieces)
  }

  claim every entry in entries {
    unfunded_is_last_resort(after, funding.fallback, entry.expense, entry.pieces)
  }

  claim every entry in entries {
    fallback_takes_only_the_rest(after, entry.expense, entry.pieces)
  }

  prove every id, account in after {
    every category: Category {
      if is_closed_to(before[id], category) { is_closed_to(account, category) }
    }
  } by {
    stays_closed(before[id], account)  // Posting pieces only adds to an account's spending.
  }
}

// Expenses at the end of the list change nothing about how the first ones are charged.
pub proof fn later_expenses_change_nothing(
  funding: Funding,
  first: [Expense],
  expenses: [Expense],
) {
  require first.is_prefix_of(expenses)
  require expenses.all(expense => can_charge(funding, expense))
  claim if charge_all(funding, expenses) returns in_full {
    if charge_all(funding, first) returns so_far { so_far.entries.is_prefix_of(in_full.entries) }
  }

  replay_only_adds(funding, first, expenses)
}

spec fn is_ready_for(before: Ledger, expense: Expense) -> Bool {
  are_accounts_of(before.accounts, before.funding.grants)
    and books_agree(before.accounts, before.entries)
    and can_charge(before.funding, expense)
}

// This and `opened` are only for claims to call. To a proof, they give none if they don't return.
fn charged(before: Ledger, expense: Expense) -> Ledger? {
  proved require is_ready_for(before, expense)

  var after = copy before
  pieces = charge(before.funding, edit after.accounts, expense, proof_only(before.entries))
  after.entries.push(Entry { expense, pieces })
  after
}

fn opened(funding: Funding) -> Ledger? {
  Ledger { funding, accounts: funding.grants.map(grant => Account(grant)), entries: [] }
}

// The books after these expenses, each charged with no knowledge of those that follow it.
spec fn replay(funding: Funding, expenses: [Expense]) -> Ledger? {
  last = expenses.last() else return opened(funding)
  before = try replay(funding, expenses[..expenses.size - 1])
  if is_ready_for(before, last) { charged(before, last) } else { none }
}

proof fn replay_only_adds(funding: Funding, first: [Expense], expenses: [Expense]) {
  require first.is_prefix_of(expenses)
  claim if replay(funding, first) is some(so_far) and replay(funding, expenses) is some(in_full) {
    so_far.entries.is_prefix_of(in_full.entries)
  }

  if first.size < expenses.size {
    replay_only_adds(funding, first, expenses[..expenses.size - 1])
  }
}
