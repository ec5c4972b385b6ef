// The lemmas behind the ledger's claims, and the terms that only its proofs use.
part of ledger

// What holds of the books between one expense and the next.
spec fn books_are_sound(funding: Funding, accounts: [Account], entries: [Entry]) -> Bool {
  are_accounts_of(accounts, funding.grants)
    and books_agree(accounts, entries)
    and were_charged_in_turn(funding, entries)
    and every entry in entries {
      unfunded_is_last_resort(accounts, funding.fallback, entry.expense, entry.pieces)
        and fallback_takes_only_the_rest(accounts, entry.expense, entry.pieces)
    }
}

spec fn is_ready_for(before: Ledger, expense: Expense) -> Bool {
  are_accounts_of(before.accounts, before.funding.grants)
    and books_agree(before.accounts, before.entries)
    and can_charge(before.funding, expense)
}

// Each account holds exactly what the earlier entries charge to it, and the pieces so far of the
// entry that's being made.
spec fn are_posted(accounts: [Account], earlier: [Entry], entry: Entry) -> Bool {
  every id, account in accounts {
    account.base.units + account.exempt.units
        == earlier.sum(past => spent_by(id, past.pieces)) + spent_by(id, entry.pieces)
      and account.overhead.units
        == earlier.sum(past => overhead_of(id, past.pieces)) + overhead_of(id, entry.pieces)
      and account.exempt.units
        == earlier.sum(past => exempt_spent_by(id, account.grant, past.expense, past.pieces))
          + exempt_spent_by(id, account.grant, entry.expense, entry.pieces)
  }
}

// What holds at every step of charging an expense.
spec fn follows_the_rules(ledger: Ledger, entry: Entry) -> Bool {
  Ledger { funding, accounts, entries } = ledger
  Entry { expense, pieces } = entry
  can_charge(funding, expense)
    and are_accounts_of(accounts, funding.grants)
    and are_posted(accounts, entries, entry)
    and are_permitted(funding, expense, pieces)
    and have_no_undue_overhead(funding.grants, expense, pieces)
    and are_in_turn(funding, entries, expense, pieces)
    and unfunded_is_last_resort(accounts, funding.fallback, expense, pieces)
    and fallback_takes_only_the_rest(accounts, expense, pieces)
}

// A part of one of the expense's shares that nobody has paid.
spec fn is_owed(expense: Expense, piece: Piece) -> Bool {
  piece.payer is none
    and piece.overhead == 0
    and any share in expense.split { share.grant == piece.agreed }
}

// The pieces and what's still owed come to `shares`, in all and for each grant's share.
spec fn add_up_to(shares: [Piece], pieces: [Piece], owed: [Piece]) -> Bool {
  total(pieces) + total(owed) == total(shares) and every id: GrantId {
    share_of(id, pieces) + share_of(id, owed) == share_of(id, shares)
  }
}

// A grant can't pay a cent more of the expense, and not because it took another's excess.
spec fn is_exhausted(ledger: Ledger, entry: Entry, id: GrantId) -> Bool {
  cannot_pay(ledger.accounts, id, entry.expense) and takes_no_excess(id, entry.pieces)
}

// A grant that couldn't pay before still can't, and has taken nothing since.
spec fn makes_no_room(before: Ledger, was: Entry, after: Ledger, entry: Entry) -> Bool {
  every id: GrantId {
    (if cannot_pay(before.accounts, id, was.expense) {
      cannot_pay(after.accounts, id, entry.expense)
    }) and if is_exhausted(before, was, id) { is_exhausted(after, entry, id) }
  }
}

// Whether the accounts show that the share of `agreed` may go to `payer` now. After its own grant
// come the backups, then the fallback, and last of all nobody.
spec fn is_next(ledger: Ledger, entry: Entry, agreed: GrantId, payer: GrantId?) -> Bool {
  if payer == agreed { return true }
  grant = ledger.funding.grants.get(agreed) else return false
  turn = grant.backups.find_where(backup => payer == backup) else grant.backups.size
  fallback = ledger.funding.fallback
  is_exhausted(ledger, entry, agreed)
    and (every id in grant.backups[..turn] { cannot_pay(ledger.accounts, id, entry.expense) })
    and (turn < grant.backups.size
      or payer == fallback
      or (payer is none
        and fallback is some(id)
        and cannot_pay(ledger.accounts, id, entry.expense)))
}

// The accounts agree with the pieces, so whoever is next by the one is in turn by the other.
proof fn next_in_turn(ledger: Ledger, entry: Entry, agreed: GrantId, payer: GrantId?) {
  require follows_the_rules(ledger, entry) and is_next(ledger, entry, agreed, payer)
  claim every piece: Piece {
    if piece.agreed == agreed and piece.payer == payer {
      are_in_turn(ledger.funding, ledger.entries, entry.expense, entry.pieces + [piece])
    }
  }

  prove every id: GrantId {
    if cannot_pay(ledger.accounts, id, entry.expense) {
      has_run_out(ledger.funding.grants, ledger.entries, entry.expense, entry.pieces, id)
    }
  }
}

// Charging another expense can't make room for a piece that was left unfunded, or to the fallback.
proof fn one_more_entry(before: Ledger, after: Ledger, entry: Entry) {
  require books_are_sound(before.funding, before.accounts, before.entries)
  require after.funding == before.funding and after.entries == before.entries
  require follows_the_rules(after, entry)
  claim books_are_sound(after.funding, after.accounts, after.entries + [entry])

  prove every id, account in after.accounts {
    every category: Category {
      if is_closed_to(before.accounts[id], category) { is_closed_to(account, category) }
    }
  } by {
    stays_closed(before.accounts[id], account)  // An entry only adds to an account's spending.
  }
}

// Expenses at the end of the list change nothing about how the first ones are charged.
pub proof fn later_expenses_change_nothing(
  funding: Funding,
  first: [Expense],
  expenses: [Expense],
) {
  require first.is_prefix_of(expenses)
  require expenses.all(expense => can_charge(funding, expense))
  claim if charge_all(funding, expenses) returns in_full {
    if charge_all(funding, first) returns so_far { so_far.entries.is_prefix_of(in_full.entries) }
  }

  replay_only_adds(funding, first, expenses)
}

// This and `opened` are only for claims to call. To a proof, they give none if they don't return.
fn charged(before: Ledger, expense: Expense) -> Ledger? {
  proved require is_ready_for(before, expense)

  var after = copy before
  entry = after.charge(expense)
  after.entries.push(entry)
  after
}

fn opened(funding: Funding) -> Ledger? { Ledger(funding) }

// The books after these expenses, each charged with no knowledge of those that follow it.
spec fn replay(funding: Funding, expenses: [Expense]) -> Ledger? {
  last = expenses.last() else return opened(funding)
  before = try replay(funding, expenses[..expenses.size - 1])
  if is_ready_for(before, last) { charged(before, last) } else { none }
}

proof fn replay_only_adds(funding: Funding, first: [Expense], expenses: [Expense]) {
  require first.is_prefix_of(expenses)
  claim if replay(funding, first) is some(so_far) and replay(funding, expenses) is some(in_full) {
    so_far.entries.is_prefix_of(in_full.entries)
  }

  if first.size < expenses.size {
    replay_only_adds(funding, first, expenses[..expenses.size - 1])
  }
}
