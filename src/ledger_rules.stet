// The terms that the ledger's claims use. None of this runs, and all amounts are in cents.
part of ledger

spec fn total(pieces: [Piece]) -> Int { pieces.sum(piece => piece.amount.units) }

spec fn spent_by(id: Int, pieces: [Piece]) -> Int {
  pieces.sum(piece => if piece.payer == id { piece.amount.units } else { 0 })
}

spec fn exempt_spent_by(id: Int, grant: Grant, expense: Expense, pieces: [Piece]) -> Int {
  if grant.exempt.has(expense.category) { spent_by(id, pieces) } else { 0 }
}

spec fn overhead_of(id: Int, pieces: [Piece]) -> Int {
  pieces.sum(piece => if piece.payer == id { piece.overhead.units } else { 0 })
}

spec fn are_accounts_of(accounts: [Account], grants: [Grant]) -> Bool {
  accounts.size == grants.size and every id, account in accounts { account.grant == grants[id] }
}

spec fn is_outside_period(grant: Grant, expense: Expense) -> Bool {
  date = expense.date else return false
  not ((grant.period.start else date) <= date <= (grant.period.end else date))
}

// A forbidden category is never charged, and nor is a date outside the payer's period. A payer is
// in the split, or is a backup of one that is, or is the fallback.
spec fn are_permitted(funding: Funding, expense: Expense, pieces: [Piece]) -> Bool {
  grants = funding.grants
  every piece in pieces {
    if piece.payer is some(payer) {
      payer < grants.size
        and piece.agreed < grants.size
        and not grants[payer].forbidden.has(expense.category)
        and not is_outside_period(grants[payer], expense)
        and (any share in expense.split { share.grant == piece.agreed })
        and (payer == piece.agreed
          or grants[piece.agreed].backups.has(payer)
          or payer == funding.fallback)
    }
  }
}

// No overhead is shown on a piece that's unfunded, or in a category that its payer exempts.
spec fn have_no_undue_overhead(grants: [Grant], expense: Expense, pieces: [Piece]) -> Bool {
  every piece in pieces {
    piece.overhead == 0
      or (piece.payer is some(payer)
        and payer < grants.size
        and not grants[payer].exempt.has(expense.category))
  }
}

// All the pieces that come from a grant's share, whoever pays them.
spec fn share_of(id: Int, pieces: [Piece]) -> Int {
  pieces.sum(piece => if piece.agreed == id { piece.amount.units } else { 0 })
}

spec fn rounded_down(expense: Expense, share: Share) -> Int {
  expense.amount.units * share.portion / whole
}

spec fn rounded_up(expense: Expense, share: Share) -> Int {
  (expense.amount.units * share.portion + whole - 1) / whole
}

// Each of these sums has at most one share in it, since a split that names a grant twice is refused
// when it's read.
spec fn least_share(id: Int, expense: Expense, shares: [Share]) -> Int {
  shares.sum(share => if share.grant == id { rounded_down(expense, share) } else { 0 })
}

spec fn greatest_share(id: Int, expense: Expense, shares: [Share]) -> Int {
  shares.sum(share => if share.grant == id { rounded_up(expense, share) } else { 0 })
}

// A grant's share is its percentage of the expense, rounded down or up to a cent. So it's exact if
// that's a whole number of cents, and nothing if the grant has 0% or isn't in the split.
spec fn are_shared_as_agreed(expense: Expense, pieces: [Piece]) -> Bool {
  opaque
  every id: GrantId {
    least_share(id, expense, expense.split)
      <= share_of(id, pieces)
      <= greatest_share(id, expense, expense.split)
  }
}

// Each account holds exactly what the entries charge to it, and its base leaves out just the
// exempt categories.
spec fn books_agree(accounts: [Account], entries: [Entry]) -> Bool {
  every id, account in accounts {
    account.base.units + account.exempt.units == entries.sum(entry => spent_by(id, entry.pieces))
      and account.overhead.units == entries.sum(entry => overhead_of(id, entry.pieces))
      and account.exempt.units
        == entries.sum(entry => exempt_spent_by(id, account.grant, entry.expense, entry.pieces))
  }
}

// Whether a grant is unable to pay one more cent of an expense, after the earlier entries and these
// pieces. It's worked out from the pieces alone, so it doesn't depend on the accounts.
spec fn has_run_out(
  grants: [Grant],
  earlier: [Entry],
  expense: Expense,
  pieces: [Piece],
  id: Int,
) -> Bool {
  grant = grants.get(id) else return false
  more = spent_by(id, pieces) + 1
  spent = earlier.sum(entry => spent_by(id, entry.pieces)) + more
  exempt = earlier.sum(entry => exempt_spent_by(id, grant, entry.expense, entry.pieces))
    + if grant.exempt.has(expense.category) { more } else { 0 }
  grant.forbidden.has(expense.category)
    or is_outside_period(grant, expense)
    or spent + cents_due(grant.terms, spent - exempt) > grant.award.units
}

spec fn takes_no_excess(id: Int, pieces: [Piece]) -> Bool {
  every piece in pieces { piece.payer != id or piece.agreed == id }
}

// Whether a piece of the share of `agreed` may go to `payer` next. It leaves its own grant only if
// that has run out, and not by paying for another's excess. It passes over a backup only if that
// has run out too. The fallback's piece has passed over them all, and an unfunded one has passed
// over the fallback as well.
spec fn is_turn_of(
  funding: Funding,
  earlier: [Entry],
  expense: Expense,
  pieces: [Piece],
  agreed: Int,
  payer: GrantId?,
) -> Bool {
  if payer == agreed { return true }
  grants = funding.grants
  grant = grants.get(agreed) else return false
  backups = grant.backups
  turn = backups.find_where(backup => payer == backup) else backups.size
  has_run_out(grants, earlier, expense, pieces, agreed)
    and takes_no_excess(agreed, pieces)
    and (every id in backups[..turn] { has_run_out(grants, earlier, expense, pieces, id) })
    and if payer is none and funding.fallback is some(id) {
      has_run_out(grants, earlier, expense, pieces, id)
    }
}

// Each piece is judged by what came before it, since a later one could use up a grant that was
// wrongly passed over.
spec fn are_in_turn(funding: Funding, earlier: [Entry], expense: Expense, pieces: [Piece]) -> Bool {
  opaque
  every at, piece in pieces {
    is_turn_of(funding, earlier, expense, pieces[..at], piece.agreed, piece.payer)
  }
}

spec fn were_charged_in_turn(funding: Funding, entries: [Entry]) -> Bool {
  every at, entry in entries {
    are_in_turn(funding, entries[..at], entry.expense, entry.pieces)
  }
}

spec fn cannot_pay(accounts: [Account], id: GrantId, expense: Expense) -> Bool {
  id < accounts.size
    and (is_closed_to(accounts[id], expense.category)
      or is_outside_period(accounts[id].grant, expense))
}

// Neither the grant whose share it is nor any of its backups can pay a cent more.
spec fn is_stranded(accounts: [Account], agreed: GrantId, expense: Expense) -> Bool {
  cannot_pay(accounts, agreed, expense)
    and every id in accounts[agreed].grant.backups { cannot_pay(accounts, id, expense) }
}

// A piece is unfunded only if its share is stranded, and the fallback can't pay a cent more either.
spec fn unfunded_is_last_resort(
  accounts: [Account],
  fallback: GrantId?,
  expense: Expense,
  pieces: [Piece],
) -> Bool {
  every piece in pieces {
    if piece.payer is none {
      is_stranded(accounts, piece.agreed, expense)
        and if fallback is some(id) { cannot_pay(accounts, id, expense) }
    }
  }
}

// A grant that neither has the share nor is listed as its backup pays only if it's stranded.
spec fn fallback_takes_only_the_rest(
  accounts: [Account],
  expense: Expense,
  pieces: [Piece],
) -> Bool {
  every piece in pieces {
    if piece.payer is some(payer) and payer != piece.agreed {
      piece.agreed < accounts.size
        and (accounts[piece.agreed].grant.backups.has(payer)
          or is_stranded(accounts, piece.agreed, expense))
    }
  }
}
