// Charges expenses to grants by their agreed splits, and moves any excess to backup grants, and
// then to the fallback.
part ledger_rules, ledger_proofs

must only panic explicitly

import decimal
import ./dates { Date }
import ./grants { Account, Category, Funding, Grant, GrantId, Payment, is_closed_to, stays_closed }
import ./money { Amount, Portion, whole }
import ./overhead { cents_due }

pub data Share { grant: GrantId, portion: Portion }
pub type Split = List<Share> where it.sum(share => share.portion) == whole

pub data Expense {
  description: Text,
  category: Category,
  amount: Amount,
  split: Split,
  date: Date? = none,  // none if the run has no dates
}

// A part of an expense.
pub data Piece {
  agreed: GrantId,  // the grant whose share it comes from
  payer: GrantId?,  // none if it's unfunded
  amount: Amount,
  overhead: Amount = 0,
}

// Whether it was paid by the fallback as such, and not as the share's own grant or a listed backup.
pub fn Piece.is_fallback(self, accounts: [Account]) -> Bool {
  require @agreed < accounts.size

  payer = @payer else return false
  payer != @agreed and not accounts[@agreed].grant.backups.has(payer)
}

pub data Entry { expense: Expense, pieces: List<Piece> }

pub data Ledger { funding: Funding, accounts: List<Account>, entries: List<Entry> }

// Whether an expense goes with these grants: its split is among them, and it has a date if they do.
pub fn can_charge(funding: Funding, expense: Expense) -> Bool {
  expense.split.all(share => share.grant < funding.grants.size)
    and (expense.date is not none or not funding.has_dates)
}

// Charges the expenses in the order given, starting from each grant's full award.
pub fn charge_all(funding: Funding, expenses: [Expense]) -> Ledger {
  require expenses.all(expense => can_charge(funding, expense))
  claim terminates
  claim never panics except [decimal.split_by_weights]
  claim are_accounts_of(result.accounts, funding.grants) and result.funding == funding
  claim result.entries.size == expenses.size
  claim every at, entry in result.entries { entry.expense == expenses[at] }
  claim every entry in result.entries { total(entry.pieces) == entry.expense.amount.units }

  // No grant pays for a forbidden category, or for an expense that's dated outside its period.
  claim every entry in result.entries { are_permitted(funding, entry.expense, entry.pieces) }

  claim every entry in result.entries { are_shared_as_agreed(entry.expense, entry.pieces) }
  claim every entry in result.entries {
    have_no_undue_overhead(funding.grants, entry.expense, entry.pieces)
  }

  claim books_agree(result.accounts, result.entries)
  claim were_charged_in_turn(funding, result.entries)

  // An expense's pieces depend only on the expenses before it.
  claim replay(funding, expenses) == result

  // The report never shows a piece as unfunded beside a balance that could pay a cent of it.
  claim every entry in result.entries {
    unfunded_is_last_resort(result.accounts, funding.fallback, entry.expense, entry.pieces)
  }

  // Nor does it show the fallback paying what the share's grant or a backup has the money for.
  claim every entry in result.entries {
    fallback_takes_only_the_rest(result.accounts, entry.expense, entry.pieces)
  }

  var ledger = Ledger(funding)
  for at, expense in expenses {
    invariant replay(funding, expenses[..at]) == ledger and ledger.funding == funding
    invariant books_are_sound(funding, ledger.accounts, ledger.entries)

    spec before = ledger
    entry = ledger.charge(expense)
    proof one_more_entry(before, ledger, entry)
    ledger.entries.push(entry)
  }

  ledger
}

fn Ledger.new(take funding: Funding) -> Ledger {
  Ledger { accounts: funding.grants.map(grant => Account(grant)), entries: [], funding }
}

// Charges an expense to the accounts, and returns the entry for it.
fn Ledger.charge(edit self, expense: Expense) -> Entry {
  proved require is_ready_for(self, expense)
  claim result.expense == expense and follows_the_rules(self, result)
  claim total(result.pieces) == expense.amount.units
  claim are_shared_as_agreed(expense, result.pieces)

  shares = expense.shares()
  var entry = Entry { expense, pieces: [] }
  excesses = @pay_own_shares(edit entry, shares)
  for at, excess in excesses {
    invariant follows_the_rules(self, entry) and add_up_to(shares, entry.pieces, excesses[at..])
    invariant every other in excesses { is_exhausted(self, entry, other.agreed) }

    @move_excess(edit entry, excess)
  }

  entry
}

// Returns each share as a piece that nobody has paid yet. Odd cents go to the shares that lost the
// most by rounding.
fn Expense.shares(self) -> List<Piece> {
  claim total(result) == @amount.units and are_shared_as_agreed(self, result)
  claim every share in result { is_owed(self, share) }

  amounts = @amount.split_by_weights(@split.map(share => share.portion)) else never
  List.filled_by(@split.size, at => Piece {
    agreed: @split[at].grant,
    payer: none,
    amount: amounts[at],
  })
}

// Every grant pays its own share first, so that another's excess can't crowd it out. Returns what
// they leave.
fn Ledger.pay_own_shares(edit self, edit entry: Entry, shares: [Piece]) -> List<Piece> {
  proved require is_ready_for(self, entry.expense) and entry.pieces.is_empty()
  proved require every share in shares { is_owed(entry.expense, share) }
  claim follows_the_rules(self, entry) and add_up_to(shares, entry.pieces, result)
  claim every excess in result {
    is_owed(entry.expense, excess) and is_exhausted(self, entry, excess.agreed)
  }

  var excesses = List<Piece>()
  for at, share in shares {
    invariant follows_the_rules(self, entry) and add_up_to(shares[..at], entry.pieces, excesses)
    invariant every piece in entry.pieces { piece.payer == piece.agreed }
    invariant every excess in excesses {
      is_owed(entry.expense, excess) and is_exhausted(self, entry, excess.agreed)
    }

    excess = @offer(edit entry, share, share.agreed)
    if excess.amount > 0 { excesses.push(excess) }
  }

  excesses
}

// Offers an excess to its grant's backups in turn, and then to the fallback. What they leave is
// unfunded.
fn Ledger.move_excess(edit self, edit entry: Entry, excess: Piece) {
  proved require follows_the_rules(self, entry)
  proved require is_owed(entry.expense, excess) and is_exhausted(self, entry, excess.agreed)
  claim follows_the_rules(self, entry) and makes_no_room(old self, old entry, self, entry)
  claim add_up_to(old entry.pieces + [excess], entry.pieces, [])

  var rest = excess
  backups = @funding.grants[excess.agreed].backups
  for tried, backup in backups {
    invariant follows_the_rules(self, entry) and makes_no_room(old self, old entry, self, entry)
    invariant add_up_to(old entry.pieces + [excess], entry.pieces, [rest])
    invariant is_owed(entry.expense, rest) and rest.agreed == excess.agreed
    invariant rest.amount == 0
      or every id in backups[..tried] { cannot_pay(@accounts, id, entry.expense) }

    rest = @offer(edit entry, rest, backup)
  }

  if @funding.fallback is some(fallback) { rest = @offer(edit entry, rest, fallback) }
  if rest.amount > 0 {
    proof next_in_turn(self, entry, rest.agreed, none)
    entry.pieces.push(rest)
  }
}

// Has `payer` pay what it can of a piece that's owed, and returns the rest of it.
fn Ledger.offer(edit self, edit entry: Entry, owed: Piece, payer: GrantId) -> Piece {
  proved require follows_the_rules(self, entry) and is_owed(entry.expense, owed)
  proved require payer < @accounts.size
  proved require owed.amount == 0 or is_next(self, entry, owed.agreed, payer)
  claim follows_the_rules(self, entry) and makes_no_room(old self, old entry, self, entry)
  claim add_up_to(old entry.pieces + [owed], entry.pieces, [result])
  claim result.amount == 0 or cannot_pay(@accounts, payer, entry.expense)

  if owed.amount == 0 { return owed }
  if @accounts[payer].grant.phase_on(entry.expense.date) is not :running { return owed }

  proof next_in_turn(self, entry, owed.agreed, payer)
  Payment { amount, overhead } = @accounts[payer].pay(entry.expense.category, owed.amount)
  if amount > 0 {
    entry.pieces.push(Piece { agreed: owed.agreed, payer, amount, overhead })
  }

  Piece { ..owed, amount: owed.amount - amount }
}
