// Charges expenses to grants by their agreed splits, and moves any excess to backup grants, and
// then to the fallback.
part ledger_rules, ledger_proofs

must only panic explicitly

import decimal
import ./dates { Date }
import ./grants { Account, Category, Funding, Grant, GrantId, Payment, is_closed_to, stays_closed }
import ./money { Amount, Portion, whole }
import ./overhead { cents_due }

pub data Share { grant: GrantId, portion: Portion }
pub type Split = List<Share> where it.sum(share => share.portion) == whole

pub data Expense {
  description: Text,
  category: Category,
  amount: Amount,
  split: Split,
  date: Date? = none,  // none if the run has no dates
}

// A part of an expense.
pub data Piece {
  agreed: GrantId,  // the grant whose share it comes from
  payer: GrantId?,  // none if it's unfunded
  amount: Amount,
  overhead: Amount = 0,
}

// Whether it was paid by the fallback as such, and not as the share's own grant or a listed backup.
pub fn Piece.is_fallback(self, accounts: [Account]) -> Bool {
  require @agreed < accounts.size

  payer = @payer else return false
  payer != @agreed and not accounts[@agreed].grant.backups.has(payer)
}

pub data Entry { expense: Expense, pieces: List<Piece> }

pub data Ledger { funding: Funding, accounts: List<Account>, entries: List<Entry> }

// Whether an expense goes with these grants: its split is among them, and it has a date if they do.
pub fn can_charge(funding: Funding, expense: Expense) -> Bool {
  expense.split.all(share => share.grant < funding.grants.size)
    and (expense.date is not none or not funding.has_dates)
}

// Charges the expenses in the order given, starting from each grant's full award.
pub fn charge_all(funding: Funding, expenses: [Expense]) -> Ledger {
  require expenses.all(expense => can_charge(funding, expense))
  claim terminates
  claim never panics except [decimal.split_by_weights]
  claim are_accounts_of(result.accounts, funding.grants) and result.funding == funding
  claim result.entries.size == expenses.size
  claim every at, entry in result.entries { entry.expense == expenses[at] }
  claim every entry in result.entries { total(entry.pieces) == entry.expense.amount.units }
  claim every entry in result.entries { are_permitted(funding, entry.expense, entry.pieces) }

  claim every entry in result.entries { are_shared_as_agreed(entry.expense, entry.pieces) }
  claim every entry in result.entries {
    have_no_undue_overhead(funding.grants, entry.expense, entry.pieces)
  }

  // No grant pays any of an expense that's dated outside its period.
  claim every entry in result.entries {
    every piece in entry.pieces {
      if piece.payer is some(payer) { not is_outside_period(funding.grants[payer], entry.expense) }
    }
  }

  claim books_agree(result.accounts, result.entries)
  claim were_charged_in_turn(funding, result.entries)

  // An expense's pieces depend only on the expenses before it.
  claim replay(funding, expenses) == result

  // The report never shows a piece as unfunded beside a balance that could pay a cent of it.
  claim every entry in result.entries {
    unfunded_is_last_resort(result.accounts, funding.fallback, entry.expense, entry.pieces)
  }

  // Nor does it show the fallback paying what the share's grant or a backup has the money for.
  claim every entry in result.entries {
    fallback_takes_only_the_rest(result.accounts, entry.expense, entry.pieces)
  }

  var accounts = funding.grants.map(grant => Account(grant)), entries = List<Entry>()
  for at, expense in expenses {
    invariant replay(funding, expenses[..at]) == Ledger { funding, accounts, entries }
    invariant are_accounts_of(accounts, funding.grants) and books_agree(accounts, entries)
    invariant were_charged_in_turn(funding, entries)
    invariant every entry in entries {
      unfunded_is_last_resort(accounts, funding.fallback, entry.expense, entry.pieces)
        and fallback_takes_only_the_rest(accounts, entry.expense, entry.pieces)
    }

    spec before = accounts
    pieces = charge(funding, edit accounts, expense, proof_only(entries))
    proof last_resorts_stay_so(funding, before, accounts, entries, expense, pieces)
    proof one_more_entry(funding, entries, Entry { expense, pieces })
    entries.push(Entry { expense, pieces })
  }

  Ledger { funding, accounts, entries }
}

// Returns the amount of each share. Odd cents go to the shares that lost the most by rounding.
fn Expense.share_amounts(self) -> List<Amount> {
  claim result.size == @split.size
  claim result.sum(amount => amount.units) == @amount.units
  claim every at, share in @split {
    rounded_down(self, share) <= result[at].units <= rounded_up(self, share)
  }

  amounts = @amount.split_by_weights(@split.map(share => share.portion)) else never
  amounts.map(amount => Amount(amount))
}

fn charge(
  funding: Funding,
  edit accounts: [Account],
  expense: Expense,
  earlier: ProofOnly<List<Entry>>,
) -> List<Piece> {
  proved require are_accounts_of(accounts, funding.grants) and books_agree(accounts, earlier)
  proved require can_charge(funding, expense)
  claim are_in_turn(funding, earlier, expense, result)
  claim total(result) == expense.amount.units
  claim are_shared_as_agreed(expense, result)
  claim follow_the_rules(funding, old accounts, accounts, expense, result)

  var pieces = List<Piece>(), excesses = List<Amount>()

  // Every grant pays its own share first, so that another's excess can't crowd it out.
  amounts = expense.share_amounts()
  for at, amount in amounts {
    invariant total(pieces) + cents(excesses) == cents(amounts[..at]) and excesses.size == at
    invariant follow_the_rules(funding, old accounts, accounts, expense, pieces)
    invariant were_turned_down(accounts, expense, excesses)
    invariant every piece in pieces { piece.payer == piece.agreed }
    invariant every id: GrantId {
      share_of(id, pieces) + part_for(id, expense, excesses) == part_for(id, expense, amounts[..at])
    }

    agreed = expense.split[at].grant
    excesses.push(offer(edit accounts, edit pieces, expense, agreed, agreed, amount))
  }

  proof own_shares_are_in_turn(funding, earlier, expense, pieces)

  // Then each excess is offered to that grant's backups in turn, and then to the fallback. What
  // they leave is unfunded.
  for at, share in expense.split {
    invariant total(pieces) + cents(excesses[at..]) == expense.amount.units
    invariant follow_the_rules(funding, old accounts, accounts, expense, pieces)
    invariant were_turned_down(accounts, expense, excesses)
    invariant are_in_turn(funding, earlier, expense, pieces)
      and none_crowded_out(expense, excesses, pieces)
    invariant every id: GrantId {
      share_of(id, pieces) == settled(id, expense, amounts, excesses, at)
    }

    var excess = excesses[at]
    backups = funding.grants[share.grant].backups
    for tried, backup in backups {
      invariant total(pieces) + excess.units + cents(excesses[at + 1..]) == expense.amount.units
      invariant follow_the_rules(funding, old accounts, accounts, expense, pieces)
      invariant were_turned_down(accounts, expense, excesses) and excess <= excesses[at]
      invariant excess == 0 or every id in backups[..tried] { cannot_pay(accounts, id, expense) }
      invariant are_in_turn(funding, earlier, expense, pieces)
        and none_crowded_out(expense, excesses, pieces)
      invariant every id: GrantId {
        share_of(id, pieces) + (if id == share.grant { excess.units } else { 0 })
          == settled(id, expense, amounts, excesses, at + 1)
      }

      proof if excess > 0 {
        next_in_turn(funding, earlier, old accounts, accounts, expense, pieces, share.grant, tried)
      }

      excess = offer(edit accounts, edit pieces, expense, share.grant, backup, excess)
    }

    if excess > 0 and funding.fallback is some(payer) {
      proof next_in_turn(
        funding,
        earlier,
        old accounts,
        accounts,
        expense,
        pieces,
        share.grant,
        backups.size,
      )
      excess = offer(edit accounts, edit pieces, expense, share.grant, payer, excess)
    }

    prove follow_the_rules(funding, old accounts, accounts, expense, pieces)
    prove every id: GrantId {
      share_of(id, pieces) + (if id == share.grant { excess.units } else { 0 })
        == settled(id, expense, amounts, excesses, at + 1)
    }

    if excess > 0 {
      proof next_in_turn(
        funding,
        earlier,
        old accounts,
        accounts,
        expense,
        pieces,
        share.grant,
        backups.size,
      )
      pieces.push(Piece { agreed: share.grant, payer: none, amount: excess })
    }
  }

  proof shares_are_fair(expense, amounts, pieces)
  pieces
}

// Has `payer` pay what it can of an amount from the share of `agreed`, and returns what's left.
fn offer(
  edit accounts: [Account],
  edit pieces: List<Piece>,
  expense: Expense,
  agreed: GrantId,
  payer: GrantId,
  wanted: Amount,
) -> Amount {
  proved require payer < accounts.size
  claim every id: GrantId {
    share_of(id, pieces)
      == share_of(id, old pieces) + if id == agreed { wanted.units - result.units } else { 0 }
  }

  claim every start: List<Account> {
    if are_posted(start, old accounts, expense, old pieces) {
      are_posted(start, accounts, expense, pieces)
    }
  }

  if accounts[payer].grant.phase_on(expense.date) is not :running { return wanted }

  Payment { amount, overhead } = accounts[payer].pay(expense.category, wanted)
  if amount > 0 { pieces.push(Piece { agreed, payer, amount, overhead }) }
  wanted - amount
}
