// Charges expenses to grants by their agreed splits, and moves any excess to backup grants.
import ./grants { Account, Category, Grant, GrantId, Payment }
import ./money { Amount, Portion, whole }

pub data Share { grant: GrantId, portion: Portion }
pub type Split = List<Share> where it.sum(share => share.portion) == whole

pub data Expense { description: Text, category: Category, amount: Amount, split: Split }

// A part of an expense.
pub data Piece {
  agreed: GrantId,  // the grant whose share it comes from
  payer: GrantId?,  // none if it's unfunded
  amount: Amount,
  overhead: Amount = 0,
}

pub data Entry { expense: Expense, pieces: List<Piece> }
pub data Ledger { accounts: List<Account>, entries: List<Entry> }

// Charges the expenses in the order given, starting from each grant's full award.
pub fn charge_all(grants: [Grant], expenses: [Expense]) -> Ledger {
  var accounts = grants.map(grant => Account(grant)), entries = List<Entry>()
  for expense in expenses {
    entries.push(Entry { expense, pieces: charge(edit accounts, expense) })
  }

  Ledger { accounts, entries }
}

// Returns the amount of each share. Odd cents go to the shares that lost the most by rounding.
fn Expense.share_amounts(self) -> List<Amount> {
  amounts = @amount.split_by_weights(@split.map(share => share.portion))
    else panic("a split adds up to 100%")
  amounts.map(amount => Amount(amount))
}

fn charge(edit accounts: [Account], expense: Expense) -> List<Piece> {
  var pieces = List<Piece>(), excesses = List<Amount>()

  // Every grant pays its own share first, so that another's excess can't crowd it out.
  for at, amount in expense.share_amounts() {
    agreed = expense.split[at].grant
    excesses.push(offer(edit accounts, edit pieces, expense.category, agreed, agreed, amount))
  }

  for at, share in expense.split {
    var excess = excesses[at]
    for backup in copy accounts[share.grant].grant.backups {
      excess = offer(edit accounts, edit pieces, expense.category, share.grant, backup, excess)
    }

    if excess > 0 {
      pieces.push(Piece { agreed: share.grant, payer: none, amount: excess })
    }
  }

  pieces
}

// Has `payer` pay what it can of an amount from the share of `agreed`, and returns what's left.
fn offer(
  edit accounts: [Account],
  edit pieces: List<Piece>,
  category: Category,
  agreed: GrantId,
  payer: GrantId,
  wanted: Amount,
) -> Amount {
  Payment { amount, overhead } = accounts[payer].pay(category, wanted)
  if amount > 0 { pieces.push(Piece { agreed, payer, amount, overhead }) }
  wanted - amount
}
