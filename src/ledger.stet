// Charges expenses to grants by their agreed splits, and moves any excess to backup grants.
import ./grants { Account, Category, Grant, GrantId, Payment, is_closed_to }
import ./money { Amount, Portion, whole }

pub data Share { grant: GrantId, portion: Portion }
pub type Split = List<Share> where it.sum(share => share.portion) == whole

pub data Expense { description: Text, category: Category, amount: Amount, split: Split }

// A part of an expense.
pub data Piece {
  agreed: GrantId,  // the grant whose share it comes from
  payer: GrantId?,  // none if it's unfunded
  amount: Amount,
  overhead: Amount = 0,
}

pub data Entry { expense: Expense, pieces: List<Piece> }
pub data Ledger { accounts: List<Account>, entries: List<Entry> }

pub spec fn total(pieces: [Piece]) -> Int { pieces.sum(piece => piece.amount.units) }

// Whether a piece's payer, if it has one, is a grant that may pay it.
pub spec fn is_permitted(grants: [Grant], expense: Expense, piece: Piece) -> Bool {
  payer = piece.payer else return true
  payer < grants.size
    and piece.agreed < grants.size
    and not grants[payer].forbidden.has(expense.category)
    and (any share in expense.split { share.grant == piece.agreed })
    and (payer == piece.agreed or grants[piece.agreed].backups.has(payer))
}

// What these pieces charge to one grant, in cents.
pub spec fn spent_by(id: Int, pieces: [Piece]) -> Int {
  pieces.sum(piece => if piece.payer == id { piece.amount.units } else { 0 })
}

pub spec fn overhead_of(id: Int, pieces: [Piece]) -> Int {
  pieces.sum(piece => if piece.payer == id { piece.overhead.units } else { 0 })
}

// Whether each account has gone from `before` to `after` by exactly these pieces.
spec fn are_posted(
  before: [Account],
  after: [Account],
  category: Category,
  pieces: [Piece],
) -> Bool {
  before.size == after.size and every id, account in after {
    spent = spent_by(id, pieces)
    exempt = if account.grant.exempt.has(category) { spent } else { 0 }
    account.base.units == before[id].base.units + spent - exempt
      and account.exempt.units == before[id].exempt.units + exempt
      and account.overhead.units == before[id].overhead.units + overhead_of(id, pieces)
  }
}

// Whether each account holds exactly what these entries charge to it.
spec fn agree(accounts: [Account], entries: [Entry]) -> Bool {
  every id, account in accounts {
    account.base.units + account.exempt.units == entries.sum(entry => spent_by(id, entry.pieces))
      and account.overhead.units == entries.sum(entry => overhead_of(id, entry.pieces))
      and account.exempt.units == entries.sum(entry => {
        if account.grant.exempt.has(entry.expense.category) {
          spent_by(id, entry.pieces)
        } else {
          0
        }
      })
  }
}

// Whether every unfunded piece is one that neither its grant nor any backup could pay a cent of.
spec fn are_unfunded_by_need(accounts: [Account], category: Category, pieces: [Piece]) -> Bool {
  every piece in pieces {
    if piece.payer is none {
      piece.agreed < accounts.size
        and is_closed_to(accounts[piece.agreed], category)
        and every backup in accounts[piece.agreed].grant.backups {
          backup < accounts.size and is_closed_to(accounts[backup], category)
        }
    }
  }
}

spec fn are_closed(accounts: [Account], expense: Expense, excesses: [Amount]) -> Bool {
  excesses.size <= expense.split.size and every at, excess in excesses {
    id = expense.split[at].grant
    excess == 0 or (id < accounts.size and is_closed_to(accounts[id], expense.category))
  }
}

spec fn are_for(accounts: [Account], grants: [Grant]) -> Bool {
  accounts.size == grants.size and every id, account in accounts { account.grant == grants[id] }
}

// Charges the expenses in the order given, starting from each grant's full award.
pub fn charge_all(grants: [Grant], expenses: [Expense]) -> Ledger {
  claim are_for(result.accounts, grants)
  claim result.entries.size == expenses.size
  claim every at, entry in result.entries { entry.expense == expenses[at] }

  // The pieces of an expense add up to it exactly.
  claim every entry in result.entries { total(entry.pieces) == entry.expense.amount.units }

  // A forbidden category is never charged, and excess goes only to a listed backup.
  claim every entry in result.entries {
    every piece in entry.pieces { is_permitted(grants, entry.expense, piece) }
  }

  claim agree(result.accounts, result.entries)

  var accounts = grants.map(grant => Account(grant)), entries = List<Entry>()
  for expense in expenses {
    invariant agree(accounts, entries)
    invariant are_for(accounts, grants)

    entries.push(Entry { expense, pieces: charge(grants, edit accounts, expense) })
  }

  Ledger { accounts, entries }
}

// Returns the amount of each share. Odd cents go to the shares that lost the most by rounding.
fn Expense.share_amounts(self) -> List<Amount> {
  claim result.size == @split.size
  claim result.sum(amount => amount.units) == @amount.units

  amounts = @amount.split_by_weights(@split.map(share => share.portion))
    else panic("a split adds up to 100%")
  amounts.map(amount => Amount(amount))
}

fn charge(grants: [Grant], edit accounts: [Account], expense: Expense) -> List<Piece> {
  proved require are_for(accounts, grants)
  claim are_for(accounts, grants)
  claim are_posted(old accounts, accounts, expense.category, result)
  claim are_unfunded_by_need(accounts, expense.category, result)
  claim total(result) == expense.amount.units
  claim every piece in result { is_permitted(grants, expense, piece) }

  var pieces = List<Piece>(), excesses = List<Amount>()

  // Every grant pays its own share first, so that another's excess can't crowd it out.
  amounts = expense.share_amounts()
  for at, amount in amounts {
    invariant are_for(accounts, grants) and excesses.size == at
    invariant every piece in pieces { piece.payer is not none }
    invariant are_closed(accounts, expense, excesses)
    invariant are_posted(old accounts, accounts, expense.category, pieces)
    invariant every piece in pieces { is_permitted(grants, expense, piece) }
    invariant total(pieces) + excesses.sum(each => each.units)
      == amounts[..at].sum(each => each.units)

    agreed = expense.split[at].grant
    excesses.push(offer(edit accounts, edit pieces, expense.category, agreed, agreed, amount))
  }

  for at, share in expense.split {
    invariant are_unfunded_by_need(accounts, expense.category, pieces)
    invariant are_closed(accounts, expense, excesses)
    invariant are_posted(old accounts, accounts, expense.category, pieces)
    invariant are_for(accounts, grants)
    invariant every piece in pieces { is_permitted(grants, expense, piece) }
    invariant total(pieces) + excesses[at..].sum(each => each.units) == expense.amount.units

    var excess = excesses[at]
    for tried, backup in grants[share.grant].backups {
      invariant are_unfunded_by_need(accounts, expense.category, pieces)
      invariant are_closed(accounts, expense, excesses)
      invariant excess <= excesses[at]
      invariant excess == 0 or every earlier in grants[share.grant].backups[..tried] {
        earlier < accounts.size and is_closed_to(accounts[earlier], expense.category)
      }

      invariant are_posted(old accounts, accounts, expense.category, pieces)
      invariant are_for(accounts, grants)
      invariant every piece in pieces { is_permitted(grants, expense, piece) }
      invariant total(pieces) + excess.units + excesses[at + 1..].sum(each => each.units)
        == expense.amount.units

      excess = offer(edit accounts, edit pieces, expense.category, share.grant, backup, excess)
    }

    if excess > 0 {
      pieces.push(Piece { agreed: share.grant, payer: none, amount: excess })
    }
  }

  pieces
}

// Has `payer` pay what it can of an amount from the share of `agreed`, and returns what's left.
fn offer(
  edit accounts: [Account],
  edit pieces: List<Piece>,
  category: Category,
  agreed: GrantId,
  payer: GrantId,
  wanted: Amount,
) -> Amount {
  Payment { amount, overhead } = accounts[payer].pay(category, wanted)
  if amount > 0 { pieces.push(Piece { agreed, payer, amount, overhead }) }
  wanted - amount
}
