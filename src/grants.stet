// A grant's rules, and the account of what it has spent under them.
must not panic

import ./dates { Date, Period, Phase }
import ./money { Amount }
import ./overhead { Terms, cents_due, never_falls }

// A category's name, in the one spelling by which it's compared.
pub type Category = distinct Text

// A grant's position in the list of grants.
pub type GrantId = Size

// This is shown as the payer of what no grant pays, so no grant may have it as its name.
pub const unfunded_label = "UNFUNDED"

pub data Grant {
  name: Text,
  award: Amount,  // This has to cover the overhead too.
  terms: Terms,
  exempt: List<Category> = [],
  forbidden: List<Category> = [],
  backups: List<GrantId> = [],  // in the order that they're tried
  period: Period = Period {},
}

pub type Treatment = forbidden | exempt | bears_overhead

pub fn Grant.treatment(self, category: Category) -> Treatment {
  if @forbidden.has(category) {
    :forbidden
  } else if @exempt.has(category) {
    :exempt
  } else {
    :bears_overhead
  }
}

// Returns the first category that the grant would pay for without overhead.
pub fn Grant.exempt_category(self) -> Category? {
  claim if result is some(category) {
    @exempt.has(category) and not @forbidden.has(category)
  } else {
    every category in @exempt { @forbidden.has(category) }
  }

  @exempt.first_where(category => @treatment(category) is :exempt)
}

// With no day, a grant counts as running.
pub fn Grant.phase_on(self, day: Date?) -> Phase {
  if day is some(date) { @period.phase_on(date) } else { :running }
}

// The grants that a run charges.
pub data Funding {
  grants: List<Grant>,
  has_dates: Bool = false,    // whether the run has dates, even if no grant's period has a limit
  fallback: GrantId? = none,  // the grant that picks up what the others leave, if one was named
}
  where grants.all(grant => grant.backups.all(backup => backup < grants.size))
    and (if fallback is some(id) { id < grants.size } else { true })
    and (has_dates or grants.all(grant => grant.period == Period {}))

pub type Account {
  pub readonly grant: Grant,
  pub readonly base: Amount = 0,    // the spending that bears overhead
  pub readonly exempt: Amount = 0,  // the spending that doesn't
  pub readonly overhead: Amount = 0,
}
  // The overhead is rounded once, on the whole base, so it can't drift as charges add up.
  claim @overhead.units == cents_due(@grant.terms, @base.units)

  // No grant is overdrawn once its rounded overhead is included.
  claim @base + @exempt + @overhead <= @grant.award

pub fn Account.new(take grant: Grant) -> Account { Account { grant } }

pub fn Account.spent(self) -> Amount { @base + @exempt }

pub fn Account.balance(self) -> Amount {
  claim result == @grant.award - @base - @exempt - @overhead

  @grant.award - @spent() - @overhead
}

// What the balance would be, in cents, after more spending of each kind.
pub spec fn cents_left_after(account: Account, more_base: Int, more_exempt: Int) -> Int {
  base = account.base.units + more_base
  exempt = account.exempt.units + more_exempt
  account.grant.award.units - base - exempt - cents_due(account.grant.terms, base)
}

// Whether one more cent in this category would be forbidden, or would overdraw the grant.
pub spec fn is_closed_to(account: Account, category: Category) -> Bool {
  if account.grant.forbidden.has(category) { return true }
  if account.grant.exempt.has(category) { return cents_left_after(account, 0, 1) < 0 }
  cents_left_after(account, 1, 0) < 0
}

// Spending never makes room.
pub proof fn stays_closed(before: Account, after: Account) {
  require after.grant == before.grant
    and after.base >= before.base
    and after.exempt >= before.exempt
  claim every category: Category {
    if is_closed_to(before, category) { is_closed_to(after, category) }
  }

  never_falls(before.grant.terms, before.base.units, after.base.units)
  never_falls(before.grant.terms, before.base.units + 1, after.base.units + 1)
}

// Returns the largest further expense that fits, in a category that bears overhead.
pub fn Account.largest_expense(self) -> Amount {
  claim every amount: Amount {
    (amount <= result) == (cents_left_after(self, amount.units, 0) >= 0)
  }

  largest = @grant.terms.largest_base(@grant.award - @exempt)

  // Overhead never falls as the base grows, so all smaller bases fit and no larger one does.
  prove every amount: Amount {
    (@base + amount <= largest) == (cents_left_after(self, amount.units, 0) >= 0)
  } by {
    spec base = @base.units + amount.units
    if base <= largest.units {
      never_falls(@grant.terms, base, largest.units)
    } else {
      never_falls(@grant.terms, largest.units + 1, base)
    }
  }

  largest - @base
}

// Returns the largest further expense that fits, in an exempt category. It's none if the grant has
// no exempt category that it may pay for.
pub fn Account.largest_exempt_expense(self) -> Amount? {
  claim (result is none) == every category in @grant.exempt { @grant.forbidden.has(category) }
  claim if result is some(largest) {
    every amount: Amount {
      (amount <= largest) == (cents_left_after(self, 0, amount.units) >= 0)
    }
  }

  @room_for(try @grant.exempt_category())
}

// Returns the most that the grant can still pay in this category.
pub fn Account.room_for(self, category: Category) -> Amount {
  claim if @grant.forbidden.has(category) {
    result == 0
  } else if @grant.exempt.has(category) {
    cents_left_after(self, 0, result.units) == 0
  } else {
    cents_left_after(self, result.units, 0) >= 0 > cents_left_after(self, result.units + 1, 0)
  }

  match @grant.treatment(category) {
    :forbidden => 0
    :exempt => @balance()
    :bears_overhead => @largest_expense()
  }
}

// What a grant paid of an expense, and the overhead that this added.
pub data Payment { amount: Amount, overhead: Amount }

// Pays as much of `wanted` as the grant's rules and its balance allow, which may be nothing.
pub fn Account.pay(edit self, category: Category, wanted: Amount) -> Payment {
  claim result.amount == min(wanted, (old self).room_for(category))
  claim if @grant.forbidden.has(category) { result.amount == 0 }
  claim if result.amount < wanted { is_closed_to(self, category) }
  claim if is_closed_to(old self, category) { result.amount == 0 and is_closed_to(self, category) }
  claim @grant == old @grant
  claim @overhead == old @overhead + result.overhead
  claim if @grant.exempt.has(category) {
    @exempt == old @exempt + result.amount and @base == old @base and result.overhead == 0
  } else {
    @base == old @base + result.amount and @exempt == old @exempt
  }

  amount = min(wanted, @room_for(category))
  overhead_before = @overhead
  if @grant.treatment(category) is :exempt { @exempt += amount } else { @base += amount }
  @overhead = @grant.terms.overhead_on(@base)
  Payment { amount, overhead: @overhead - overhead_before }
}
