// The sponsor's overhead on a grant's spending, and how much spending a budget can cover.
// Here the "base" is the spending that bears overhead, which leaves out exempt categories.
must not panic

import ./money { Amount, Portion, Usd, whole }

// What the rate is a percentage of: the spending alone, or the total including overhead.
pub type Basis = direct | total

pub data Terms { rate: Portion, basis: Basis = :direct, cap: Amount? = none }
  where basis == :direct or rate < whole

// The overhead is base * rate / divisor. On the total, overhead = (base + overhead) * rate / whole,
// and solving that for the overhead gives a divisor of whole - rate.
fn Terms.divisor(self) -> Portion {
  match @basis {
    :direct => whole
    :total => whole - @rate
  }
}

// The overhead due on a base, both in cents. A half cent rounds up.
pub spec fn cents_due(terms: Terms, base: Int) -> Int {
  divisor = if terms.basis == :total { whole - terms.rate } else { whole }
  rounded = (2 * base * terms.rate + divisor) / (2 * divisor)
  if terms.cap is some(cap) { min(rounded, cap.units) } else { rounded }
}

// This checks the formula above against the agreement's own words: the sponsor keeps the rate's
// share of the spending or of the total, to within half a cent, unless the cap makes that less.
pub proof fn keeps_the_agreed_percentage(terms: Terms, base: Amount) {
  spec kept = cents_due(terms, base.units)
  spec charged_on = if terms.basis == :total { base.units + kept } else { base.units }
  spec overcharge = kept * whole - charged_on * terms.rate  // in millionths of a cent

  claim kept >= 0 and overcharge <= whole / 2
  claim overcharge > -whole / 2 or (terms.cap is some(cap) and kept == cap.units)
  claim if terms.cap is some(cap) { kept <= cap.units }
}

// Whether keeping this many half cents would be more than the agreed percentage.
spec fn is_too_much(terms: Terms, base: Int, half_cents: Int) -> Bool {
  charged_on = 2 * base + if terms.basis == :total { half_cents } else { 0 }
  half_cents * whole > charged_on * terms.rate
}

// On the total, what's kept is also part of what the rate is charged on, so at a high rate many
// amounts are within half a cent of their own share. This leaves only one: the cent that's nearest
// to the exact overhead, with a half going up.
pub proof fn keeps_the_nearest_cent(terms: Terms, base: Amount) {
  spec kept = cents_due(terms, base.units)

  claim not is_too_much(terms, base.units, 2 * kept - 1)
  claim is_too_much(terms, base.units, 2 * kept + 1)
    or (terms.cap is some(cap) and kept == cap.units)
}

pub proof fn never_falls(terms: Terms, smaller: Int, larger: Int) {
  require 0 <= smaller <= larger
  claim 0 <= cents_due(terms, smaller) <= cents_due(terms, larger)
}

pub fn Terms.overhead_on(self, base: Amount) -> Amount {
  proved require cents_due(self, base.units) <= Int.max_value()
  claim result.units == cents_due(self, base.units)

  divisor = i128(@divisor())
  rounded = (2 * i128(base.units) * @rate + divisor) / (2 * divisor)
  Usd.units(Int(if @cap is some(cap) { min(rounded, i128(cap.units)) } else { rounded }))
}

// Returns the largest base that fits in the budget together with its overhead.
pub fn Terms.largest_base(self, budget: Amount) -> Amount {
  claim result.units + cents_due(self, result.units) <= budget.units
  claim (result.units + 1) + cents_due(self, result.units + 1) > budget.units

  // With no cap, a base fits if base + base * rate / divisor < budget + 1/2, in cents.
  divisor = i128(@divisor())
  uncapped = Usd.units(Int(((2 * i128(budget.units) + 1) * divisor - 1) / (2 * (divisor + @rate))))
  if @cap is some(cap) { max(uncapped, budget - cap) } else { uncapped }
}
