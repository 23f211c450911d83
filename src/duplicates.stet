// Finds the meals that more than one employee claims.
import time { Date }
import ./charges { Charge, Seat }
import ./money { Money, Tally }
import ./names { Name }
import ./policy { Clause, Policy, Rules }

// Another employee claims the same amount for the meal that a line is part of.
pub data Duplicate { clause: Clause, approver: Name, also_claimed_by: Name, amount: Money }

pub data Meal { billed: Date, merchant: Text, seats: List<Seat> }

// One employee's lines for a meal, on all their receipts. If each receipt were compared by itself,
// a copy could be cut in two to get it paid.
pub data Tab { payer: Name, meal: Meal }

pub spec fn Tab.includes(self, rules: Rules, payer: Name, charge: Charge) -> Bool {
  rules.meal_categories.has(charge.category)
    and @payer == payer
    and @meal.billed == charge.billed
    and @meal.merchant == charge.merchant
    and @meal.seats == charge.seats
}

// Whether a line is part of a meal for which someone else claims as much. `total_of` is in cents.
pub spec fn is_claimed_twice(
  rules: Rules,
  payer: Name,
  charge: Charge,
  total_of: fn(Tab) -> Int,
) -> Bool {
  meal = Meal { billed: charge.billed, merchant: charge.merchant, seats: charge.seats }
  own = total_of(Tab { payer, meal })
  rules.meal_categories.has(charge.category) and own > 0 and any other: Name {
    other != payer and total_of(Tab { payer: other, meal }) == own
  }
}

// Returns none if the line isn't a meal, or the policy doesn't look for duplicates.
pub fn tab_for(policy: Policy, payer: Name, charge: Charge) -> Tab? {
  if policy.rules.duplicates is none or not policy.is_meal(charge.category) { return none }
  Tab {
    payer,
    meal: Meal { billed: charge.billed, merchant: charge.merchant, seats: charge.seats },
  }
}

// `payers` has those who claim each amount for a meal, in order of their names.
pub type Tabs { totals: Tally<Tab>, payers: Map<(Meal, Money), List<Name>> }
  claim every tab: Tab, amount: Money {
    if amount > 0 {
      (@payers.get((tab.meal, amount)) else []).has(tab.payer) == (@totals.get(tab) == amount)
    }
  }

pub fn Tabs.total(self, tab: Tab) -> Money { @totals.get(tab) }

pub fn Tabs.new(take totals: Tally<Tab>) -> Tabs {
  claim every tab: Tab { result.total(tab) == (old totals).get(tab) }

  var payers = Map<(Meal, Money), List<Name>>()
  by_name = totals.keys().sorted_by(tab => tab.payer)
  for at, tab in by_name {
    invariant every done: Tab, amount: Money {
      (payers.get((done.meal, amount)) else []).has(done.payer)
        == (by_name[..at].has(done) and totals.get(done) == amount)
    }

    payers.get_or_insert((tab.meal, totals.get(tab)), []).push(tab.payer)
  }

  Tabs { totals, payers }
}

pub fn Tabs.duplicate(self, policy: Policy, payer: Name, charge: Charge) -> Duplicate? {
  claim result?.approver
    == if is_claimed_twice(policy.rules, payer, charge, tab => @total(tab).units) {
      policy.rules.duplicates?.approver
    } else {
      none
    }

  rule = try policy.rules.duplicates
  tab = try tab_for(policy, payer, charge)
  amount = @total(tab)
  if amount == 0 { return none }
  other = try @payers[(tab.meal, amount)].first_where(name => name != payer)
  Duplicate { clause: rule.clause, approver: rule.approver, also_claimed_by: other, amount }
}
