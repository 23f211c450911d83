// Finds the meals that more than one employee claims.
import time { Date }
import ./charges { Charge, Seat }
import ./money { Money, Tally }
import ./names { Name }
import ./policy { Clause, Policy }

// Another employee claims the same amount for the meal that a line is part of.
pub data Duplicate { clause: Clause, approver: Name, also_claimed_by: Name, amount: Money }

pub data Meal { billed: Date, merchant: Text, seats: List<Seat> }

// One employee's lines for a meal, on all their receipts. If each receipt were compared by itself,
// a copy could be cut in two to get it paid.
pub data Tab { payer: Name, meal: Meal }

// Returns none if the line isn't a meal, or the policy doesn't look for duplicates.
pub fn tab_for(policy: Policy, payer: Name, charge: Charge) -> Tab? {
  if policy.rules.duplicates is none or not policy.is_meal(charge.category) { return none }
  Tab {
    payer,
    meal: Meal { billed: charge.billed, merchant: charge.merchant, seats: charge.seats },
  }
}

// `payers` has those who claim each amount for a meal, in order of their names.
pub type Tabs { totals: Tally<Tab>, payers: Map<(Meal, Money), List<Name>> }

pub fn Tabs.new(take totals: Tally<Tab>) -> Tabs {
  var payers = Map<(Meal, Money), List<Name>>()
  for tab in totals.keys().sorted_by(tab => tab.payer) {
    payers.get_or_insert((tab.meal, totals.get(tab)), []).push(tab.payer)
  }

  Tabs { totals, payers }
}

pub fn Tabs.duplicate(self, policy: Policy, payer: Name, charge: Charge) -> Duplicate? {
  rule = try policy.rules.duplicates
  tab = try tab_for(policy, payer, charge)
  amount = @totals.get(tab)
  if amount == 0 { return none }
  other = try @payers[(tab.meal, amount)].first_where(name => name != payer)
  Duplicate { clause: rule.clause, approver: rule.approver, also_claimed_by: other, amount }
}
