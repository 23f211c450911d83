// Joins same-day receipts from one merchant, to find the evidence that the whole purchase needs.
import time { Date }
import ./charges { Charge }
import ./money { Money, Tally }
import ./names { Name }
import ./policy { Policy, Threshold }

// A threshold that a purchase has passed.
pub data Demand { threshold: Threshold, purchase_total: Money }

// With no category, this stands for the whole purchase.
data Purchase { person: Name, billed: Date, merchant: Text, category: Name? }

pub type Purchases { totals: Tally<Purchase> }

pub fn Purchases.new() -> Purchases { Purchases { totals: Tally.new() } }

// A line counts in full for the payer and for each diner. So a bill is joined whether one person
// paid it in pieces, or several diners each paid a piece.
pub fn Purchases.add(edit self, payer: Name, charge: Charge, amount: Money) {
  for person in involved(payer, charge) {
    @totals.add(purchase(person, charge, none), amount)
    @totals.add(purchase(person, charge, charge.category), amount)
  }
}

// Add every line before asking this, or a purchase's first piece would be let off.
pub fn Purchases.demands(self, policy: Policy, payer: Name, charge: Charge) -> List<Demand> {
  people = involved(payer, charge)
  policy.thresholds_on(charge.category).filter_map(threshold => {
    totals = people.map(person => @totals.get(purchase(person, charge, threshold.category)))
    purchase_total = totals.max() else panic("the payer is always involved")
    if purchase_total > threshold.above { Demand { threshold, purchase_total } } else { none }
  })
}

fn purchase(person: Name, charge: Charge, category: Name?) -> Purchase {
  Purchase { person, billed: charge.billed, merchant: charge.merchant, category }
}

fn involved(payer: Name, charge: Charge) -> Set<Name> {
  var people = Set.of([payer])
  for seat in charge.seats { people.add(seat.person) }
  people
}
