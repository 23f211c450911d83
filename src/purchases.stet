// Joins same-day receipts from one merchant, to find the evidence that the whole purchase needs.
import time { Date }
import ./charges { Charge }
import ./money { Money, Tally }
import ./names { Name }
import ./policy { Policy, Threshold }

// A threshold that a purchase has passed.
pub data Demand { threshold: Threshold, purchase_total: Money }

// With no category, this stands for the whole purchase.
pub data Purchase { person: Name, billed: Date, merchant: Text, category: Name? }

pub spec fn Purchase.includes(self, payer: Name, charge: Charge) -> Bool {
  is_involved(@person, payer, charge)
    and @billed == charge.billed
    and @merchant == charge.merchant
    and (@category else charge.category) == charge.category
}

spec fn is_involved(person: Name, payer: Name, charge: Charge) -> Bool {
  person == payer or any seat in charge.seats { seat.person == person }
}

// Whether a line is part of a purchase that has passed the threshold. `total_of` is in cents.
pub spec fn has_passed(
  threshold: Threshold,
  payer: Name,
  charge: Charge,
  total_of: fn(Purchase) -> Int,
) -> Bool {
  threshold.covers(charge.category)
    and (total_of(purchase(payer, charge, threshold.category)) > threshold.above.units
      or any seat in charge.seats {
        total_of(purchase(seat.person, charge, threshold.category)) > threshold.above.units
      })
}

pub type Purchases { totals: Tally<Purchase> }

pub fn Purchases.new() -> Purchases { Purchases { totals: Tally.new() } }

pub fn Purchases.total(self, purchase: Purchase) -> Money { @totals.get(purchase) }

// A line counts in full for the payer and for each diner. So a bill is joined whether one person
// paid it in pieces, or several diners each paid a piece.
pub fn Purchases.add(edit self, payer: Name, charge: Charge, amount: Money) {
  claim every joined: Purchase {
    @total(joined)
      == (old self).total(joined) + if joined.includes(payer, charge) { amount } else { 0 }
  }

  people = involved(payer, charge)
  for at, person in people {
    invariant every joined: Purchase {
      @total(joined)
        == (old self).total(joined)
          + if joined.includes(payer, charge) and people[..at].has(joined.person) {
            amount
          } else {
            0
          }
    }

    @totals.add(purchase(person, charge, none), amount)
    @totals.add(purchase(person, charge, charge.category), amount)
  }
}

// Add every line before asking this, or a purchase's first piece would be let off.
pub fn Purchases.demands(self, policy: Policy, payer: Name, charge: Charge) -> List<Demand> {
  claim every threshold: Threshold {
    result.any(demand => demand.threshold == threshold)
      == (policy.rules.thresholds.has(threshold)
        and has_passed(threshold, payer, charge, joined => @total(joined).units))
  }

  policy.thresholds_on(charge.category).filter_map(threshold => {
    purchase_total = @largest_total(payer, charge, threshold.category)
    if purchase_total > threshold.above { Demand { threshold, purchase_total } } else { none }
  })
}

fn Purchases.largest_total(self, payer: Name, charge: Charge, category: Name?) -> Money {
  claim result >= @total(purchase(payer, charge, category))
  claim every seat in charge.seats { result >= @total(purchase(seat.person, charge, category)) }
  claim result == @total(purchase(payer, charge, category))
    or any seat in charge.seats { result == @total(purchase(seat.person, charge, category)) }

  var largest = @total(purchase(payer, charge, category))
  for seat in charge.seats {
    largest = max(largest, @total(purchase(seat.person, charge, category)))
  }

  largest
}

fn purchase(person: Name, charge: Charge, category: Name?) -> Purchase {
  Purchase { person, billed: charge.billed, merchant: charge.merchant, category }
}

fn involved(payer: Name, charge: Charge) -> List<Name> {
  claim result.all_distinct(person => person)
  claim every person: Name { result.has(person) == is_involved(person, payer, charge) }

  var people = Set.of([payer])
  for at, seat in charge.seats {
    invariant every person: Name {
      people.has(person)
        == (person == payer or any done in charge.seats[..at] { done.person == person })
    }

    people.add(seat.person)
  }

  people.keys()
}
