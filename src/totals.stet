// Adds up the lines of each purchase and each meal, across all the reports.
import ./duplicates { Tab, Tabs, tab_for }
import ./money { Tally }
import ./policy { Policy, Rules }
import ./purchases { Purchase, Purchases }
import ./turns { Turn }

// What all the lines of a purchase come to, in cents.
pub spec fn purchase_total(turns: [Turn], purchase: Purchase) -> Int {
  turns.sum(turn => if purchase.includes(turn.rank.payer, turn.rank.charge) {
    turn.amount.units
  } else {
    0
  })
}

// What one employee claims for a meal, in cents.
pub spec fn tab_total(rules: Rules, turns: [Turn], tab: Tab) -> Int {
  turns.sum(turn => if tab.includes(rules, turn.rank.payer, turn.rank.charge) {
    turn.amount.units
  } else {
    0
  })
}

pub fn purchases_of(turns: [Turn]) -> Purchases {
  claim every purchase: Purchase {
    result.total(purchase).units == purchase_total(turns, purchase)
  }

  var purchases = Purchases()
  for turn in turns {
    purchases.add(turn.rank.payer, turn.rank.charge, turn.amount)
  }

  purchases
}

pub fn tabs_of(policy: Policy, turns: [Turn]) -> Tabs {
  claim if policy.rules.duplicates is not none {
    every tab: Tab {
      result.total(tab).units == tab_total(policy.rules, turns, tab)
    }
  }

  var totals = Tally<Tab>.new()
  for turn in turns {
    if tab_for(policy, turn.rank.payer, turn.rank.charge) is some(tab) {
      totals.add(tab, turn.amount)
    }
  }

  Tabs(totals)
}
