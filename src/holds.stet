// The reasons why a line may have to wait for evidence.
import ./charges { Charge }
import ./duplicates { Duplicate, Tabs }
import ./names { Name }
import ./policy { Evidence, Policy }
import ./purchases { Demand, Purchases }

pub type Hold = above_threshold(Demand) | duplicate(Duplicate)

pub fn Hold.needs(self) -> Evidence {
  match self {
    :above_threshold(demand) => demand.threshold.needs
    :duplicate(duplicate) => :approval(duplicate.approver)
  }
}

pub fn holds_on(
  policy: Policy,
  purchases: Purchases,
  tabs: Tabs,
  payer: Name,
  charge: Charge,
) -> List<Hold> {
  var holds = purchases.demands(policy, payer, charge).map(demand => Hold.above_threshold(demand))
  if tabs.duplicate(policy, payer, charge) is some(duplicate) { holds.push(:duplicate(duplicate)) }
  holds
}
