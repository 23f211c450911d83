// The reasons why a line may have to wait for evidence.
import ./charges { Charge }
import ./duplicates { Duplicate, Tabs, is_claimed_twice }
import ./names { Name }
import ./policy { Evidence, Policy, Rules }
import ./purchases { Demand, Purchases, has_passed }
import ./totals { purchase_total, tab_total }
import ./turns { Rank, Turn }

pub type Hold = above_threshold(Demand) | duplicate(Duplicate)

pub fn Hold.needs(self) -> Evidence {
  match self {
    :above_threshold(demand) => demand.threshold.needs
    :duplicate(duplicate) => :approval(duplicate.approver)
  }
}

pub fn holds_on(
  policy: Policy,
  purchases: Purchases,
  tabs: Tabs,
  payer: Name,
  charge: Charge,
) -> List<Hold> {
  var holds = purchases.demands(policy, payer, charge).map(demand => Hold.above_threshold(demand))
  if tabs.duplicate(policy, payer, charge) is some(duplicate) { holds.push(:duplicate(duplicate)) }
  holds
}

// The holds for which a receipt with this evidence still has to wait.
pub fn unmet_holds(take holds: List<Hold>, evidence: [Evidence]) -> List<Hold> {
  claim result.is_empty() == every hold in old holds { evidence.has(hold.needs()) }
  claim every hold in result { not evidence.has(hold.needs()) }

  holds.retain(hold => not evidence.has(hold.needs()))
  holds
}

// Whether a line with this rank has to wait. `turns` has every line.
pub spec fn lacks_evidence(rules: Rules, turns: [Turn], rank: Rank) -> Bool {
  has_unmet_threshold(rules, turns, rank) or is_unapproved_duplicate(rules, turns, rank)
}

spec fn is_unapproved_duplicate(rules: Rules, turns: [Turn], rank: Rank) -> Bool {
  rules.duplicates is some(rule)
    and not rank.has(:approval(rule.approver))
    and is_claimed_twice(rules, rank.payer, rank.charge, tab => tab_total(rules, turns, tab))
}

spec fn has_unmet_threshold(rules: Rules, turns: [Turn], rank: Rank) -> Bool {
  any threshold in rules.thresholds {
    not rank.has(threshold.needs)
      and has_passed(
        threshold,
        rank.payer,
        rank.charge,
        purchase => purchase_total(turns, purchase),
      )
  }
}
