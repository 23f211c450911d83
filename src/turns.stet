// Decides the order in which lines use up the limits that they share. A line that a limit can't
// stop uses it last, which is the same as not using it, so it needs no other place in the order.
import ./charges { Charge, charge_for }
import ./duplicates { Tab }
import ./holds { Hold, holds_on, lacks_evidence, unmet_holds }
import ./money { Money }
import ./names { Name }
import ./policy { Evidence, Policy }
import ./positions { Position }
import ./purchases { Purchase }
import ./report { Report }
import ./totals { purchase_total, purchases_of, tab_total, tabs_of }

// Turns are sorted by these fields, in this order. Where a line is listed comes last, and only
// decides between lines that are alike in all but their amounts. Otherwise a piece of a purchase
// could be split off and moved to the front.
pub data Rank {
  is_waiting: Bool,
  charge: Charge,
  // This is minus the evidence's size, so that handing more in never sends a line further back.
  evidence_rank: Int,
  evidence: List<RankedEvidence>,
  payer: Name,
}

Rank is Ordered

// Evidence in a form that can be sorted, which a variant can't. Approvals go by their roles, and
// the receipt comes last. Another order could change what receipts in the books are allowed.
pub data RankedEvidence { is_receipt: Bool, role: Text }

pub RankedEvidence is Ordered

pub spec fn Rank.has(self, evidence: Evidence) -> Bool { @evidence.has(as_ranked(evidence)) }

// It's sorted and has no repeats, so it doesn't matter how a receipt lists its evidence.
pub spec fn is_ranking_of(ranked: [RankedEvidence], evidence: [Evidence]) -> Bool {
  (every later in 0..ranked.size {
    every at in 0..later { ranked[at] < ranked[later] }
  })
    and (every item in ranked {
      any given in evidence { item == as_ranked(given) }
    })
    and every given in evidence { ranked.has(as_ranked(given)) }
}

spec fn as_ranked(evidence: Evidence) -> RankedEvidence {
  match evidence {
    :receipt => RankedEvidence { is_receipt: true, role: "" }
    :approval(role) => RankedEvidence { is_receipt: false, role: role.key }
  }
}

// One line's place in the order. `unmet` has the holds whose evidence its receipt lacks.
pub data Turn { at: Position, amount: Money, rank: Rank, unmet: List<Hold> }

pub fn Turn.has_odd_cents(self) -> Bool { @amount.units % @rank.charge.seats.size != 0 }

pub fn Turn.goes_before(self, other: Turn) -> Bool {
  if @rank == other.rank { @at < other.at } else { @rank < other.rank }
}

// The turn that this line would have if its receipt had this evidence, which includes all that it
// has now.
pub fn Turn.given(self, evidence: [Evidence]) -> Turn {
  ranked = ranking_of(evidence)
  unmet = unmet_holds(@unmet, evidence)
  is_waiting = not unmet.is_empty()
  rank = Rank { ..@rank, is_waiting, evidence_rank: -ranked.size, evidence: ranked }
  Turn { at: @at, amount: @amount, rank, unmet }
}

// The turn has the facts and the amount of the line that it stands for.
pub spec fn Turn.is_true_to(self, policy: Policy, reports: [Report]) -> Bool {
  if not @at.is_in(reports) { return false }
  payer = reports[@at.report].employee
  receipt = reports[@at.report].receipts[@at.receipt]
  line = receipt.lines[@at.line]
  @amount == line.amount
    and @rank.payer == payer
    and @rank.charge.is_for(policy.rules, payer, receipt, line)
    and is_ranking_of(@rank.evidence, receipt.evidence)
    and @rank.evidence_rank == -@rank.evidence.size
    and every evidence: Evidence { @rank.has(evidence) == receipt.evidence.has(evidence) }
}

pub spec fn are_in_order(turns: [Turn]) -> Bool { turns.sorted((a, b) => a.rank < b.rank) }

// The turn waits just if it has a hold, and its receipt meets none of those.
pub spec fn Turn.waits_for_its_holds(self) -> Bool {
  @rank.is_waiting == (not @unmet.is_empty())
    and every hold in @unmet { not @rank.has(hold.needs()) }
}

pub spec fn has_each_line_once(turns: [Turn], reports: [Report]) -> Bool {
  every at: Position {
    turns.count(turn => turn.at == at) == if at.is_in(reports) { 1 } else { 0 }
  }
}

pub fn turns_for(policy: Policy, reports: [Report]) -> List<Turn> {
  claim has_each_line_once(result, reports) and are_in_order(result)
  claim every turn in result { turn.is_true_to(policy, reports) }

  // A line waits just when a purchase or a meal that it's part of, in any report, needs evidence
  // that it lacks.
  claim every turn in result { turn.waits_for_its_holds() }
  claim every turn in result {
    turn.rank.is_waiting == lacks_evidence(policy.rules, result, turn.rank)
  }

  var turns = listed_turns(policy, reports)
  purchases = purchases_of(turns)
  tabs = tabs_of(policy, turns)
  spec listed = turns
  for at, edit turn in turns {
    invariant every i in 0..at {
      turns[i].at == listed[i].at
        and turns[i].amount == listed[i].amount
        and turns[i].rank == Rank { ..listed[i].rank, is_waiting: turns[i].rank.is_waiting }
        and turns[i].waits_for_its_holds()
    }

    invariant every i in 0..at {
      turns[i].rank.is_waiting == lacks_evidence(policy.rules, listed, turns[i].rank)
    }

    evidence = reports[turn.at.report].receipts[turn.at.receipt].evidence
    holds = holds_on(policy, purchases, tabs, turn.rank.payer, turn.rank.charge)
    turn.unmet = unmet_holds(holds, evidence)
    turn.rank.is_waiting = not turn.unmet.is_empty()
  }

  // Adding the holds has changed no line's facts or amount.
  prove has_each_line_once(turns, reports)
  prove every turn in turns { turn.is_true_to(policy, reports) }
  prove every purchase: Purchase {
    purchase_total(turns, purchase) == purchase_total(listed, purchase)
  }

  prove every tab: Tab {
    tab_total(policy.rules, turns, tab) == tab_total(policy.rules, listed, tab)
  }

  sort_by_rank(edit turns)
  prove every purchase: Purchase {
    purchase_total(turns, purchase) == purchase_total(listed, purchase)
  }

  prove every tab: Tab {
    tab_total(policy.rules, turns, tab) == tab_total(policy.rules, listed, tab)
  }

  // Without this step, the last claim is only proved by a long search.
  prove every rank: Rank {
    lacks_evidence(policy.rules, turns, rank) == lacks_evidence(policy.rules, listed, rank)
  }

  turns
}

fn sort_by_rank(edit turns: [Turn]) {
  claim is_permutation(turns, old turns) and are_in_order(turns)

  prove is_strict_weak_order(turns, (a, b) => a.rank < b.rank)
  turns.sort_with((a, b) => a.rank < b.rank)
}

// These have no holds yet, since those depend on the lines that come later.
fn listed_turns(policy: Policy, reports: [Report]) -> List<Turn> {
  claim has_each_line_once(result, reports)
  claim every turn in result { turn.is_true_to(policy, reports) }

  var turns = List<Turn>()
  for report_at, report in reports {
    // Without this invariant, the claims are only proved by a long search.
    invariant has_lines_before(turns, reports, report_at, 0, 0)

    for receipt_at, receipt in report.receipts {
      // The same goes for this one.
      invariant has_lines_before(turns, reports, report_at, receipt_at, 0)

      for line_at in 0..receipt.lines.size {
        invariant has_lines_before(turns, reports, report_at, receipt_at, line_at)

        at = Position { report: report_at, receipt: receipt_at, line: line_at }
        turns.push(turn_at(policy, reports, at))
      }
    }
  }

  turns
}

spec fn has_lines_before(
  turns: [Turn],
  reports: [Report],
  report: Int,
  receipt: Int,
  line: Int,
) -> Bool {
  every at: Position {
    is_done = at.is_in(reports) and (at.report, at.receipt, at.line) < (report, receipt, line)
    turns.count(turn => turn.at == at) == if is_done { 1 } else { 0 }
  }
}

fn turn_at(policy: Policy, reports: [Report], at: Position) -> Turn {
  claim result.at == at and result.is_true_to(policy, reports)

  payer = reports[at.report].employee
  receipt = reports[at.report].receipts[at.receipt]
  line = receipt.lines[at.line]
  ranked = ranking_of(receipt.evidence)
  rank = Rank {
    is_waiting: false,
    charge: charge_for(policy, payer, receipt, line),
    evidence_rank: -ranked.size,
    evidence: ranked,
    payer,
  }

  Turn { at, amount: line.amount, rank, unmet: [] }
}

fn ranking_of(evidence: [Evidence]) -> List<RankedEvidence> {
  claim is_ranking_of(result, evidence)
  claim every given: Evidence { result.has(as_ranked(given)) == evidence.has(given) }

  var ranked = evidence.map(given => match given {
    :receipt => RankedEvidence { is_receipt: true, role: "" }
    :approval(role) => RankedEvidence { is_receipt: false, role: role.key }
  })

  ranked.sort()
  ranked.dedup()
  ranked
}
