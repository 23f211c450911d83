// Proves that splitting a purchase changes nothing about what `judge` allows.
part proofs/splitting

import ./charges { Charge, Seat, was_for }
import ./duplicates { Tab }
import ./entitlement {
  dealt, highest_limit, limit_brought, owed, owed_for_line, spent_in_purchase, spent_that_day,
}
import ../expenses { ReportVerdict, follows_turns, judge, verdict_at }
import ./holds { lacks_evidence }
import ./names { City, Name, merchant_key }
import ./policy { Evidence, Policy, Rules }
import ./pools { Pool }
import ./purchases { Purchase }
import ./report { Report }
import ./totals { purchase_total, tab_total }
import ./turns { Rank, RankedEvidence, Turn, are_in_order, is_ranking_of, turns_for }

// What the pieces of a split line have in common, on whichever receipts and reports they are.
pub spec data Facts { payer: Name, charge: Charge, evidence: List<RankedEvidence> }

pub spec fn facts_of(rank: Rank) -> Facts {
  Facts { payer: rank.payer, charge: rank.charge, evidence: rank.evidence }
}

// A line's facts don't depend on its amount or its description, on its receipt's id, total or other
// lines, on the order of diners or evidence, or on where it's listed.
pub proof fn pieces_have_the_same_facts(
  policy: Policy,
  whole: [Report],
  split: [Report],
  a: Turn,
  b: Turn,
) {
  require a.is_true_to(policy, whole), b.is_true_to(policy, split)

  payer = whole[a.at.report].employee
  receipt = whole[a.at.report].receipts[a.at.receipt]
  other = split[b.at.report].receipts[b.at.receipt]
  line = receipt.lines[a.at.line]
  piece = other.lines[b.at.line]

  require split[b.at.report].employee == payer, piece.category == line.category
  require other.date == receipt.date, City(other.city) == City(receipt.city)
  require merchant_key(other.merchant) == merchant_key(receipt.merchant)
  require every given: Evidence { other.evidence.has(given) == receipt.evidence.has(given) }
  require every seat: Seat {
    was_for(seat, policy.rules, payer, other, piece)
      == was_for(seat, policy.rules, payer, receipt, line)
  }

  claim facts_of(b.rank) == facts_of(a.rank)

  same_seats(a.rank.charge, b.rank.charge)
  same_evidence(a.rank.evidence, b.rank.evidence, receipt.evidence, other.evidence)
}

// The cents that are asked for in lines with these facts.
pub spec fn asked(turns: [Turn], facts: Facts) -> Int {
  turns.sum(turn => if facts_of(turn.rank) == facts { turn.amount.units } else { 0 })
}

// The cents that are allowed of those lines.
pub spec fn allowed(verdicts: [ReportVerdict], turns: [Turn], facts: Facts) -> Int {
  turns.sum(turn => if facts_of(turn.rank) == facts { allowed_of(verdicts, turn) } else { 0 })
}

pub spec fn allowed_of(verdicts: [ReportVerdict], turn: Turn) -> Int {
  verdict = verdict_at(verdicts, turn.at) else return 0
  verdict.parts.allowed.units
}

// If two sets of reports ask for the same amounts on the same facts, they're allowed the same, no
// matter how those amounts are cut into lines, or how the lines are put in receipts and reports.
pub proof fn splitting_gains_nothing(policy: Policy, whole: [Report], split: [Report]) {
  claim if judge(policy, whole) returns whole_verdicts
      and turns_for(policy, whole) returns lines
      and judge(policy, split) returns split_verdicts
      and turns_for(policy, split) returns pieces
      and every facts: Facts { asked(pieces, facts) == asked(lines, facts) } {
    every facts: Facts {
      allowed(split_verdicts, pieces, facts) == allowed(whole_verdicts, lines, facts)
    }
  }

  if judge(policy, whole) returns whole_verdicts
      and turns_for(policy, whole) returns lines
      and judge(policy, split) returns split_verdicts
      and turns_for(policy, split) returns pieces
      and every facts: Facts { asked(pieces, facts) == asked(lines, facts) } {
    ranks_have_same_totals(policy.rules, pieces, lines)
    same_facts_give_same_limits(policy.rules, lines, pieces)
    same_totals_are_alike(policy.rules, lines, pieces, lines)
    prove every facts: Facts {
      allowed(split_verdicts, pieces, facts) == allowed(whole_verdicts, lines, facts)
    } by {
      allowed_is_paid(split_verdicts, policy.rules, lines, pieces, pieces.size, facts)
      allowed_is_paid(whole_verdicts, policy.rules, lines, lines, lines.size, facts)
    }
  }
}
