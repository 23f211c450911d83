// Judges lines one after another, and keeps track of what the earlier ones have spent.
part proofs/judging

import ./charges { Charge, Seat }
import ./entitlement {
  dealt, draws_on_day, highest_limit, is_bound, owed, owed_for_line, pool_of, share_of,
  spent_in_purchase, spent_that_day, within_purchase,
}
import ./highest_limits { HighestLimits }
import ./ledger { Ledger, Share, used_at }
import ./money { Money }
import ./policy { Evidence, Policy, Rules }
import ./pools { Pool }
import ./positions { Position }
import ./rehearsals { findings_ahead, unsettled_receipts }
import ./report { Report }
import ./terms { terms_for }
import ./turns { Turn, has_each_line_once, turns_for }
import ./verdicts { Case, LineVerdict, judge_line, payable_part, verdict_for }

// The verdict gives each seat its share, and pays just what's owed.
pub spec fn is_due(
  verdict: LineVerdict,
  rules: Rules,
  all: [Turn],
  earlier: [Turn],
  turn: Turn,
) -> Bool {
  seats = turn.rank.charge.seats
  payable = owed_for_line(rules, all, earlier, turn)
  verdict.amount == turn.amount
    and verdict.verdict
      == verdict_for(rules.forbids(turn.rank.charge.category), verdict.parts, turn.rank.is_waiting)
    and verdict.parts.add_up_to(turn.amount)
    and verdict.parts.allowed.units == (if turn.rank.is_waiting { 0 } else { payable })
    and verdict.parts.pending.units == (if turn.rank.is_waiting { payable } else { 0 })
    and verdict.shares.sum(share => share.amount) == turn.amount
    and verdict.shares.sum(share => share.covered).units == payable
    and verdict.shares.size == seats.size
    and every at, seat in seats {
      share = verdict.shares[at]
      share.person == seat.person
        and share.day == seat.day
        and share.amount.units == share_of(earlier, turn, seat)
        and share.covered.units == owed(rules, all, earlier, turn, seat)
    }
}

pub spec fn is_ledger_of(ledger: Ledger, rules: Rules, all: [Turn], turns: [Turn]) -> Bool {
  (every charge: Charge { ledger.dealt(charge).units == dealt(turns, charge) })
    and every seat: Seat, charge: Charge {
      ledger.spent(pool_of(charge, seat, :day)).units
          == spent_that_day(rules, all, turns, seat, charge.category)
        and ledger.spent(pool_of(charge, seat, :purchase)).units
          == spent_in_purchase(rules, turns, seat, charge)
    }
}

pub type Judged = Map<Position, LineVerdict>

pub spec fn are_due(judged: Judged, rules: Rules, turns: [Turn]) -> Bool {
  every index, turn in turns {
    judged.get(turn.at) is some(verdict) and is_due(verdict, rules, turns, turns[..index], turn)
  }
}

pub spec fn lines_add_up(judged: Judged, reports: [Report]) -> Bool {
  every at, verdict in judged {
    amount_at(reports, at) is some(amount) and verdict.parts.add_up_to(amount)
  }
}

spec fn amount_at(reports: [Report], at: Position) -> Money? {
  report = try reports.get(at.report)
  receipt = try report.receipts.get(at.receipt)
  receipt.lines.get(at.line)?.amount
}

pub fn judge_lines(policy: Policy, reports: [Report]) -> Judged {
  claim lines_add_up(result, reports)
  claim are_due(result, policy.rules, turns_for(policy, reports))

  turns = turns_for(policy, reports)
  proof positions_differ(turns, reports)
  highest = HighestLimits(policy, turns)
  var ledger = Ledger(), judged: Judged = Map()
  for index, turn in turns {
    invariant is_ledger_of(ledger, policy.rules, turns, turns[..index])
    invariant every done in 0..index {
      judged.get(turns[done].at) is some(verdict)
        and is_due(verdict, policy.rules, turns, turns[..done], turns[done])
    }

    receipt = reports[turn.at.report].receipts[turn.at.receipt]
    description = receipt.lines[turn.at.line].description
    prove turn.is_true_to(policy, reports)
    judged[turn.at] = take_turn(
      edit ledger,
      policy,
      highest,
      turns,
      turns[..index],
      turn,
      description,
      receipt.evidence,
    )
    prove turns[..index + 1] == turns[..index] + [turn]
  }

  look_ahead(edit judged, policy, highest, reports, turns)
  judged
}

// Has each line ask at once for all that it will need. A line with a new finding asks for one
// more approval, or else for nothing, so this ends.
fn look_ahead(
  edit judged: Judged,
  policy: Policy,
  highest: HighestLimits,
  reports: [Report],
  turns: [Turn],
) {
  claim every at: Position { judged.get(at)?.payment() == (old judged).get(at)?.payment() }

  var receipts = unsettled_receipts(turns, judged)
  while not receipts.is_empty() {
    invariant every at: Position { judged.get(at)?.payment() == (old judged).get(at)?.payment() }

    found = findings_ahead(policy, highest, reports, turns, judged, receipts)
    for line, findings in found {
      invariant every at: Position { judged.get(at)?.payment() == (old judged).get(at)?.payment() }

      judged[line].add_findings(findings)
    }

    receipts = Set.of(found.keys().map(at => at.receipt_at()))
  }
}

// Only the claims read `all` and `earlier`.
fn take_turn(
  edit ledger: Ledger,
  policy: Policy,
  highest: HighestLimits,
  all: [Turn],
  earlier: [Turn],
  turn: Turn,
  description: Str,
  evidence: [Evidence],
) -> LineVerdict {
  proved require is_ledger_of(ledger, policy.rules, all, earlier)
  proved require every pool: Pool {
    highest.amount(pool) == highest_limit(policy.rules, all, pool)
  }

  proved require turn.rank.charge.has_ordered_seats(), turn.waits_for_its_holds()
  proved require every given: Evidence { turn.rank.has(given) == evidence.has(given) }

  claim is_due(result, policy.rules, all, earlier, turn)
  claim is_ledger_of(ledger, policy.rules, all, earlier + [turn])

  charge = turn.rank.charge
  shares = ledger.spend(charge, turn.amount, terms_for(policy, highest, charge, evidence))
  prove every at, seat in charge.seats { charge.seats.find(seat) == at }
  proof shares_meet_entitlement(shares, policy.rules, highest, all, earlier, turn, evidence)
  verdict = judge_line(policy, Case { description, charge, unmet: turn.unmet }, shares)

  // Without this step, the first claim is only proved by a long search.
  prove every at, seat in charge.seats {
    verdict.shares[at].covered.units == owed(policy.rules, all, earlier, turn, seat)
  }

  verdict
}
