// What people can rely on in `judge`'s answer, whatever order the lines take their turns in.
// `turns_for` gives each line of the reports once, so a sum over turns is a sum over all the lines.
part proofs/guarantees

import ./charges { Charge, Seat, was_for }
import ./duplicates { Tab }
import ./entitlement {
  ceiling, draws_on_day, highest_limit, is_bound, is_lifted, owed, share_a_limit, share_of,
  spent_in_purchase, spent_that_day,
}
import ../expenses { ReportVerdict, follows_turns, judge, verdict_at }
import ./holds { lacks_evidence }
import ./judging { is_due }
import ./money { Money }
import ./names { Name }
import ./policy { Period, Policy, Rules }
import ./pools { Pool }
import ./positions { Position }
import ./report { Report }
import ./totals { tab_total }
import ./turns { Turn, turns_for }
import ./verdicts { JudgedShare, LineVerdict }

spec fn is_at(share: JudgedShare, seat: Seat) -> Bool {
  share.person == seat.person and share.day == seat.day
}

// A line is spread evenly over its diners or its nights, and over nobody and nothing else.
pub proof fn lines_are_spread_evenly(policy: Policy, reports: [Report], at: Position, seat: Seat) {
  require at.is_in(reports)

  claim if judge(policy, reports) returns verdicts and turns_for(policy, reports) returns _ {
    payer = reports[at.report].employee
    receipt = reports[at.report].receipts[at.receipt]
    line = receipt.lines[at.line]
    verdict_at(verdicts, at) is some(verdict)
      and is_spread_evenly(verdict, line.amount)
      and verdict.shares.count(share => is_at(share, seat))
        == if was_for(seat, policy.rules, payer, receipt, line) { 1 } else { 0 }
  }

  if judge(policy, reports) returns verdicts and turns_for(policy, reports) returns turns {
    prove turns.count(turn => turn.at == at) == 1
    index = turns.find_where(turn => turn.at == at) else 0
    if verdict_at(verdicts, at) is some(verdict) {
      due_shares_are_even(verdict, policy.rules, turns, turns[..index], turns[index], seat)
    }
  }
}

pub spec fn is_spread_evenly(verdict: LineVerdict, amount: Money) -> Bool {
  verdict.shares.size > 0
    and verdict.shares.sum(share => share.amount) == amount
    and verdict.shares.sum(share => share.covered) == verdict.parts.allowed + verdict.parts.pending
    and every share in verdict.shares {
      even = amount.units / verdict.shares.size
      even <= share.amount.units <= even + 1 and share.covered <= share.amount
    }
}

// The cents that one line's verdict charges to a seat, and those of them that it allows or holds.
spec fn charged_to(seat: Seat, verdicts: [ReportVerdict], turn: Turn) -> Int {
  verdict = verdict_at(verdicts, turn.at) else return 0
  verdict.shares.sum(share => if is_at(share, seat) { share.amount.units } else { 0 })
}

spec fn covered_for(seat: Seat, verdicts: [ReportVerdict], turn: Turn) -> Int {
  verdict = verdict_at(verdicts, turn.at) else return 0
  verdict.shares.sum(share => if is_at(share, seat) { share.covered.units } else { 0 })
}

// Whether the line draws on the same limit as `like`, has a limit of at most `cap`, and has no
// approval to pass it.
spec fn is_capped(
  rules: Rules,
  all: [Turn],
  turn: Turn,
  seat: Seat,
  like: Charge,
  per: Period,
  cap: Money,
) -> Bool {
  share_a_limit(turn.rank.charge, like, per)
    and ceiling(rules, all, turn.rank.charge, seat, per) is some(limit)
    and limit <= cap
    and not is_lifted(rules, turn.rank, seat, per)
}

// Without an approval, one person's shares for a day, or a purchase, are never covered past their
// limit, whoever paid and however many reports they're in. For a day or a purchase in several
// cities, that's the highest of their limits.
pub proof fn no_limit_is_passed(
  policy: Policy,
  reports: [Report],
  seat: Seat,
  like: Charge,
  per: Period,
  cap: Money,
) {
  claim if judge(policy, reports) returns verdicts and turns_for(policy, reports) returns turns {
    turns
        .filter(turn => is_capped(policy.rules, turns, turn, seat, like, per, cap))
        .sum(turn => covered_for(seat, verdicts, turn))
      <= cap.units
  }

  if judge(policy, reports) returns verdicts and turns_for(policy, reports) returns turns {
    capped_total(verdicts, policy.rules, turns, turns.size, seat, like, per, cap)
  }
}

// The lines that draw on one person's daily limit are covered for all that gets past their limits
// for a purchase, up to that limit. So their order only decides which of them bears the excess.
pub proof fn a_day_is_filled_in_any_order(
  policy: Policy,
  reports: [Report],
  seat: Seat,
  category: Name,
) {
  require not policy.rules.forbids(category)

  claim if judge(policy, reports) returns verdicts and turns_for(policy, reports) returns turns {
    covered_that_day(verdicts, policy.rules, turns, seat, category) == min(
      spent_that_day(policy.rules, turns, turns, seat, category),
      (highest_limit(policy.rules, turns, Pool { seat, category, merchant: none }) else 0).units,
    )
  }

  if judge(policy, reports) returns verdicts and turns_for(policy, reports) returns turns {
    day_is_filled(verdicts, policy.rules, turns, turns.size, seat, category)
  }
}

spec fn covered_that_day(
  verdicts: [ReportVerdict],
  rules: Rules,
  turns: [Turn],
  seat: Seat,
  category: Name,
) -> Int {
  turns.sum(turn => if draws_on_day(rules, turn.rank, seat, category) {
    covered_for(seat, verdicts, turn)
  } else {
    0
  })
}

// A share that isn't forbidden is covered in full, unless the shares that a limit can stop, of
// which it's one, together pass that limit. So an approved line never costs another anything.
pub proof fn nothing_is_refused_without_cause(policy: Policy, reports: [Report], seat: Seat) {
  claim if judge(policy, reports) returns verdicts and turns_for(policy, reports) returns turns {
    every turn in turns { has_cause(verdicts, policy.rules, turns, turn, seat) }
  }

  if judge(policy, reports) returns verdicts and turns_for(policy, reports) returns turns {
    prove is_judged(verdicts, policy.rules, turns)
    prove every index in 0..turns.size {
      has_cause(verdicts, policy.rules, turns, turns[index], seat)
    } by {
      refusal_has_cause(verdicts, policy.rules, turns, index, seat)
    }
  }
}

spec fn has_cause(
  verdicts: [ReportVerdict],
  rules: Rules,
  turns: [Turn],
  turn: Turn,
  seat: Seat,
) -> Bool {
  covered_for(seat, verdicts, turn) == charged_to(seat, verdicts, turn)
    or rules.forbids(turn.rank.charge.category)
    or is_over(verdicts, rules, turns, turn, seat, :day)
    or is_over(verdicts, rules, turns, turn, seat, :purchase)
}

spec fn is_over(
  verdicts: [ReportVerdict],
  rules: Rules,
  turns: [Turn],
  turn: Turn,
  seat: Seat,
  per: Period,
) -> Bool {
  ceiling(rules, turns, turn.rank.charge, seat, per) is some(limit)
    and not is_lifted(rules, turn.rank, seat, per)
    and total_charged(verdicts, rules, turns, seat, turn.rank.charge, per) > limit.units
}

spec fn total_charged(
  verdicts: [ReportVerdict],
  rules: Rules,
  turns: [Turn],
  seat: Seat,
  like: Charge,
  per: Period,
) -> Int {
  turns.sum(
    turn => if share_a_limit(turn.rank.charge, like, per)
        and is_bound(rules, turn.rank, seat, per) {
      charged_to(seat, verdicts, turn)
    } else {
      0
    }
  )
}

// A forbidden line is refused in full. No cent is allowed while evidence is missing, or held back
// when none is.
pub proof fn bans_and_evidence_hold(policy: Policy, reports: [Report]) {
  claim if judge(policy, reports) returns verdicts and turns_for(policy, reports) returns turns {
    every turn in turns {
      verdict_at(verdicts, turn.at) is some(verdict)
        and (verdict.parts.refused == turn.amount
          or not policy.rules.forbids(turn.rank.charge.category))
        and if lacks_evidence(policy.rules, turns, turn.rank) {
          verdict.parts.allowed == 0
        } else {
          verdict.parts.pending == 0
        }
    }
  }
}

// If two employees ask for the same amount for one meal, neither gets a cent of it on a receipt
// that the approver hasn't seen.
pub proof fn no_meal_is_paid_twice_unseen(policy: Policy, reports: [Report], one: Tab, other: Tab) {
  require one.meal == other.meal, one.payer != other.payer

  claim if judge(policy, reports) returns verdicts
      and turns_for(policy, reports) returns turns
      and policy.rules.duplicates is some(rule)
      and tab_total(policy.rules, turns, one) == tab_total(policy.rules, turns, other) {
    every turn in turns {
      if one.includes(policy.rules, turn.rank.payer, turn.rank.charge) {
        reports[turn.at.report].receipts[turn.at.receipt].evidence.has(:approval(rule.approver))
          or verdict_at(verdicts, turn.at)?.parts.allowed == 0
      }
    }
  }
}
