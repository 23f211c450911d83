// Judges one line, once its shares and the evidence that it needs are known.
import json { Json }
import time { Date }
import ./charges { Charge, Seat }
import ./duplicates { Duplicate }
import ./holds { Hold }
import ./ledger { Share }
import ./money { Amount, Money, Parts }
import ./names { Name }
import ./policy { Ban, Clause, Evidence, Limit, Period, Policy, Rules }
import ./purchases { Demand }

// These are in order of severity. A line gets the worst one that applies to any part of it.
pub table Verdict   | label: Str {
  allowed           | "allowed"
  awaiting_evidence | "awaiting evidence"
  over_limit        | "over the limit"
  forbidden         | "forbidden"
}

pub data LineVerdict {
  description: Text,
  category: Name,
  amount: Money,
  verdict: Verdict,
  parts: Parts,
  clauses: List<Clause>,       // those of the findings, or else the limits that allow the line
  cleared_by: List<Evidence>,  // together, these get all of it allowed. Empty if nothing would
  findings: List<Finding>,
  shares: List<JudgedShare>,
}

// One diner's or one night's part of a line. `covered` is what's payable once the evidence is in.
pub data JudgedShare { person: Name, day: Date, amount: Money, covered: Money }

pub type Finding =
  | forbidden(Ban)
  | over_limit(Overage)
  | awaiting_evidence(Demand)
  | no_cent_to_spare(FullLimit)
  | duplicate(Duplicate)

pub data Overage { limit: Limit, person: Name, day: Date, already_spent: Amount, excess: Money }

// A limit that a share is within, but that odd cents would take it past once other evidence is in.
pub data FullLimit { limit: Limit, person: Name, day: Date }

pub Finding is Json { tag = :member("kind") }

pub fn Finding.clause(self) -> Clause {
  match self {
    :forbidden(ban) => ban.clause
    :over_limit(overage) => overage.limit.clause
    :awaiting_evidence(demand) => demand.threshold.clause
    :no_cent_to_spare(full) => full.limit.clause
    :duplicate(duplicate) => duplicate.clause
  }
}

pub fn Finding.cleared_by(self) -> Evidence? {
  match self {
    :forbidden(_) => none
    :over_limit(overage) => :approval(try overage.limit.approver)
    :awaiting_evidence(demand) => demand.threshold.needs
    :no_cent_to_spare(full) => :approval(try full.limit.approver)
    :duplicate(duplicate) => :approval(duplicate.approver)
  }
}

// A line lists its excesses, by seat and period, then its missing evidence, then its odd cents.
fn Finding.place(self) -> (Int, List<Seat>, Int) {
  match self {
    :over_limit(over) => (0, [Seat { person: over.person, day: over.day }], Int(over.limit.per))
    :forbidden(_) | :awaiting_evidence(_) | :duplicate(_) => (1, [], 0)
    :no_cent_to_spare(_) => (2, [], 0)
  }
}

fn Finding.verdict(self) -> Verdict {
  match self {
    :forbidden(_) => :forbidden
    :over_limit(_) => :over_limit
    :awaiting_evidence(_) | :no_cent_to_spare(_) | :duplicate(_) => :awaiting_evidence
  }
}

// All that a line is judged by, apart from its shares.
pub data Case { description: Str, charge: Charge, unmet: [Hold] }

pub fn judge_line(policy: Policy, case: Case, shares: [Share]) -> LineVerdict {
  spec is_complete = case.unmet.is_empty()

  claim result.amount == shares.sum(share => share.amount) and result.parts.add_up_to(result.amount)

  // What's covered is allowed if the evidence is complete, and otherwise all of it waits.
  claim result.parts.allowed + result.parts.pending == result.shares.sum(share => share.covered)
  claim if is_complete { result.parts.pending == 0 } else { result.parts.allowed == 0 }
  claim result.shares.size == shares.size
    and result.shares.sum(share => share.amount) == result.amount
  claim every at, share in shares {
    result.shares[at].covered.units == payable_part(policy.rules, case.charge, share)
      and result.shares[at].amount == share.amount
      and result.shares[at].person == share.seat.person
      and result.shares[at].day == share.seat.day
  }

  // No evidence or approval gets a forbidden line paid.
  claim if policy.ban_on(case.charge.category) is not none { result.parts.refused == result.amount }

  claim result.verdict
    == verdict_for(policy.rules.forbids(case.charge.category), result.parts, not is_complete)

  judged = shares.map(share => JudgedShare {
    person: share.seat.person,
    day: share.seat.day,
    amount: share.amount,
    covered: covered_part(policy, case, share),
  })

  amount = shares.sum(share => share.amount)
  covered = judged.sum(share => share.covered)
  parts = if case.unmet.is_empty() {
    Parts { allowed: covered, refused: amount - covered }
  } else {
    Parts { pending: covered, refused: amount - covered }
  }

  findings = findings_on(policy, case, shares)
  LineVerdict {
    description: case.description,
    category: case.charge.category,
    amount,
    verdict: worst_verdict(findings),
    parts,
    clauses: clauses_behind(shares, findings),
    cleared_by: evidence_to_clear(findings),
    findings,
    shares: judged,
  }
}

pub spec fn LineVerdict.payment(self) -> (Money, Verdict, Parts, List<JudgedShare>) {
  (@amount, @verdict, @parts, @shares)
}

// Adds reasons that don't change what's paid today.
pub fn LineVerdict.add_findings(edit self, more: [Finding]) {
  claim @payment() == (old self).payment()

  @findings.extend(more)
  @findings.sort_by(finding => finding.place())
  @clauses = clauses_of(@findings)
  @cleared_by = evidence_to_clear(@findings)
}

pub spec fn verdict_for(is_forbidden: Bool, parts: Parts, is_waiting: Bool) -> Verdict {
  if is_forbidden {
    :forbidden
  } else if parts.refused > 0 {
    :over_limit
  } else if is_waiting {
    :awaiting_evidence
  } else {
    :allowed
  }
}

fn covered_part(policy: Policy, case: Case, share: Share) -> Money {
  claim result <= share.amount
  claim result.units == payable_part(policy.rules, case.charge, share)

  if policy.ban_on(case.charge.category) is not none { return 0 }
  within_limits(share)
}

// In cents.
pub spec fn payable_part(rules: Rules, charge: Charge, share: Share) -> Int {
  if rules.forbids(charge.category) { 0 } else { within_limits(share).units }
}

fn within_limits(share: Share) -> Money {
  // Nobody is paid past a limit without its approval.
  claim result <= share.amount
  claim result == 0 or every per: Period {
    if share.terms.limit(per) is some(limit) { share.earlier(per) + result <= limit.amount }
  }

  // Nobody is refused a cent while all of their limits have room for it.
  claim result == share.amount or any per: Period {
    share.terms.limit(per) is some(limit) and share.earlier(per) + result >= limit.amount
  }

  passed = share.meeting(:day)
  min(passed, share.room(:day) else passed)
}

fn findings_on(policy: Policy, case: Case, shares: [Share]) -> List<Finding> {
  spec is_forbidden = policy.rules.forbids(case.charge.category)
  spec is_over = any share in shares {
    payable_part(policy.rules, case.charge, share) < share.amount.units
  }

  claim result.any(finding => finding is :forbidden(_)) == is_forbidden
  claim is_forbidden or result.any(finding => finding is :over_limit(_)) == is_over
  claim is_forbidden or result.is_empty() == (case.unmet.is_empty() and not is_over)

  if policy.ban_on(case.charge.category) is some(ban) { return [:forbidden(ban)] }
  var findings = List<Finding>()
  for at, share in shares {
    invariant every finding in findings { finding is :over_limit(_) }
    invariant findings.is_empty() == every done in shares[..at] {
      payable_part(policy.rules, case.charge, done) == done.amount.units
    }

    for overage in overages(share) { findings.push(:over_limit(overage)) }
  }

  // These are listed even if the limits leave nothing pending, so that an approval isn't followed
  // by a new request.
  findings.append(case.unmet.map(hold => finding_for(hold)))
  prove findings.any(finding => finding is :over_limit(_)) == is_over
  findings
}

fn finding_for(hold: Hold) -> Finding {
  match hold {
    :above_threshold(demand) => :awaiting_evidence(demand)
    :duplicate(duplicate) => :duplicate(duplicate)
  }
}

pub fn overages(share: Share) -> List<Overage> {
  claim result.is_empty() == (within_limits(share) == share.amount)

  Period.all.filter_map(per => {
    room = try share.room(per)
    if share.meeting(per) <= room { return none }
    Overage {
      limit: try share.terms.limit(per),
      person: share.seat.person,
      day: share.seat.day,
      already_spent: share.earlier(per),
      excess: share.amount - room,
    }
  })
}

fn worst_verdict(findings: [Finding]) -> Verdict {
  claim result
    == if findings.any(finding => finding is :forbidden(_)) {
      :forbidden
    } else if findings.any(finding => finding is :over_limit(_)) {
      :over_limit
    } else if findings.is_empty() {
      :allowed
    } else {
      :awaiting_evidence
    }

  findings.map(finding => finding.verdict()).max_by(verdict => Int(verdict)) else :allowed
}

fn clauses_behind(shares: [Share], findings: [Finding]) -> List<Clause> {
  if not findings.is_empty() { return clauses_of(findings) }
  Set.of(shares.flat_map(share => share.terms.clauses)).keys()
}

fn clauses_of(findings: [Finding]) -> List<Clause> {
  Set.of(findings.map(finding => finding.clause())).keys()
}

fn evidence_to_clear(findings: [Finding]) -> List<Evidence> {
  var needed = List<Evidence>()
  for finding in findings { needed.push_unique(finding.cleared_by() else return []) }
  needed
}
