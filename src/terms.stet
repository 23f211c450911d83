// Works out which limits can stop each share of a line.
import ./charges { Charge, Seat }
import ./entitlement { pool_of }
import ./highest_limits { HighestLimits }
import ./policy { Clause, Evidence, Limit, Limits, Period, Policy, Rules }

// A limit is none if the line's city has no such limit, or the line has its approval.
pub data Terms {
  day: Limit?,
  purchase: Limit?,
  is_listed: Bool,             // if not, the day's limit is zero
  clauses: List<Clause> = [],  // of every limit, even one that's approved
}

pub fn Terms.limit(self, per: Period) -> read Limit? {
  match per {
    :day => @day
    :purchase => @purchase
  }
}

pub spec fn Terms.are_for(
  self,
  rules: Rules,
  highest: HighestLimits,
  charge: Charge,
  evidence: [Evidence],
  seat: Seat,
) -> Bool {
  @is_listed == rules.lists(seat.person, seat.day, charge.category, charge.city)
    and every per: Period {
      limit = rules.limit_for(seat.person, seat.day, charge.category, charge.city, per)
      top = if @is_listed { highest.amount(pool_of(charge, seat, per)) } else { none }
      if limit is some(own) and binds(own, evidence) {
        @limit(per) is some(met)
          and met.amount == (top else own.amount)
          and met.approver == own.approver
      } else {
        @limit(per) is none
      }
    }
}

spec fn binds(limit: Limit, evidence: [Evidence]) -> Bool {
  not any given in evidence { given is :approval(role) and limit.approver == role }
}

// Returns the terms for each of the charge's seats.
pub fn terms_for(
  policy: Policy,
  highest: HighestLimits,
  charge: Charge,
  evidence: [Evidence],
) -> List<Terms> {
  claim result.size == charge.seats.size
  claim every at, terms in result {
    terms.are_for(policy.rules, highest, charge, evidence, charge.seats[at])
  }

  charge.seats.map(seat => terms_at(policy, highest, charge, evidence, seat))
}

fn terms_at(
  policy: Policy,
  highest: HighestLimits,
  charge: Charge,
  evidence: [Evidence],
  seat: Seat,
) -> Terms {
  claim result.are_for(policy.rules, highest, charge, evidence, seat)

  var Limits { day, purchase, is_listed } =
    policy.limits_by_period(seat.person, seat.day, charge.category, charge.city)
  if is_listed and day is some(own) { day = highest.in_place_of(charge, seat, own) }
  if purchase is some(own) { purchase = highest.in_place_of(charge, seat, own) }
  var clauses = List<Clause>()
  if day is some(limit) { clauses.push(limit.clause) }
  if purchase is some(limit) { clauses.push(limit.clause) }
  Terms {
    day: unless_approved(day, evidence),
    purchase: unless_approved(purchase, evidence),
    is_listed,
    clauses,
  }
}

fn unless_approved(take limit: Limit?, evidence: [Evidence]) -> Limit? {
  claim result
    == if (old limit) is some(found) and binds(found, evidence) { old limit } else { none }

  if limit?.approver is some(role) and evidence.has(:approval(role)) { none } else { limit }
}
