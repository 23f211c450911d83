// Works out which limits can stop each share of a line.
import ./charges { Charge, Seat }
import ./policy { Clause, Evidence, Limit, Period, Policy, Rules }

pub data Terms {
  day: Limit? = none,  // none if there's no such limit, or the line has its approval
  purchase: Limit? = none,
  is_listed: Bool,             // if not, the day's limit is zero
  clauses: List<Clause> = [],  // of every limit, even one that's approved
}

pub fn Terms.limit(self, per: Period) -> read Limit? {
  match per {
    :day => @day
    :purchase => @purchase
  }
}

pub spec fn Terms.are_for(
  self,
  rules: Rules,
  charge: Charge,
  evidence: [Evidence],
  seat: Seat,
) -> Bool {
  @is_listed == rules.lists(seat.person, charge.category, charge.city) and every per: Period {
    own = rules.limit_for(seat.person, charge.category, charge.city, per)
    @limit(per) == if own is some(limit) and binds(limit, evidence) { own } else { none }
  }
}

spec fn binds(limit: Limit, evidence: [Evidence]) -> Bool {
  not any given in evidence { given is :approval(role) and limit.approver == role }
}

// Returns the terms for each of the charge's seats.
pub fn terms_for(policy: Policy, charge: Charge, evidence: [Evidence]) -> List<Terms> {
  claim result.size == charge.seats.size
  claim every at, terms in result {
    terms.are_for(policy.rules, charge, evidence, charge.seats[at])
  }

  charge.seats.map(seat => terms_at(policy, charge, evidence, seat))
}

fn terms_at(policy: Policy, charge: Charge, evidence: [Evidence], seat: Seat) -> Terms {
  claim result.are_for(policy.rules, charge, evidence, seat)

  var terms = Terms { is_listed: policy.lists(seat.person, charge.category, charge.city) }
  for limit in take policy.limits_on(seat.person, charge.category, charge.city) {
    terms.clauses.push(limit.clause)
    if limit.approver is some(role) and evidence.has(:approval(role)) { continue }
    match limit.per {
      :day => terms.day = limit
      :purchase => terms.purchase = limit
    }
  }

  terms
}
