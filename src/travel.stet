// Gives someone who spends in several cities a single limit for a day, or a purchase, in each
// category.
import ./charges { Charge, Seat }
import ./entitlement { higher, highest_limit, limit_towards, pool_of }
import ./money { Money }
import ./names { City }
import ./policy { Limit, Period, Policy }
import ./pools { Pool }
import ./turns { Turn }

data Stop { city: City, limit: Limit }

pub type Travel { dearest: Map<Pool, Stop> }

pub fn Travel.highest(self, pool: Pool) -> Money? { @dearest.get(pool)?.limit.amount }

pub fn Travel.new(policy: Policy, turns: [Turn]) -> Travel {
  claim every pool: Pool {
    result.highest(pool) == highest_limit(policy.rules, turns, pool)
  }

  var travel = Travel { dearest: Map() }
  for at, turn in turns {
    invariant every pool: Pool {
      travel.highest(pool) == highest_limit(policy.rules, turns[..at], pool)
    }

    if turn.amount > 0 { travel.add(policy, turn.rank.charge) }
  }

  travel
}

fn Travel.add(edit self, policy: Policy, charge: Charge) {
  claim every pool: Pool {
    before = (old self).highest(pool)
    is_here = charge.seats.has(pool.seat)
    @highest(pool)
      == if is_here { higher(before, limit_towards(policy.rules, charge, pool)) } else { before }
  }

  for at, visitor in charge.seats {
    invariant every pool: Pool {
      before = (old self).highest(pool)
      is_here = charge.seats[..at].has(pool.seat)
      @highest(pool)
        == if is_here { higher(before, limit_towards(policy.rules, charge, pool)) } else { before }
    }

    @visit(policy, visitor, charge, :day)
    @visit(policy, visitor, charge, :purchase)
  }
}

fn Travel.visit(edit self, policy: Policy, seat: Seat, charge: Charge, per: Period) {
  claim every pool: Pool {
    before = (old self).highest(pool)
    is_here = pool == pool_of(charge, seat, per)
    @highest(pool)
      == if is_here { higher(before, limit_towards(policy.rules, charge, pool)) } else { before }
  }

  limit = policy.listed_limit(seat.person, seat.day, charge.category, charge.city, per) else return
  key = Pool(charge, seat, per)
  if @dearest.get(key) is some(best) {
    if limit.amount < best.limit.amount { return }
    if limit.amount == best.limit.amount and best.city <= charge.city { return }
  }

  @dearest[key] = Stop { city: charge.city, limit }
}

// Returns what stands in for a limit of the charge's own city.
pub fn Travel.limit_for(self, charge: Charge, seat: Seat, take own: Limit) -> Limit {
  claim result.amount == (@highest(pool_of(charge, seat, (old own).per)) else (old own).amount)
  claim result.approver == (old own).approver

  best = @dearest.get(Pool(charge, seat, own.per)) else return own
  if best.limit.amount == own.amount { own } else { Limit { ..best.limit, approver: own.approver } }
}
