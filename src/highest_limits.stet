// Gives a day or a purchase that's in several cities a single limit, the highest of theirs.
import ./charges { Charge, Seat }
import ./entitlement { higher, highest_limit, limit_towards, pool_of }
import ./money { Money }
import ./names { City }
import ./policy { Limit, Period, Policy }
import ./pools { Pool }
import ./turns { Turn }

data CityLimit { city: City, limit: Limit }

pub type HighestLimits { by_pool: Map<Pool, CityLimit> }

pub fn HighestLimits.amount(self, pool: Pool) -> Money? { @by_pool.get(pool)?.limit.amount }

pub fn HighestLimits.new(policy: Policy, turns: [Turn]) -> HighestLimits {
  claim every pool: Pool {
    result.amount(pool) == highest_limit(policy.rules, turns, pool)
  }

  var highest = HighestLimits { by_pool: Map() }
  for at, turn in turns {
    invariant every pool: Pool {
      highest.amount(pool) == highest_limit(policy.rules, turns[..at], pool)
    }

    if turn.amount > 0 { highest.add(policy, turn.rank.charge) }
  }

  highest
}

fn HighestLimits.add(edit self, policy: Policy, charge: Charge) {
  claim every pool: Pool {
    before = (old self).amount(pool)
    is_here = charge.seats.has(pool.seat)
    @amount(pool)
      == if is_here { higher(before, limit_towards(policy.rules, charge, pool)) } else { before }
  }

  for at, seat in charge.seats {
    invariant every pool: Pool {
      before = (old self).amount(pool)
      is_here = charge.seats[..at].has(pool.seat)
      @amount(pool)
        == if is_here { higher(before, limit_towards(policy.rules, charge, pool)) } else { before }
    }

    @raise(policy, seat, charge, :day)
    @raise(policy, seat, charge, :purchase)
  }
}

// Makes the limit in the charge's city that of the seat's pool, if it's higher. A tie goes to the
// city that sorts first.
fn HighestLimits.raise(edit self, policy: Policy, seat: Seat, charge: Charge, per: Period) {
  claim every pool: Pool {
    before = (old self).amount(pool)
    is_here = pool == pool_of(charge, seat, per)
    @amount(pool)
      == if is_here { higher(before, limit_towards(policy.rules, charge, pool)) } else { before }
  }

  limit = policy.listed_limit(seat.person, seat.day, charge.category, charge.city, per) else return
  own_pool = Pool(charge, seat, per)
  if @by_pool.get(own_pool) is some(best) {
    if limit.amount < best.limit.amount { return }
    if limit.amount == best.limit.amount and best.city <= charge.city { return }
  }

  @by_pool[own_pool] = CityLimit { city: charge.city, limit }
}

// Returns what stands in for a limit of the charge's own city.
pub fn HighestLimits.in_place_of(self, charge: Charge, seat: Seat, take own: Limit) -> Limit {
  claim result.amount == (@amount(pool_of(charge, seat, (old own).per)) else (old own).amount)
  claim result.approver == (old own).approver

  best = @by_pool.get(Pool(charge, seat, own.per)) else return own
  if best.limit.amount == own.amount { own } else { Limit { ..best.limit, approver: own.approver } }
}
