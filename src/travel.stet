// Gives someone who spends in several cities on one day a single daily limit for each category.
import ./charges { Charge, Seat }
import ./entitlement { city_limit, higher, highest_limit }
import ./money { Money }
import ./names { City, Name }
import ./policy { Limit, Policy }
import ./turns { Turn }

data Stop { city: City, limit: Limit }

pub type Travel { dearest: Map<(Seat, Name), Stop> }

pub fn Travel.highest(self, seat: Seat, category: Name) -> Money? {
  @dearest.get((seat, category))?.limit.amount
}

pub fn Travel.new(policy: Policy, turns: [Turn]) -> Travel {
  claim every seat: Seat, category: Name {
    result.highest(seat, category) == highest_limit(policy.rules, turns, seat, category)
  }

  var travel = Travel { dearest: Map() }
  for at, turn in turns {
    invariant every seat: Seat, category: Name {
      travel.highest(seat, category) == highest_limit(policy.rules, turns[..at], seat, category)
    }

    if turn.amount > 0 { travel.add(policy, turn.rank.charge) }
  }

  travel
}

fn Travel.add(edit self, policy: Policy, charge: Charge) {
  claim every seat: Seat, category: Name {
    before = (old self).highest(seat, category)
    is_here = charge.seats.has(seat) and category == charge.category
    @highest(seat, category)
      == if is_here { higher(before, city_limit(policy.rules, charge, seat)) } else { before }
  }

  for at, visitor in charge.seats {
    invariant every seat: Seat, category: Name {
      before = (old self).highest(seat, category)
      is_here = charge.seats[..at].has(seat) and category == charge.category
      @highest(seat, category)
        == if is_here { higher(before, city_limit(policy.rules, charge, seat)) } else { before }
    }

    @visit(policy, visitor, charge)
  }
}

fn Travel.visit(edit self, policy: Policy, seat: Seat, charge: Charge) {
  claim every other: Seat, category: Name {
    before = (old self).highest(other, category)
    is_here = other == seat and category == charge.category
    @highest(other, category)
      == if is_here { higher(before, city_limit(policy.rules, charge, seat)) } else { before }
  }

  limit = policy.listed_limit(seat.person, seat.day, charge.category, charge.city, :day) else return
  key = (seat, charge.category)
  if @dearest.get(key) is some(best) {
    if limit.amount < best.limit.amount { return }
    if limit.amount == best.limit.amount and best.city <= charge.city { return }
  }

  @dearest[key] = Stop { city: charge.city, limit }
}

// Returns what stands in for the daily limit of a line's own city.
pub fn Travel.daily_limit(self, seat: Seat, category: Name, take own: Limit) -> Limit {
  claim result.amount == (@highest(seat, category) else (old own).amount)
  claim result.approver == (old own).approver

  best = @dearest.get((seat, category)) else return own
  if best.limit.amount == own.amount { own } else { Limit { ..best.limit, approver: own.approver } }
}
